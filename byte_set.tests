test "it agrees with a sorted list" (added: List<u8>, removed: List<u8>) {
  var set = ByteSet.new()
  for byte in added { set.add(byte) }
  for byte in removed { set.remove(byte) }
  members = added.filter(byte => not removed.has(byte)).sorted()
  expect set.highest() == members.last()
  for start in 0..256 {
    expected = members.first_where(byte => byte >= start) else members.first()
    expect set.first_around_from(u8(start)) == expected
  }
}
