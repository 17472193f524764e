type Step = push(u8) | pop

test "the highest priority comes out first, and the oldest among equals" (steps: List<Step>) {
  var buckets = Buckets.new(), model = List<(u32, u8)>()
  for node, step in steps {
    match step {
      :push(priority) => {
        buckets.push(u32(node), priority)
        model.push((u32(node), priority))
        model.sort_by(entry => -Int(entry.1))
        expect buckets.upcoming(priority) == model.filter(e => e.1 == priority).map(e => e.0)
      }
      :pop => expect buckets.pop() == if model.is_empty() { none } else { some(model.remove(0)) }
    }
  }
}

test "every priority has a bucket of its own" {
  var buckets = Buckets.new()
  for priority in 0..256 { buckets.push(u32(priority), u8(priority)) }
  for priority in reverse 0..256 { expect buckets.pop() == (u32(priority), u8(priority)) }
  expect buckets.pop() is none
}
