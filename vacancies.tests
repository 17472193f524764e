test "it agrees with a list" (bursts: List<(u8, u8)>) {
  var vacancies = Vacancies.new(), model = List<u32>(), slots = List<u32>()
  for (pushes, pops) in bursts {
    for _ in 0..pushes {
      model.push(u32(slots.size))
      slots.push(vacancies.push(u32(slots.size)))
    }

    for _ in 0..pops {
      expect vacancies.top() == model.pop()
      if vacancies.top() is some(slot) { vacancies.pop(slots[slot]) }
    }

    expect vacancies.size == model.size
  }
}
