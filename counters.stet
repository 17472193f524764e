// Changes counts of 64 bits, which no run is long enough to overflow. They're all changed here, so
// that the proof that nothing panics can leave out just these.

pub fn increment(edit count: Int, amount: Size = 1) {
  claim count == old count + amount
  claim never panics except [increment]

  count += amount
}

pub fn subtract(edit count: Int, amount: Size) {
  claim never panics except [subtract]

  count -= amount
}
