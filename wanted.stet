// A collector for speculative tasks. It slows work that matters less, and cancels work whose result
// nobody can read.

pub module
