// This file is only here for its proofs, and no program imports it.

import ./counters
import ./graph
import ./wanted { Collector, Customer, Id, Link, Outcome, Priority, Time }

type Subject = Collector<Int, Int>

// Each call that a step can make, with any handles, even stale ones or another collector's.
pub type Call =
  | add_customer(Priority)
  | set_priority(Customer, Priority)
  | abandon(Customer)
  | abandon_all
  | spawn(Id, Int, Priority)
  | add_object(Id, Int, Priority)
  | link(Id, Id, Priority)
  | set_cap(Link, Priority)
  | unlink(Link)
  | wake(Id)
  | move_clock(Time)
  | set_deadline(Customer, Time)
  | clear_deadline(Customer)
  | set_link_deadline(Link, Time)
  | clear_link_deadline(Link)
  | set_value(Id, Int)
  | look(Id, Link)

// A step that has no outcome fails.
pub data Step { calls: List<Call>, outcome: Outcome<Int>? }

// What the steps will do, and whether each cleanup will succeed.
pub data Script { steps: List<Step>, cleanups: List<Bool> }

pub data Failed {}

// Whatever the steps do, a run ends, and nothing panics but what's listed. A function that takes
// closures is only proved for those that it's given, which is why these can do anything.
pub fn run(edit subject: Subject, max_steps: Size, edit script: Script) -> Size fails Failed {
  require not subject.is_in_step()
  claim terminates
  claim never panics except [
    wanted.wrong_link,
    wanted.wrong_collector,
    wanted.not_runnable,
    graph.out_of_slots,
    counters.increment,
    counters.subtract,
  ]

  subject.run(max_steps, edit script, take_step, clean_up)
}

fn take_step(edit script: Script, edit subject: Subject, _id: Id, edit work: Int) -> Outcome<Int> {
  step = script.steps.pop() else fail Failed {}
  for call in step.calls { make(edit subject, call) }
  work = step.calls.size
  step.outcome else fail Failed {}
}

fn clean_up(edit script: Script, take _work: Int) {
  if script.cleanups.pop() != true { fail Failed {} }
}

// These calls can be made between runs too.
pub fn make(edit subject: Subject, call: Call) {
  claim terminates
  claim never panics except [
    counters.increment,
    counters.subtract,
    graph.out_of_slots,
    wanted.wrong_link,
  ]

  match call {
    :add_customer(priority) => _ = subject.add_customer(priority)
    :set_priority(customer, priority) => subject.set_priority(customer, priority)
    :abandon(customer) => subject.abandon(customer)
    :abandon_all => subject.abandon_all()
    :spawn(owner, work, cap) => subject.spawn(owner, work, cap)
    :add_object(owner, value, cap) => _ = subject.add_object(owner, value, cap)
    :link(owner, target, cap) => _ = subject.link(owner, target, cap)
    :set_cap(link, cap) => subject.set_cap(link, cap)
    :unlink(link) => subject.unlink(link)
    :wake(task) => subject.wake(task)
    :move_clock(time) => _ = subject.move_clock(time) catch _ { [] }
    :set_deadline(customer, time) => subject.set_deadline(customer, time)
    :clear_deadline(customer) => subject.clear_deadline(customer)
    :set_link_deadline(link, time) => subject.set_link_deadline(link, time)
    :clear_link_deadline(link) => subject.clear_link_deadline(link)
    :set_value(id, new) => if edit subject.value(id) is some(value) { value = new }
    :look(id, link) =>
      _ = (subject.priority(id), subject.has_link(link), subject.counts(), subject.next_due())
  }
}
