// Works out how soon a sleeping task can have a step, without getting too far ahead of others.
//
// A task may gain three steps on one that matters more, and the order within a tick can give it
// one of those. So it may have two at once, if it then earns the next from nothing. It can't borrow
// a third, since work that matters less would gain on it while it paid that back.
//
// A Turn has no room to count savings while its task is awake, so its Standing gives a lower bound.

part of scheduler

// In credit, so this is two steps.
const most_savings = 2 * round

type Savings = Int where 0 <= it <= most_savings

type Standing =
  // It's new, or it woke with all the savings that a task can have, and has had no step since.
  // That's two steps at any priority, so it loses nothing if it's lowered.
  | rested
  // It has had one, so it still has a whole step saved.
  | had_one_step
  // It has only had the steps that it earned. Ticks are whole, so one of those may have been early
  // by almost a tick, and it's that much short of having a step saved.
  | steady
  // It has nothing but its credit, since it was lowered after a step or has spent its savings.
  | spent
  | asleep
  // It starts from no credit when it wakes.
  | lowered_in_its_sleep

table after_a_step(standing: Standing) -> Standing {
  :rested                  => :had_one_step
  :had_one_step or :steady => :steady
  else                     => :spent
}

// What a steady task has saved, besides its credit.
fn steady_savings(priority: Priority) -> Int { round - (Int(priority) - 1) }

pub fn Turn.is_asleep(self) -> Bool { @standing is :asleep | :lowered_in_its_sleep }

fn Turn.fall_asleep(edit self, priority: Priority, now: Tick) {
  credit = @pace.credit_at(now.phase)
  saved: u8 = match @standing {
    :had_one_step => round
    :steady => u8(min(credit + steady_savings(@pace.priority), round))
    else => credit
  }

  @begin_sleep(Sleep { since: u32.wrap(now.number), saved })

  // It may have been lowered while it was due.
  @note_sleeper(priority)
}

// A sleeping task that's lowered loses its credit. At its old rate it would gain on work that now
// matters more. At the new one it might wake just short of a step that it would have slept through,
// and so run sooner for being lowered. Its whole sleep counts at the new rate toward its savings.
pub fn Turn.note_sleeper(edit self, priority: Priority) {
  if not @is_asleep() or priority >= @pace.priority { return }
  @pace.priority = priority
  @standing = :lowered_in_its_sleep
}

// A sleep of 2^32 ticks looks like none at all, which can only make this too low.
fn Turn.savings(self, now: Tick) -> Savings {
  Sleep { since, saved } = @sleep()
  ticks_asleep = u32.wrap(now.number) -% since
  min(saved + Int(ticks_asleep) * @pace.priority, most_savings)
}

// The task keeps its savings, as far as a Standing can tell of them.
fn Turn.wake_in_turn(edit self, priority: Priority, now: Tick) {
  savings = @savings(now)
  if @standing == :lowered_in_its_sleep { @pace = Pace.starting_from(0, now.phase, priority) }
  is_steady = savings >= @pace.credit_at(now.phase) + steady_savings(@pace.priority)
  self = Turn { pace: @pace, standing: if is_steady { :steady } else { :spent } }
}

// The task pays for a step from its savings, or earns the rest of one. Returns how many ticks it
// has to wait.
fn Turn.wake_early(edit self, priority: Priority, now: Tick) -> u8 {
  spec saved = (old self).savings(now)
  claim result == if saved >= round { 0 } else { ticks_to_earn(saved, priority) }

  savings = @savings(now)
  self = Turn {
    pace: Pace.starting_from(Credit(savings % round), now.phase, priority),
    standing: if savings == most_savings { :rested } else { :spent },
  }

  if savings >= round { 0 } else { @pace.ticks_to_wait(now.phase) }
}
