// How many places a scheduler has taken memory for.
pub fn room_of(scheduler: Scheduler) -> Size { wheel.room_of(scheduler.wheel) }
