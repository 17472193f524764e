// How many places a wheel has taken memory for.
pub fn room_of(wheel: Wheel) -> Size { wheel.slots.size }
