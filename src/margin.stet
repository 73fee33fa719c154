// The gap that has to separate a zone from the one inside it.
must not panic

// These limits are far beyond any real cell. They keep the arithmetic from overflowing.
pub const max_length = 1_000_000_000
pub type Length = Int where 0 <= it <= max_length       // in millimeters
pub type Speed = Int where 0 <= it <= 1_000_000         // in millimeters per second
pub type StoppingTime = Int where 0 <= it <= 1_000_000  // in milliseconds

pub type Margin = Int where 0 <= it <= 2 * max_length  // in millimeters

// Whether a gap leaves room to stop and to reach. It compares micrometers, so nothing is rounded.
pub spec fn is_enough(gap: Int, speed: Int, stopping_time: Int, reach: Int, floor: Int) -> Bool {
  gap >= floor and gap * 1000 >= speed * stopping_time + reach * 1000
}

pub fn required(speed: Speed, stopping_time: StoppingTime, reach: Length, floor: Length) -> Margin {
  // It's the least whole number of millimeters that is enough.
  claim is_enough(result, speed, stopping_time, reach, floor)
  claim not is_enough(result - 1, speed, stopping_time, reach, floor)

  stopping_distance = (speed * stopping_time).ceil_div(1000)
  max(stopping_distance + reach, floor)
}

// A faster robot, a slower controller, a longer reach or a higher floor never gets a smaller gap.
pub proof fn more_danger_never_shrinks_it(
  speed: (Speed, Speed),
  stopping_time: (StoppingTime, StoppingTime),
  reach: (Length, Length),
  floor: (Length, Length),
) {
  require speed.0 <= speed.1 and stopping_time.0 <= stopping_time.1
  require reach.0 <= reach.1 and floor.0 <= floor.1

  claim required(speed.0, stopping_time.0, reach.0, floor.0)
    <= required(speed.1, stopping_time.1, reach.1, floor.1)
}
