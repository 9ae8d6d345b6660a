// The town moves in ticks, so that it runs the same way on every machine.

pub const ticks_per_second = 10
pub const ticks_per_day = 300 * ticks_per_second

// The page opens this far into the first morning, when the streets have filled.
pub const opening_tick = 55 * ticks_per_second

const first_hour = 5

// The town's first day begins at five in the morning.
pub fn minute_of_day(tick: Int) -> Int {
  (first_hour * 60 + tick * 24 * 60 / ticks_per_day) % (24 * 60)
}

// The hour of the day, `lead` of the way from this tick to the next, so that the sun moves
// smoothly.
pub fn hour(tick: Int, lead: F32) -> F32 {
  F32(first_hour) + (F32(tick % ticks_per_day) + lead) * 24 / F32(ticks_per_day)
}

pub fn day(tick: Int) -> Int { 1 + (tick + ticks_per_day * first_hour / 24) / ticks_per_day }

pub fn is_night(tick: Int) -> Bool { not (5 * 60 <= minute_of_day(tick) < 21 * 60) }

pub fn time_of_day(tick: Int) -> Text {
  minute = minute_of_day(tick)
  "{(minute / 60).zero_pad(2)}:{(minute % 60 / 10 * 10).zero_pad(2)}"
}

expect time_of_day(0) == "05:00" and time_of_day(1525) == "17:10" and time_of_day(2500) == "01:00"
expect is_night(2500) and not is_night(1525)
expect day(2374) == 1 and day(2375) == 2 and time_of_day(2375) == "00:00"
