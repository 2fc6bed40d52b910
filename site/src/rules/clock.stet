// Times of a service day, which runs on past midnight. A run at ten past midnight is at 24:10, so
// it sorts after the evening's runs and never becomes the next day's first.

pub const minutes_a_day = 24 * 60

// A poster can only say "after midnight" once, so a service day can't reach a second midnight.
pub const hours_a_service_day = 48

// Minutes since the midnight before the service day began.
pub type Time = Int where 0 <= it < hours_a_service_day * 60
pub type Hour = Int where 0 <= it < hours_a_service_day
pub type Minute = Int where 0 <= it < 60

// The hour at which one service day hands over to the next.
pub type DayStart = Int where 0 <= it < 24

// A time that's written as earlier than the day's start is in the night at the day's end.
pub fn in_service_day(written: Time, day_start: DayStart) -> Time {
  claim result % minutes_a_day == written % minutes_a_day
  claim result >= day_start * 60
  claim if written >= day_start * 60 { result == written }
  claim if written < minutes_a_day { result < day_start * 60 + minutes_a_day }

  if written < day_start * 60 { written + minutes_a_day } else { written }
}

// Reads 6:05, the Czech 6.05, and a spreadsheet's 06:05:00.
pub fn parse(text: Str) -> Time? {
  short = if text.count(":") == 2 { try text.strip_suffix(":00") } else { text }
  (hours, some(minutes)) = short.cut(if short.has(':') { ':' } else { '.' }) else return none
  if hours.size > 2 or minutes.size != 2 { return none }
  hour = try Hour.of(try hours.parse_digits(10))
  minute = try Minute.of(try minutes.parse_digits(10))
  hour * 60 + minute
}

// The time as a clock shows it.
pub fn show(time: Time) -> Text { "{time / 60 % 24}:{(time % 60).zero_pad(2)}" }

// The same, for a place where a night run could be taken for an early one.
pub fn show_in_full(time: Time) -> Text {
  if time < minutes_a_day { show(time) } else { "{show(time)} (after midnight)" }
}
