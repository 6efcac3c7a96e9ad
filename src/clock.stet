// Times of day, in whole minutes.

// Minutes since the midnight before the sweep. A time after the next midnight goes on from 24:00,
// so that later is always greater.
pub type Time = Int where it >= 0

// How long a run or a lift ride takes. It's never zero, so a run ends after the runs above it.
pub type Minutes = Int where 1 <= it <= 24 * 60

// Reads HH:MM, up to 47:59. Both digits of the hour are needed, since 4:30 may well mean 16:30, and
// a patroller who seemed to start twelve hours early would be sent to lifts that have stopped.
pub fn parse(text: Str) -> Time? {
  (hour_digits, some(minute_digits)) = text.cut(':') else return none
  if hour_digits.size != 2 or minute_digits.size != 2 { return none }
  hour = try hour_digits.parse_digits(10)
  minute = try minute_digits.parse_digits(10)
  if hour >= 48 or minute >= 60 { return none }
  Int(hour * 60 + minute)
}

pub fn show(time: Time) -> Text { "{(time / 60).zero_pad(2)}:{(time % 60).zero_pad(2)}" }

expect parse("16:05") == 965 and show(965) == "16:05"
expect parse("24:10") == 1450 and show(1450) == "24:10"
expect parse(each("", "4:30", "16:5", "16:60", "48:00", "1630", "-1:00", "16:30:00")) is none

test "every time reads back as it's shown" {
  for time in 0..48 * 60 { expect parse(show(time)) == time }
}
