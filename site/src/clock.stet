// Times of day. An event takes place within one day, so there are no dates or time zones here.

pub const day = 24 * 60

// Minutes since midnight. The day's last moment is 24:00.
pub type Time = Int where 0 <= it <= day

// Every time has the same width, so that sorting the text sorts the times.
pub fn text(time: Time) -> Text { "{(time / 60).zero_pad(2)}:{(time % 60).zero_pad(2)}" }

pub proof fn texts_sort_as_times(one: Time, other: Time) {
  claim (text(one) < text(other)) == (one < other)
}

pub fn span(start: Time, end: Time) -> Text { "{text(start)}–{text(end)}" }

pub fn length(minutes: Int) -> Text {
  if minutes < 60 { return "{minutes} min" }
  if minutes % 60 == 0 { "{minutes / 60} h" } else { "{minutes / 60} h {minutes % 60} min" }
}

// Reads a time as people type one: "9", "930", "9.30", "09:30" or "2:15 pm". An event is seldom
// in the small hours, so "1:30" is the afternoon, and the night is "01:30" or "1:30am".
pub fn parse(typed: Str) -> Time? {
  plain = typed.trim().lower_ascii().replace(".", ":")
  if plain.strip_suffix("am") is some(digits) { return parse_half_day(digits, 0) }
  if plain.strip_suffix("pm") is some(digits) { return parse_half_day(digits, 12) }
  (hour, minute) = try hour_and_minute(plain)
  is_afternoon = hour is 1..=5 and not plain.starts_with("0")
  Time.of((if is_afternoon { hour + 12 } else { hour }) * 60 + minute)
}

fn parse_half_day(digits: Str, first_hour: u8) -> Time? {
  (hour, minute) = try hour_and_minute(digits.trim())
  if hour is not 1..=12 { return none }
  Time.of((first_hour + hour % 12) * 60 + minute)
}

fn hour_and_minute(digits: Str) -> (Int, Int)? {
  (before, after) = digits.cut(':')
  if before.size > 4 { return none }
  number = try before.parse_digits(10)
  (hour, minute) = match after {
    some(minutes) if minutes.size == 2 => (number, try minutes.parse_digits(10))
    some(_) => return none
    none if before.size > 2 => (number / 100, number % 100)
    none => (number, 0)
  }

  if minute < 60 { (hour, minute) } else { none }
}
