test "a time reads back from its text" {
  time: Time = each(0..=day)
  expect parse(text(time)) == time
}

test "times are read as people type them" {
  expect parse(each("930", "9:30", " 09.30 ", "0930", "9:30 AM")) == 570
  expect parse(each("14", "2pm", "2.00 pm")) == 840
  expect parse("12am") == 0 and parse("12pm") == 720
}

// The ways to type a time with its hour spelled as `hour`.
fn spellings(hour: Str, minute: Int) -> List<Text> {
  minutes = minute.zero_pad(2)
  var typed: List<Text> = ["{hour}:{minutes}", " {hour}.{minutes} ", "{hour}{minutes}"]
  if minute == 0 { typed.push(hour) }
  typed
}

test "every time is read as it's meant, in every way that it can be typed" {
  // With no leading zero, am or pm, the day runs from 6 in the morning to 5:59 in the afternoon.
  bare_hours = [0, 13, 14, 15, 16, 17, 6, 7, 8, 9, 10, 11, 12] + List.filled_by(11, i => 13 + i)
  for hour, meant in bare_hours {
    for minute in 0..60 {
      for typed in spellings("{hour}", minute) { expect parse(typed) == meant * 60 + minute }
      for typed in spellings(hour.zero_pad(2), minute) { expect parse(typed) == hour * 60 + minute }
      if hour is not 1..=12 { continue }
      for typed in spellings("{hour}", minute) + spellings(hour.zero_pad(2), minute) {
        expect parse("{typed}am") == hour % 12 * 60 + minute
        expect parse("{typed} PM") == (hour % 12 + 12) * 60 + minute
      }
    }
  }
}

test "anything else is refused" {
  expect parse(each("", "noon", "9:5", "9:60", "24:01", "13pm", "0am", "-1", "99999", ":30"))
    is none
}

expect span(425, 600) == "07:05–10:00"
expect [length(45), length(120), length(135)] == ["45 min", "2 h", "2 h 15 min"]
