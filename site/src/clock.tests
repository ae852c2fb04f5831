test "a time reads back from its text" {
  time: Time = each(0..=day)
  expect parse(text(time)) == time
}

test "times are read as people type them" {
  expect parse(each("930", "9:30", " 09.30 ", "0930", "9:30 AM")) == 570
  expect parse(each("14", "2pm", "2.00 pm")) == 840
  expect parse("12am") == 0 and parse("12pm") == 720
}

test "anything else is refused" {
  expect parse(each("", "noon", "9:5", "9:60", "24:01", "13pm", "0am", "-1", "99999", ":30"))
    is none
}

expect span(425, 600) == "07:05–10:00"
expect [length(45), length(120), length(135)] == ["45 min", "2 h", "2 h 15 min"]
