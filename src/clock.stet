// Times of day as a hiker reads them from a watch.

pub type MinuteOfDay = Int where 0 <= it < 24 * 60
pub data ClockTime { minute: MinuteOfDay }

pub ClockTime is Shown {
  fn text(self) -> Text { "{(@minute / 60).zero_pad(2)}:{(@minute % 60).zero_pad(2)}" }
}

pub ClockTime is FromText {
  misfit = "must be a 24-hour time, such as 09:30 or 17:05"

  fn read(text: Str) -> ClockTime? {
    (hour_digits, some(minute_digits)) = text.cut(':') else return none
    if hour_digits.size > 2 or minute_digits.size != 2 { return none }
    hour = try hour_digits.parse_digits(10)
    minute = try minute_digits.parse_digits(10)
    if hour >= 24 or minute >= 60 { return none }
    ClockTime { minute: Int(hour * 60 + minute) }
  }
}

expect ClockTime.read("9:30") == ClockTime { minute: 570 }
expect "{ClockTime { minute: 545 }}" == "09:05"

test "every time reads back as it prints" {
  for minute in 0..24 * 60 {
    expect ClockTime.read("{ClockTime { minute }}") == ClockTime { minute }
  }
}

test "anything else is refused" {
  text = each("", "9", "930", ":30", "9:5", "009:30", "24:00", "9:60", "-1:30", "5:30pm", "9:30:00")
  expect ClockTime.read(text) is none
}
