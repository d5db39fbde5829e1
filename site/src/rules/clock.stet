// Times of day and lengths of time. Both are counted in seconds, unless a name says otherwise.

pub const minute = 60
pub const hour = 3600
pub const seconds_in_day = 86_400
pub const minutes_in_day = 1440

pub type MinuteOfDay = Int where 0 <= it < minutes_in_day, "Give a time from 00:00 to 23:59."

// Gives "07:30", or "07:30:15" if there are odd seconds. The hours run on past 24 after midnight,
// as they do in a night timetable, so that no two moments of a plan look alike.
pub fn time_text(time: Int) -> Text {
  text = "{(time / hour).zero_pad(2)}:{(time % hour / minute).zero_pad(2)}"
  if time % minute == 0 { text } else { "{text}:{(time % minute).zero_pad(2)}" }
}

// Gives a length such as "1 h 5 min" or "40 s", exactly.
pub fn length_text(seconds: Int) -> Text {
  if seconds == 0 { return "0 min" }
  parts = [(seconds / hour, "h"), (seconds % hour / minute, "min"), (seconds % minute, "s")]
  parts.filter(part => part.0 > 0).map(part => "{part.0} {part.1}").join(" ")
}

pub fn minutes_text(minutes: Int) -> Text { length_text(minutes * minute) }

expect time_text(0) == "00:00"
expect time_text(27_015) == "07:30:15"
expect time_text(seconds_in_day + 600) == "24:10"
expect length_text(40) == "40 s"
expect length_text(3605) == "1 h 5 s"
expect minutes_text(65) == "1 h 5 min"
expect minutes_text(0) == "0 min"

// Reads a time such as "07:30".
pub fn parse_time(text: Str) -> MinuteOfDay? {
  (hours, some(minutes)) = text.cut(':') else return none
  (h, m) = (try hours.parse_digits(10), try minutes.parse_digits(10))
  if h < 24 and m < 60 { Int(h) * 60 + Int(m) } else { none }
}

expect parse_time("07:30") == 450 and parse_time("23:59") == 1439
expect parse_time(each("", "7", "24:00", "07:60", "-1:30")) is none
