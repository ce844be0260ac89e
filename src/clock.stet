// Times and lengths of time, in whole minutes.

const minutes_per_day = 24 * 60

// Until 03:00, it's still the night before. So that's when tonight ends, and it's also why a start
// or a closing time up to then has to say its day. Changing this changes both rules.
const small_hours_end = 3 * 60

pub const time_form = "a time such as 18:30, or 00:15+1 after midnight"
const not_a_time = "must be {time_form}"

// For times that are out of order, where the likely cause is a forgotten +1.
pub const midnight_hint = "after midnight, write a time as 00:15+1"

// The range is only there to keep sums from overflowing. It spans thousands of years.
pub type Minutes = Int where 0 <= it <= u32.max_value()

// A time on the timetable's clock, counted from the midnight that begins the day of travel.
pub data Time { minutes: Minutes }

// Reads a number of minutes, which is written with digits alone.
pub fn parse_minutes(text: Str) -> Minutes? { Minutes.of(try text.parse_digits(10)) }

// A leading zero is refused, since +01 or +0100 after a time is a time zone's offset.
fn parse_days(text: Str) -> Minutes? {
  if text.size > 1 and text.starts_with("0") { none } else { parse_minutes(text) }
}

// Returns none if that's before the day of travel, or too far off to count.
pub fn Time.plus(self, minutes: Int) -> Time? {
  Time { minutes: try Minutes.of(try minutes.checked_add(@minutes)) }
}

// Whether `end` is the first 03:00 at or after `start`, or the clock's last minute if it has none.
pub spec fn is_night_end(start: Time, end: Time) -> Bool {
  start.minutes <= end.minutes
    and (end.minutes % (24 * 60) == 3 * 60 or end.minutes == u32.max_value())
    and every minute in start.minutes..end.minutes { minute % (24 * 60) != 3 * 60 }
}

// Returns when tonight ends, for a passenger who starts at this time. The clock's last night is cut
// short, which leaves out no flight.
pub fn Time.night_end(self) -> Time {
  claim is_night_end(self, result)

  wait = (small_hours_end - @minutes).floor_mod(minutes_per_day)
  @plus(wait) else Time { minutes: u32.max_value() }
}

pub Time is Shown {
  fn text(self) -> Text {
    days = @minutes / minutes_per_day
    of_day = "{(@minutes / 60 % 24).zero_pad(2)}:{(@minutes % 60).zero_pad(2)}"
    if days == 0 { of_day } else { "{of_day}+{days}" }
  }
}

pub Time is FromText {
  misfit = not_a_time

  fn read(text: Str) -> Time? {
    (of_day, days_text) = text.cut('+')
    (hour_text, some(minute_text)) = of_day.cut(':') else return none
    if hour_text.size > 2 or minute_text.size != 2 { return none }

    days = if days_text is some(digits) { try parse_days(digits) } else { 0 }
    hour = try parse_minutes(hour_text)
    minute = try parse_minutes(minute_text)
    if hour >= 24 or minute >= 60 { return none }
    Time { minutes: try Minutes.of(days * minutes_per_day + hour * 60 + minute) }
  }
}

// A gate's closing time or a passenger's start, as it was typed. These decide which flights have
// gone, so a forgotten +1 would quietly change the answer.
pub type TypedTime { pub readonly time: Time, pub readonly says_day: Bool }

pub data MissingDay { time: Time }

// Fails if it could as well be this morning as after midnight.
pub fn TypedTime.resolve(self) -> Time {
  // **The day is never guessed** from 00:00 to 03:00, and no other time is refused or moved.
  claim succeeds == (@says_day or @time.minutes > 3 * 60)
  claim if succeeds { result == @time }

  if not @says_day and @time.minutes <= small_hours_end { fail MissingDay { time: @time } }
  @time
}

pub fn MissingDay.message(self) -> Text {
  "{@time} needs its day: write {@time}+0 for this morning, or {@time}+1 for after midnight"
}

pub TypedTime is Shown {
  fn text(self) -> Text {
    if @says_day and @time.minutes < minutes_per_day { "{@time}+0" } else { "{@time}" }
  }
}

pub TypedTime is FromText {
  misfit = not_a_time

  fn read(text: Str) -> TypedTime? {
    TypedTime { time: try Time.read(text), says_day: text.has('+') }
  }
}
