// Times are whole seconds. A time of day counts from the midnight that begins the trial.

const day = 24 * 3600

pub type TimeOfDay = Int where 0 <= it < day
pub type Seconds = Int where 0 <= it <= day

// The club's own figures.
pub data Timing {
  // From the end of a handler's run to the start of their next.
  minimum_gap: Seconds = 5 * 60,
  // From one dog's start to the next one's.
  run: Seconds = 50,
  height_change: Seconds = 2 * 60,
  // This includes setting the jumps for the first height.
  course_build: Seconds = 10 * 60,
  course_walk: Seconds = 8 * 60,
}

// Rounds down to the minute, so that nobody comes late by trusting it. An estimate past midnight
// reads as 24:10.
pub fn clock_text(time: Size) -> Text {
  "{(time / 3600).zero_pad(2)}:{(time / 60 % 60).zero_pad(2)}"
}

expect clock_text(8 * 3600 + 5 * 60 + 59) == "08:05"
expect clock_text(day + 600) == "24:10"

// Minutes and seconds.
pub fn length_text(seconds: Size) -> Text { "{seconds / 60}:{(seconds % 60).zero_pad(2)}" }

expect length_text(305) == "5:05"

// Reads a time that's typed as three or four digits.
pub fn from_digits(digits: Str) -> TimeOfDay? {
  if not 3 <= digits.size <= 4 { return none }
  number = try digits.parse_digits(10)
  if number % 100 >= 60 { return none }
  TimeOfDay.of(number / 100 * 3600 + number % 100 * 60)
}

expect from_digits("905") == 9 * 3600 + 5 * 60 and from_digits("2359") == day - 60
expect ["", "12", "960", "2400", "01000"].all(digits => from_digits(digits) is none)
