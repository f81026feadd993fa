// Broadcast hours, and times within them. All of them are in UTC.
import time

// Seconds since 1970, up to the end of the year 9999.
pub type Second = Int where 0 <= it <= 253_402_300_800

type HourNumber = Int where 0 <= it < 70_389_528

pub type HourOfDay = Int where 0 <= it <= 23

// One hour on the clock, which is written as 2027-03-01T09.
pub data Hour { number: HourNumber }

pub fn Hour.start(self) -> Second { @number * 3600 }
pub fn Hour.end(self) -> Second { @start() + 3600 }
pub fn Hour.of_day(self) -> HourOfDay { @number % 24 }
pub fn Hour.next(self) -> Hour? { Hour { number: try HourNumber.of(@number + 1) } }

pub fn Hour.earlier_by(self, count: Size) -> Hour? {
  Hour { number: try HourNumber.of(@number - count) }
}

pub Hour is Shown, FromText {
  misfit = "must be a date and an hour, such as 2027-03-01T09"

  fn text(self) -> Text { "{date_of(@start())}T{(@number % 24).zero_pad(2)}" }

  fn read(text: Str) -> Hour? {
    (date_text, some(digits)) = text.cut('T') else return none
    date = try time.Date.parse(date_text)
    hour = try digits.parse_digits(10)
    if digits.size != 2 or hour >= 24 { return none }
    Hour { number: try HourNumber.of(date.day_number() * 24 + Int(hour)) }
  }
}

// An hour's playlists are found again by the name of their folder.
pub proof fn an_hour_reads_back(hour: Hour) { claim Hour.read("{hour}") == hour }

fn date_of(at: Second) -> time.Date { time.date(Moment.from_seconds(at)) }

// Shows a time to someone who is looking at this hour, with its date only if that's another one.
pub fn Hour.show_time(self, at: Second) -> Text {
  clock = "{(at / 3600 % 24).zero_pad(2)}:{(at / 60 % 60).zero_pad(2)}:{(at % 60).zero_pad(2)}"
  if date_of(at) == date_of(@start()) { clock } else { "{date_of(at)} {clock}" }
}

pub fn show_length(seconds: Int) -> Text { "{seconds / 60}:{(seconds % 60).zero_pad(2)}" }

test "an hour reads back from its text" (hour: Hour) { expect Hour.read("{hour}") == hour }

test "only a real hour is read" {
  expect Hour.read(each("", "2027-03-01", "2027-03-01T9", "2027-03-01T24", "2027-02-29T09")) is none
  expect Hour.read("1969-12-31T23") is none
}

test "the hour after 23 is on the next day, and the last has none" {
  expect Hour.read("2027-12-31T23")?.next() == Hour.read("2028-01-01T00")
  expect Hour.read("9999-12-31T23") is some(last) and last.next() is none
}

test "a time on another day has its date" {
  hour = Hour.read("2027-03-01T00") else panic("that's an hour")
  expect hour.show_time(hour.start() + 3725) == "01:02:05"
  expect hour.show_time(hour.start() - 1) == "2027-02-28 23:59:59"
}
