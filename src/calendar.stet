// The days of a season, and when each one is played.
import time { Date }
import tzdata
import zone

pub type TimeZone = Text
  where tzdata.load(it) is not none, "must be a time zone such as America/Chicago"

pub type Weeks = Int where 1 <= it <= 26

// Practice is over by then, so the day's times are there to read in the evening.
const time_of_play = time.TimeOfDay { hour: 18, minute: 0, second: 0, ms: 0 }

// Replies give times in RFC 3339, which stops short of this.
const year_10000 = Date { year: 9999, month: 12, day: 31 }.start_of_day() + 24h

pub data GameDay { date: Date, plays_at: Moment }

// `next` is the first day that hasn't been played, and is none once the season is over.
pub data Calendar { time_zone: Text, first_day: Date, last_day: Date, next: GameDay? }

pub type CalendarError = starts_in_the_past | ends_too_late

// Without a `first_day`, the season starts on the first day whose time of play is still ahead.
pub fn Calendar.new(time_zone: TimeZone, first_day: Date?, weeks: Weeks, now: Moment) -> Calendar {
  first = game_day(time_zone, first_day else earliest_start(time_zone, now))
  if first.plays_at <= now { fail CalendarError.starts_in_the_past }

  last_day = first.date.plus_days(7 * weeks - 1) else fail CalendarError.ends_too_late
  if game_day(time_zone, last_day).plays_at >= year_10000 { fail CalendarError.ends_too_late }
  Calendar { time_zone, first_day: first.date, last_day, next: first }
}

fn earliest_start(time_zone: Str, now: Moment) -> Date {
  today = load_zone(time_zone).to_local(now).date
  if now < game_day(time_zone, today).plays_at { return today }
  today.plus_days(1) else fail CalendarError.ends_too_late
}

fn game_day(time_zone: Str, date: Date) -> GameDay {
  plays_at = match load_zone(time_zone).to_moment(zone.LocalTime { date, time: time_of_play }) {
    :unique(moment) | :ambiguous(_, moment) | :skipped(_, moment) => moment
  }

  GameDay { date, plays_at }
}

fn load_zone(name: Str) -> zone.Zone {
  tzdata.load(name) else panic("a season's time zone was checked when it was created")
}

// Whether the next day's time of play has come. It then waits only for the server.
pub fn Calendar.is_due(self, now: Moment) -> Bool { @next is some(day) and day.plays_at <= now }

// Moves on by one day, and returns the date that was next.
pub fn Calendar.advance(edit self) -> Date {
  require @next is not none

  today = @next?.date else panic("the season isn't over")
  @next = if today < @last_day {
    game_day(@time_zone, today.plus_days(1) else panic("the last day is later"))
  } else {
    none
  }

  today
}

// Whether the date is in the season, and hasn't been played.
pub fn Calendar.is_ahead(self, date: Date) -> Bool {
  @next is some(day) and day.date <= date <= @last_day
}

pub fn is_weekend(date: Date) -> Bool { date.weekday() >= 6 }
