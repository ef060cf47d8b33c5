pub fn date(text: Str) -> Date { Date.parse(text) else panic("that isn't a date") }

fn moment(text: Str) -> Moment { time.parse(text) else panic("that isn't a time") }

test "a season starts today, unless today's time of play has come" {
  early = Calendar("America/Chicago", none, 2, moment("2027-08-23T22:59:59Z"))
  expect early.next
    == GameDay { date: date("2027-08-23"), plays_at: moment("2027-08-23T23:00:00Z") }
  expect early.last_day == date("2027-09-05")

  late = Calendar("America/Chicago", none, 2, moment("2027-08-23T23:00:00Z"))
  expect late.first_day == date("2027-08-24")
}

test "a season can't start in the past, or run off the calendar" {
  now = moment("2027-08-23T18:00:00Z")
  expect Calendar("UTC", date("2027-08-23"), 1, now) fails :starts_in_the_past
  expect Calendar("UTC", date("9999-12-26"), 1, now) fails :ends_too_late
  expect Calendar("UTC", date("9999-12-25"), 1, now).last_day == date("9999-12-31")
}

test "a season can't end on an evening that's in the year 10000 in UTC" {
  expect Calendar("America/Los_Angeles", date("9999-12-25"), 1, Moment.epoch()) fails :ends_too_late
}

test "each day comes once, at 18:00 local time, even as the clocks change" {
  var calendar = Calendar("America/Chicago", date("2027-11-06"), 1, Moment.epoch())
  expect calendar.next?.plays_at == moment("2027-11-06T23:00:00Z")
  expect calendar.advance() == date("2027-11-06")
  expect not calendar.is_due(moment("2027-11-07T23:59:59Z"))
  expect calendar.is_due(moment("2027-11-08T00:00:00Z"))

  for day in date("2027-11-07").through(date("2027-11-12")) { expect calendar.advance() == day }
  expect calendar.next is none and not calendar.is_due(moment("2030-01-01T00:00:00Z"))
}

test "in any zone, each day of a season is played at 18:00, at a time that RFC 3339 can write" {
  time_zone = each("UTC", "America/Chicago", "Etc/GMT+12", "Pacific/Kiritimati", "Asia/Kathmandu")
  first_day = date(each("2027-03-10", "2027-11-03", "9999-12-24", "9999-12-25"))
  var calendar = Calendar(time_zone, first_day, 1, Moment.epoch()) catch e {
    expect e is :ends_too_late and first_day == date("9999-12-25")
    expect time_zone is "America/Chicago" | "Etc/GMT+12"
    return
  }

  for day in first_day.through(calendar.last_day) {
    plays_at = calendar.next?.plays_at else panic("the season has this day")
    expect time.parse("{plays_at}") == plays_at
    local = load_zone(time_zone).to_local(plays_at)
    expect local.date == day and local.time.hour == 18 and local.time.minute == 0
    expect calendar.advance() == day
  }
}
