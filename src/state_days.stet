// Playing a season's days.
part of state

import server/jobs
import ./race { Run }
import ./results { Starter }

// Runs for as long as the server does. After an outage, it plays the missed days one by one.
pub fn play_days_when_due() {
  jobs.when_due(
    database,
    state => state.seasons.times(it => it.due),
    (state, tx, id) => state.play_if_due(id, tx.now),
  )
}

// The job only offers seasons that are due, but a proof can't see that.
fn State.play_if_due(edit self, id: Str, now: Moment) {
  if @season(id).calendar.is_due(now) { @play_day(id) }
}

pub fn State.play_early(edit self, coach: Coach, date: Date) {
  if @next_day(coach.season_id) != date {
    fail error.conflict("that isn't the season's next day", code: "not_next_day")
  }

  @play_day(coach.season_id)
}

// The whole day is one change, so a crash can't leave it half played.
fn State.play_day(edit self, id: Str) {
  var season = @season(id), rng = fresh_luck()
  date = season.calendar.advance()
  @seasons.put(id, season)

  meet = @meets.get((id, date))
  var starters = List<Starter>()
  keys = @squads.all().under(id).keys()
  for done, (_, member) in keys {
    invariant @has_only_added_logs(old self, id, date)
    invariant every key: SquadKey {
      (@squads.row(key) is none) == ((old self).squads.row(key) is none)
    }

    invariant every i in 0..done { @practices.row((id, keys[i].1, date)) is not none }

    var squad = @squads.get((id, member)) else panic("the walk has just found it")
    var runs = List<Run>()
    if meet is some(today) and @lineups.get((id, member, date)) is some(lineup) {
      runs = lineup.race(squad.runners, today.course, edit rng)
      verdicts = lineup.runners.map(number => (number, squad.runners[number - 1].verdict()))
      @reviews.insert((id, member, date), Review { verdicts })
    }

    for run in runs {
      starters.push(Starter { team: squad.name, name: squad.runners[run.number - 1].name, run })
    }

    sessions = training.practice(edit squad.runners, squad.plan, date, edit rng, runs)
    @practices.insert((id, member, date), Practice { sessions })
    @squads.put((id, member), squad)
  }

  prove every member: Text {
    @squads.row((id, member)) is none or @practices.row((id, member, date)) is not none
  }

  if meet is not none { @results.insert((id, date), Results(starters, edit rng)) }
}

// Whether the only change to practices and reviews is that one day of one season has new ones.
spec fn State.has_only_added_logs(self, before: State, id: Str, date: Date) -> Bool {
  every key: SquadDay {
    is_today = key.0 == id and key.2 == date
    (@practices.row(key) == before.practices.row(key)
        or (is_today and before.practices.row(key) is none))
      and (@reviews.row(key) == before.reviews.row(key)
        or (is_today and before.reviews.row(key) is none))
  }
}
