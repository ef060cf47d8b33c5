// Playing a season's days.
part of state

import server/jobs

// Runs for as long as the server does. After an outage, it plays the missed days one by one.
pub fn play_days_when_due() {
  jobs.when_due(
    database,
    state => state.seasons.times(it => it.due),
    (state, _, id) => state.play_day(id),
  )
}

pub fn State.play_early(edit self, coach: Coach, date: Date) {
  if @next_day(coach.season_id) != date {
    fail error.conflict("that isn't the season's next day", code: "not_next_day")
  }

  @play_day(coach.season_id)
}

// The whole day is one change, so a crash can't leave it half played.
fn State.play_day(edit self, id: Str) {
  var season = @season(id), rng = fresh_luck()
  date = season.calendar.advance()
  @seasons.put(id, season)

  for (key, squad) in take @squads.all().under(id).to_list() {
    var trained = squad
    sessions = training.practice(edit trained.runners, trained.plan, date, edit rng)
    @practices.insert((id, key.1, date), Practice { sessions })
    @squads.put(key, trained)
  }
}
