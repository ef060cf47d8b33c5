// Playing a season's days, and refusing changes while one is due.
part of state

import server/jobs
import ./race { Run }
import ./results { Starter }

// Runs for as long as the server does. After an outage, it plays the missed days one by one.
pub fn play_days_when_due() {
  jobs.when_due(
    database,
    state => state.seasons.times(it => it.due),
    (state, tx, id) => state.play_if_due(id, tx.now),
  )
}

// The job only offers seasons that are due, but a proof can't see that.
fn State.play_if_due(edit self, id: Str, now: Moment) {
  if @season(id).calendar.is_due(now) { @play_day(id) }
}

pub fn State.play_early(edit self, coach: Coach, date: Date) {
  if @next_day(coach.season_id) != date {
    fail error.conflict("that isn't the season's next day", code: "not_next_day")
  }

  @play_day(coach.season_id)
}

// The whole day is one change, so a crash can't leave it half played.
fn State.play_day(edit self, id: Str) {
  var season = @season(id), rng = fresh_luck()
  date = season.calendar.advance()
  @seasons.put(id, season)

  meet = @meets.get((id, date))
  qualifying = meet?.qualifiers.map(qualifiers => @rank_squads(id, qualifiers))
  var starters = List<Starter>()
  keys = @squads.keys_in(:under(id))
  for done, (_, member) in keys {
    invariant @has_only_added_logs(old self, id, date)
    invariant every key: SquadKey {
      (@squads.row(key) is none) == ((old self).squads.row(key) is none)
    }

    invariant every i in 0..done { @practices.row((id, keys[i].1, date)) is not none }
    invariant every i in done..keys.size { @squads.row(keys[i]) == (old self).squads.row(keys[i]) }
    invariant @has_rested_those_in_need(old self, id)
    invariant meet is none
      or entries_of(starters)
        == keys[..done].flat_map(key => (old self).fit_entries(key, date, qualifying))
    invariant every starter in starters {
      any i in 0..done { @logs_race_of(starter, (id, keys[i].1, date)) }
    }

    // If squads shared their luck, one's times would depend on how many of a rival's runners ran.
    var own_luck = random.new(rng.next())
    starters.append(@play_squad(id, member, date, meet, qualifying, edit own_luck))
  }

  prove every member: Text {
    @squads.row((id, member)) is none or @practices.row((id, member, date)) is not none
  }

  if meet is none { return }
  outcome = Results(starters, edit rng)
  if qualifying is some(squads) {
    @final_standings.insert(id, Standings { is_final: true, champions: outcome.winners(), squads })
  }

  @results.insert((id, date), outcome)
}

// Takes one squad through the day, and returns those of its runners who started the `meet`.
// If that's the championship, `qualifying` is the standings that say who may start it.
fn State.play_squad(
  edit self,
  id: Str,
  member: Str,
  date: Date,
  meet: Meet?,
  qualifying: List<Standing>?,
  edit rng: random.Rng,
) -> List<Starter> {
  claim identical(self, State {
    ..old self,
    squads: @squads,
    practices: @practices,
    reviews: @reviews,
  })

  claim @squads.differs_only_at(old @squads, (id, member))
  claim @practices.differs_only_at(old @practices, (id, member, date))
  claim @has_only_added_logs(old self, id, date)
  claim (old @squads).row((id, member)) is some(was)
    and @squads.row((id, member)) is some(now)
    and @practices.row((id, member, date)) is some(practice)
    and now.plan == was.plan
    and have_rested(was.runners, now.runners)
    and practice.shows_rest_for(was.runners)
  claim meet is none or entries_of(result) == (old self).fit_entries((id, member), date, qualifying)
  claim every starter in result { @logs_race_of(starter, (id, member, date)) }

  var squad = @squads.get((id, member)) else panic("the walk has just found it")
  var runs = List<Run>()
  if meet is some(today) and @lineups.get((id, member, date)) is some(lineup) {
    is_left_out = qualifying is some(ranked) and not standings.has_qualified(ranked, squad.name)
    if not is_left_out { runs = lineup.race(squad.runners, today.course, edit rng) }
    verdicts = lineup.runners.map(number => {
      (
        number,
        if is_left_out { Verdict.not_qualified } else { squad.runners[number - 1].verdict() },
      )
    })

    @reviews.insert((id, member, date), Review { verdicts })
  }

  starters =
    runs.map(run => Starter { team: squad.name, name: squad.runners[run.number - 1].name, run })
  sessions = training.practice(edit squad.runners, squad.plan, date, edit rng, runs)
  @practices.insert((id, member, date), Practice { sessions })
  @squads.put((id, member), squad)
  starters
}

// ## Changes that come too late

fn Season.check_open(self, now: Moment) {
  if @calendar.next is none {
    fail error.conflict("the season is over", code: "season_over")
  }

  @check_not_due(now)
}

// The server may be late in playing a day, as after an outage, and nobody may gain by that.
fn Season.check_not_due(self, now: Moment) {
  if @calendar.is_due(now) {
    fail error.conflict("a day is being played, so try again in a moment", code: "day_in_play")
  }
}

// ## What the proofs say of a day

// Whether the only change to practices and reviews is that one day of one season has new ones.
spec fn State.has_only_added_logs(self, before: State, id: Str, date: Date) -> Bool {
  every key: SquadDay {
    is_today = key.0 == id and key.2 == date
    (@practices.row(key) == before.practices.row(key)
        or (is_today and before.practices.row(key) is none))
      and (@reviews.row(key) == before.reviews.row(key)
        or (is_today and before.reviews.row(key) is none))
  }
}

// Whether each new practice, and each change to a squad, has rested those who needed it.
spec fn State.has_rested_those_in_need(self, before: State, id: Str) -> Bool {
  (every key: SquadDay {
    if @practices.row(key) is some(practice) and before.practices.row(key) is none {
      before.squads.row((key.0, key.1)) is some(squad) and practice.shows_rest_for(squad.runners)
    }
  })
    and (every key: SquadKey {
      if before.squads.row(key) is some(was) and @squads.row(key) is some(now) {
        was == now
          or (key.0 == id and now.plan == was.plan and have_rested(was.runners, now.runners))
      }
    })
}

// Whether this is the starter's own squad, and its log for the day agrees with their run.
spec fn State.logs_race_of(self, starter: Starter, key: SquadDay) -> Bool {
  @squads.row((key.0, key.1))?.name == starter.team
    and @practices.row(key) is some(practice)
    and practice.sessions.get(starter.run.number - 1) is some(session)
    and session.agrees_with(starter.run)
}

// The standings that said who may start this meet, which has been run, if it was the championship.
spec fn State.qualifying_for(self, key: (Text, Date)) -> List<Standing>? {
  if @meets.row(key)?.qualifiers is none { none } else { @final_standings.row(key.0)?.squads }
}

// Everyone who should start a meet, by their squad's name and their number.
spec fn State.field(self, id: Str, date: Date, qualifying: List<Standing>?) -> [(Text, Number)] {
  @squads.keys_in(:under(id)).flat_map(key => @fit_entries(key, date, qualifying))
}

spec fn State.fit_entries(
  self,
  key: SquadKey,
  date: Date,
  qualifying: List<Standing>?,
) -> [(Text, Number)] {
  // A proof's texts can be longer than any that a program could hold.
  if max(key.0.size, key.1.size) > 1 << 48 { return [] }
  squad = @squads.row(key) else return []
  if qualifying is some(ranked)
      and not any each in ranked { each.squad == squad.name and each.is_qualified } {
    return []
  }

  lineup = @lineups.row((key.0, key.1, date)) else return []
  lineup.runners
    .filter(number => not squad.runners[number - 1].needs_rest)
    .map(number => (squad.name, number))
}

spec fn entries_of(starters: [Starter]) -> [(Text, Number)] {
  starters.map(each => (each.team, each.run.number))
}
