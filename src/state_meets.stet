// Scheduling and moving meets, and entering runners in them.
part of state

pub fn State.schedule(edit self, tx: Tx, coach: Coach, date: Date, take meet: Meet) {
  @season(coach.season_id).check_open(tx.now)
  @check_date_suits(coach.season_id, date, meet, moved_from: none)
  @meets.insert((coach.season_id, date), meet)
}

// Each lineup goes along as it is. Leaving out a runner who needs rest is up to their member, and
// refusing because of one would tell the coach a squad's secret.
pub fn State.move_meet(edit self, tx: Tx, coach: Coach, from: Date, to: Date) -> Meet {
  claim if fails { identical(self, old self) }
  claim identical(self, State { ..old self, meets: @meets, lineups: @lineups })

  // The meet is then on its new date alone, and no other is lost or changed.
  claim if succeeds {
    (old @meets).row((coach.season_id, from)) == result
      and (old @meets).row((coach.season_id, to)) is none
      and @meets.row((coach.season_id, to)) == result
      and @meets.row((coach.season_id, from)) is none
  }

  claim every key: (Text, Date) {
    (key.0 == coach.season_id and (key.1 == from or key.1 == to))
      or @meets.row(key) == (old @meets).row(key)
  }

  claim if succeeds { @keeps_championship_last(coach.season_id, to, result) }

  // No squad loses, gains or leaves behind a lineup, and those of other meets are left alone.
  claim if succeeds {
    every member: Text {
      @squads.row((coach.season_id, member)) is none
        or @has_moved_lineup(old self, (coach.season_id, member), from, to)
    }
  }

  claim @has_only_changed_lineups_on(old self, coach.season_id, from, to)

  id = coach.season_id
  @check_meet_is_open(id, from, tx.now)
  meet = @meets.get((id, from)) else panic("the check has just found it")
  @check_date_suits(id, to, meet, moved_from: from)

  @meets.remove((id, from))
  @meets.insert((id, to), meet)
  keys = @squads.keys_in(:under(id))
  for done, (_, member) in keys {
    invariant @has_only_changed_lineups_on(old self, id, from, to)
    invariant every member_id: Text {
      (old self).lineups.row((id, member_id, to)) is none
        or @lineups.row((id, member_id, to)) == (old self).lineups.row((id, member_id, to))
    }

    invariant every i in 0..done { @has_moved_lineup(old self, keys[i], from, to) }
    invariant every i in done..keys.size {
      @lineups.row((id, keys[i].1, from)) == (old self).lineups.row((id, keys[i].1, from))
    }

    if @lineups.has((id, member, to)) { panic("a day with no meet has no lineups") }
    lineup = @lineups.get((id, member, from)) else continue
    @lineups.remove((id, member, from))
    @lineups.insert((id, member, to), lineup)
  }

  meet
}

fn State.check_date_suits(self, season_id: Str, date: Date, meet: Meet, moved_from: Date?) {
  if not calendar.is_weekend(date) {
    fail error.bad_request("a meet is on a Saturday or a Sunday", code: "not_a_weekend")
  }

  if not @season(season_id).calendar.is_ahead(date) {
    fail error.bad_request("that isn't one of the season's remaining days", code: "not_in_season")
  }

  if @meets.has((season_id, date)) {
    fail error.conflict("there's already a meet that day", code: "date_taken")
  }

  if @would_follow_championship(season_id, date, meet, moved_from) {
    fail error.conflict("the championship is the season's last meet", code: "championship_is_last")
  }
}

// Whether putting this meet on `date` would leave any meet, old or new, after a championship.
fn State.would_follow_championship(
  self,
  season_id: Str,
  date: Date,
  meet: Meet,
  moved_from: Date?,
) -> Bool {
  claim result or every day: Date {
    if day != moved_from and @meets.row((season_id, day)) is some(other) {
      if day < date { other.qualifiers is none } else { meet.qualifiers is none }
    }
  }

  @meets.all().under(season_id).to_list().any(((key, other)) => {
    earlier = if key.1 < date { other } else { meet }
    key.1 != moved_from and earlier.qualifiers is not none
  })
}

pub fn State.cancel(edit self, tx: Tx, coach: Coach, date: Date) {
  @check_meet_is_open(coach.season_id, date, tx.now)
  @meets.remove((coach.season_id, date))
  for (id, member) in @squads.all().under(coach.season_id).keys() {
    invariant @has_only_dropped_lineups(old self, coach.season_id, date)

    @lineups.remove((id, member, date))
  }
}

// This replaces the squad's lineup, so an empty one withdraws it.
pub fn State.enter(edit self, tx: Tx, player: Player, date: Date, take lineup: Lineup) {
  @check_meet_is_open(player.season_id, date, tx.now)
  if lineup.resting(@squad(player).runners).first() is some(number) {
    fail error.conflict("runner {number} needs rest", code: "needs_rest")
  }

  @lineups.put((player.season_id, player.member, date), lineup)
}

fn State.check_meet_is_open(self, season_id: Str, date: Date, now: Moment) {
  if not @meets.has((season_id, date)) { fail error.not_found() }

  season = @season(season_id)
  if not season.calendar.is_ahead(date) {
    fail error.conflict("that meet has been run", code: "meet_over")
  }

  season.check_open(now)
}

// Whether the only change to lineups is that some of one meet's are gone.
spec fn State.has_only_dropped_lineups(self, before: State, season_id: Str, date: Date) -> Bool {
  every key: SquadDay {
    @lineups.row(key) == before.lineups.row(key)
      or (@lineups.row(key) is none and key.0 == season_id and key.2 == date)
  }
}

spec fn State.has_moved_lineup(self, before: State, squad: SquadKey, from: Date, to: Date) -> Bool {
  @lineups.row((squad.0, squad.1, to)) == before.lineups.row((squad.0, squad.1, from))
    and @lineups.row((squad.0, squad.1, from)) is none
}

// Whether the only lineups that have changed are those of one season's squads, on these two dates.
spec fn State.has_only_changed_lineups_on(
  self,
  before: State,
  id: Str,
  from: Date,
  to: Date,
) -> Bool {
  every key: SquadDay {
    @lineups.row(key) == before.lineups.row(key)
      or (key.0 == id
        and (key.2 == from or key.2 == to)
        and @squads.row((key.0, key.1)) is not none)
  }
}
