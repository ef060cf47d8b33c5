// Moving a meet, with its lineups.
part of state

// Each lineup goes along as it is. Leaving out a runner who needs rest is up to their member, and
// refusing because of one would tell the coach a squad's secret.
pub fn State.move_meet(edit self, tx: Tx, coach: Coach, from: Date, to: Date) -> Meet {
  claim if fails { identical(self, old self) }
  claim identical(self, State { ..old self, meets: @meets, lineups: @lineups })

  // The meet is then on its new date alone, and no other is lost or changed.
  claim if succeeds {
    (old @meets).row((coach.season_id, from)) == result
      and (old @meets).row((coach.season_id, to)) is none
      and @meets.row((coach.season_id, to)) == result
      and @meets.row((coach.season_id, from)) is none
  }

  claim every key: (Text, Date) {
    (key.0 == coach.season_id and (key.1 == from or key.1 == to))
      or @meets.row(key) == (old @meets).row(key)
  }

  claim if succeeds { @keeps_championship_last(coach.season_id, to, result) }

  // No squad loses, gains or leaves behind a lineup, and those of other meets are left alone.
  claim if succeeds {
    every member: Text {
      @squads.row((coach.season_id, member)) is none
        or @has_moved_lineup(old self, (coach.season_id, member), from, to)
    }
  }

  claim @has_only_changed_lineups_on(old self, coach.season_id, from, to)

  id = coach.season_id
  @check_meet_is_open(id, from, tx.now)
  meet = @meets.get((id, from)) else panic("the check has just found it")
  @check_date_suits(id, to, meet, moved_from: from)

  @meets.remove((id, from))
  @meets.insert((id, to), meet)
  keys = @squads.keys_in(:under(id))
  for done, (_, member) in keys {
    invariant @has_only_changed_lineups_on(old self, id, from, to)
    invariant every member_id: Text {
      (old self).lineups.row((id, member_id, to)) is none
        or @lineups.row((id, member_id, to)) == (old self).lineups.row((id, member_id, to))
    }

    invariant every i in 0..done { @has_moved_lineup(old self, keys[i], from, to) }
    invariant every i in done..keys.size {
      @lineups.row((id, keys[i].1, from)) == (old self).lineups.row((id, keys[i].1, from))
    }

    if @lineups.has((id, member, to)) { panic("a day with no meet has no lineups") }
    lineup = @lineups.get((id, member, from)) else continue
    @lineups.remove((id, member, from))
    @lineups.insert((id, member, to), lineup)
  }

  meet
}

// ## What the rules and the claims say of a move
// These check `move_meet`, so it mustn't call them.

// The season's dates that had a meet before this change, and now have none.
fn State.vacated_dates(self, before: State, season_id: Str) -> List<Date> {
  claim every date in result {
    before.meets.row((season_id, date)) is not none and @meets.row((season_id, date)) is none
  }

  claim every date: Date {
    before.meets.row((season_id, date)) is none
      or @meets.row((season_id, date)) is not none
      or result.has(date)
  }

  dates = before.meets.all().under(season_id).keys().map(key => key.1)
  dates.filter(date => not @meets.has((season_id, date)))
}

// Whether each squad has at `to` just what it had at `from`, and has nothing left there.
fn State.has_moved_lineups(self, before: State, season_id: Str, from: Date, to: Date) -> Bool {
  claim result == every key: SquadKey {
    key.0 != season_id or @squads.row(key) is none or @has_moved_lineup(before, key, from, to)
  }

  @squads.all().under(season_id).keys().all(((id, member)) => {
    @lineups.get((id, member, to)) == before.lineups.get((id, member, from))
      and not @lineups.has((id, member, from))
  })
}

spec fn State.has_moved_lineup(self, before: State, squad: SquadKey, from: Date, to: Date) -> Bool {
  @lineups.row((squad.0, squad.1, to)) == before.lineups.row((squad.0, squad.1, from))
    and @lineups.row((squad.0, squad.1, from)) is none
}

// Whether this lineup's meet has just been moved here, and it's the one that its squad had for it.
fn State.came_with_meet(self, before: State, key: SquadDay) -> Bool {
  claim result
    == (before.meets.row((key.0, key.2)) is none and any from: Date {
      before.meets.row((key.0, from)) is not none
        and @meets.row((key.0, from)) is none
        and @lineups.row(key) == before.lineups.row((key.0, key.1, from))
    })

  (id, member, to) = key
  not before.meets.has((id, to)) and @vacated_dates(before, id)
    .any(from => { @lineups.get(key) == before.lineups.get((id, member, from)) })
}

// Whether the only lineups that have changed are those of one season's squads, on these two dates.
spec fn State.has_only_changed_lineups_on(
  self,
  before: State,
  id: Str,
  from: Date,
  to: Date,
) -> Bool {
  every key: SquadDay {
    @lineups.row(key) == before.lineups.row(key)
      or (key.0 == id
        and (key.2 == from or key.2 == to)
        and @squads.row((key.0, key.1)) is not none)
  }
}
