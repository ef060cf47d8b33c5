// Scheduling and canceling meets, and entering runners in them.
part of state

pub fn State.schedule(edit self, tx: Tx, coach: Coach, date: Date, take meet: Meet) {
  @season(coach.season_id).check_open(tx.now)
  @check_date_suits(coach.season_id, date, meet, moved_from: none)
  @meets.insert((coach.season_id, date), meet)
}

fn State.check_date_suits(self, season_id: Str, date: Date, meet: Meet, moved_from: Date?) {
  if not calendar.is_weekend(date) {
    fail error.bad_request("a meet is on a Saturday or a Sunday", code: "not_a_weekend")
  }

  if not @season(season_id).calendar.is_ahead(date) {
    fail error.bad_request("that isn't one of the season's remaining days", code: "not_in_season")
  }

  if @meets.has((season_id, date)) {
    fail error.conflict("there's already a meet that day", code: "date_taken")
  }

  if @would_follow_championship(season_id, date, meet, moved_from) {
    fail error.conflict("the championship is the season's last meet", code: "championship_is_last")
  }
}

// Whether putting this meet on `date` would leave any meet, old or new, after a championship.
fn State.would_follow_championship(
  self,
  season_id: Str,
  date: Date,
  meet: Meet,
  moved_from: Date?,
) -> Bool {
  claim result or every day: Date {
    if day != moved_from and @meets.row((season_id, day)) is some(other) {
      if day < date { other.qualifiers is none } else { meet.qualifiers is none }
    }
  }

  @meets.all().under(season_id).to_list().any(((key, other)) => {
    earlier = if key.1 < date { other } else { meet }
    key.1 != moved_from and earlier.qualifiers is not none
  })
}

pub fn State.cancel(edit self, tx: Tx, coach: Coach, date: Date) {
  @check_meet_is_open(coach.season_id, date, tx.now)
  @meets.remove((coach.season_id, date))
  for (id, member) in @squads.all().under(coach.season_id).keys() {
    invariant @has_only_dropped_lineups(old self, coach.season_id, date)

    @lineups.remove((id, member, date))
  }
}

// This replaces the squad's lineup, so an empty one withdraws it.
pub fn State.enter(edit self, tx: Tx, player: Player, date: Date, take lineup: Lineup) {
  @check_meet_is_open(player.season_id, date, tx.now)
  if lineup.resting(@squad(player).runners).first() is some(number) {
    fail error.conflict("runner {number} needs rest", code: "needs_rest")
  }

  @lineups.put((player.season_id, player.member, date), lineup)
}

fn State.check_meet_is_open(self, season_id: Str, date: Date, now: Moment) {
  if not @meets.has((season_id, date)) { fail error.not_found() }

  season = @season(season_id)
  if not season.calendar.is_ahead(date) {
    fail error.conflict("that meet has been run", code: "meet_over")
  }

  season.check_open(now)
}

// Whether the only change to lineups is that some of one meet's are gone.
spec fn State.has_only_dropped_lineups(self, before: State, season_id: Str, date: Date) -> Bool {
  every key: SquadDay {
    @lineups.row(key) == before.lineups.row(key)
      or (@lineups.row(key) is none and key.0 == season_id and key.2 == date)
  }
}
