// The rules that every change follows, table by table. `State.rules` applies them, and has those
// about a deleted season's rows and a change's size. A rule with a name is checked as the server
// runs, and a `proved require` is proved of every route and job.
part of state

fn season_rules(before: State, after: State, edit tx: Tx) {
  by_its_coach = after.seasons.all_changes(before.seasons, (_, old_season, new_season) => {
    match (old_season, new_season) {
      (some(was), some(now)) => was.coach == now.coach
      (some(season), none) | (none, some(season)) => season.coach == tx.user_id
      (none, none) => true
    }
  })

  kept_by_its_coach = tx.keeps_rule(
    "only its coach creates or deletes a season, and it keeps its coach",
    by_its_coach,
  )
  proved require kept_by_its_coach

  coach_sets_code = after.seasons.all_changes(before.seasons, (_, old_season, new_season) => {
    (some(was), some(now)) = (old_season, new_season) else return true
    was.code == now.code or was.coach == tx.user_id
  })

  kept_coach_sets_code = tx.keeps_rule("only its coach changes a season's code", coach_sets_code)
  proved require kept_coach_sets_code

  one_day_at_a_time = after.seasons.all_changes(before.seasons, (id, old_season, new_season) => {
    (some(was), some(now)) = (old_season, new_season) else return true
    if was.calendar == now.calendar { return true }
    today = was.calendar.next else return false
    tomorrow = if today.date < was.calendar.last_day { today.date.plus_days(1) } else { none }
    (today.plays_at <= tx.now or was.coach == tx.user_id)
      and now.calendar.next?.date == tomorrow
      and after.squads.all()
        .under(id)
        .keys()
        .all(key => after.practices.has((id, key.1, today.date)))
  })

  kept_one_day_at_a_time = tx.keeps_rule(
    "a season plays one day at a time, for every squad, when it's due or the coach says",
    one_day_at_a_time,
  )
  proved require kept_one_day_at_a_time
}

// The rule that a runner who needs rest doesn't train is in `practice_and_review_rules`.
fn squad_rules(before: State, after: State, edit tx: Tx) {
  joins_and_leaves = after.squads.all_changes(
    before.squads,
    ((id, member), old_squad, new_squad) => {
      match (old_squad, new_squad) {
        (none, some(_)) => member == tx.user_id and after.seasons.has(id)
        (some(_), none) =>
          member == tx.user_id or before.is_coach(id, tx.user_id) or not after.seasons.has(id)
        else => true
      }
    },
  )

  kept_joins_and_leaves = tx.keeps_rule(
    "only its member adds a squad, and only they or the coach remove it from a season",
    joins_and_leaves,
  )
  proved require kept_joins_and_leaves

  field_is_fixed = after.squads.all_changes(before.squads, ((id, _), old_squad, new_squad) => {
    (old_squad is none) == (new_squad is none)
      or not after.seasons.has(id)
      or not before.is_due(id, tx.now)
  })

  kept_field_is_fixed = tx.keeps_rule("no squad comes or goes while a day is due", field_is_fixed)
  proved require kept_field_is_fixed

  // Results tell teams apart only by name. Names that were saved before this rule may break it.
  own_name = after.squads.all_changes(before.squads, ((id, _), old_squad, new_squad) => {
    name = new_squad?.name else return true
    old_squad?.name == name or (names.is_legible(name) and after.squads_called(id, name) == 1)
  })

  tx.guard_rule("a squad's name can be read, and doesn't look like a rival's", own_name)

  fresh_name = after.squads.all_changes(before.squads, ((id, _), old_squad, new_squad) => {
    name = new_squad?.name else return true
    old_squad?.name == name or not before.has_raced_as(id, name)
  })

  kept_fresh_name =
    tx.keeps_rule("no squad takes a name that's in its season's results", fresh_name)
  proved require kept_fresh_name

  own_plan = after.squads.all_changes(before.squads, ((id, member), old_squad, new_squad) => {
    new_squad is none
      or old_squad?.plan == new_squad?.plan
      or (member == tx.user_id and before.is_open(id, tx.now))
  })

  kept_own_plan =
    tx.keeps_rule("only its member sets a squad's plan, and not once a day is due", own_plan)
  proved require kept_own_plan

  only_by_playing = after.squads.all_changes(before.squads, ((id, _), old_squad, new_squad) => {
    (some(was), some(now)) = (old_squad, new_squad) else return true
    was.runners == now.runners or before.next_day(id) != after.next_day(id)
  })

  kept_only_by_playing = tx.keeps_rule("runners change only as a day is played", only_by_playing)
  proved require kept_only_by_playing
}

fn meet_rules(before: State, after: State, edit tx: Tx) {
  coach_schedules = after.meets.all_changes(before.meets, ((id, date), _, new_meet) => {
    if new_meet is none and not after.seasons.has(id) { return true }
    before.is_coach(id, tx.user_id)
      and (new_meet is none or date.weekday() is 6 | 7)
      and before.is_open_for(id, date, tx.now)
  })

  kept_coach_schedules = tx.keeps_rule(
    "only the coach schedules meets, and only on weekends that are to come",
    coach_schedules,
  )
  proved require kept_coach_schedules

  nothing_follows = after.meets.all_changes(before.meets, ((id, date), _, new_meet) => {
    meet = new_meet else return true
    after.keeps_championship_last(id, date, meet)
  })

  kept_nothing_follows =
    tx.keeps_rule("the championship is its season's last meet", nothing_follows)
  proved require kept_nothing_follows

  // A change that takes one meet off a season's schedule and puts one on is a move.
  moves_whole = after.meets.all_changes(before.meets, ((id, to), old_meet, new_meet) => {
    if old_meet is not none { return true }
    after.vacated_dates(before, id).all(from => {
      new_meet == before.meets.get((id, from)) and after.has_moved_lineups(before, id, from, to)
    })
  })

  kept_moves_whole = tx.keeps_rule("a meet and all of its lineups move together", moves_whole)
  proved require kept_moves_whole
}

// The rule that a move takes every lineup along is in `meet_rules`.
fn lineup_rules(before: State, after: State, edit tx: Tx) {
  own_lineup = after.lineups.all_changes(before.lineups, ((id, member, date), _, new_lineup) => {
    if new_lineup is none {
      return not after.squads.has((id, member)) or not after.meets.has((id, date))
    }

    (member == tx.user_id or after.came_with_meet(before, (id, member, date)))
      and after.meets.has((id, date))
      and before.is_open_for(id, date, tx.now)
  })

  kept_own_lineup = tx.keeps_rule(
    "a lineup is set only by its member or by a move, and only before its meet",
    own_lineup,
  )
  proved require kept_own_lineup

  // A lineup that moves with its meet enters nobody who wasn't entered already.
  all_are_fit = after.lineups.all_changes(before.lineups, ((id, member, date), _, new_lineup) => {
    lineup = new_lineup else return true
    squad = after.squads.get((id, member)) else return false
    lineup.runners.all(number => not squad.runners[number - 1].needs_rest)
      or after.came_with_meet(before, (id, member, date))
  })

  kept_all_are_fit =
    tx.keeps_rule("no lineup is saved with a runner who needs rest, except by a move", all_are_fit)
  proved require kept_all_are_fit
}

fn practice_and_review_rules(before: State, after: State, edit tx: Tx) {
  log_is_fixed = after.practices.all_changes(
    before.practices,
    ((id, member, _), old_practice, new_practice) => {
      old_practice is none or (new_practice is none and not after.squads.has((id, member)))
    },
  )

  kept_log_is_fixed =
    tx.keeps_rule("a practice is kept as it was, until its squad goes", log_is_fixed)
  proved require kept_log_is_fixed

  reviews_stand = after.reviews.all_changes(
    before.reviews,
    ((id, member, _), old_review, new_review) => {
      old_review is none or (new_review is none and not after.squads.has((id, member)))
    },
  )

  kept_reviews_stand =
    tx.keeps_rule("a review is kept as it was, until its squad goes", reviews_stand)
  proved require kept_reviews_stand

  logs_show_rest = after.practices.all_changes(
    before.practices,
    ((id, member, _), _, new_practice) => {
      practice = new_practice else return true
      squad = before.squads.get((id, member)) else return false
      practice.shows_rest_for(squad.runners)
    },
  )

  levels_fade = after.squads.all_changes(before.squads, (_, old_squad, new_squad) => {
    (some(was), some(now)) = (old_squad, new_squad) else return true
    was.runners == now.runners or have_rested(was.runners, now.runners)
  })

  kept_rest = tx.keeps_rule("a runner who needs rest doesn't train", logs_show_rest and levels_fade)
  proved require kept_rest

  logged_in_play = after.practices.all_changes(
    before.practices,
    ((id, _, date), _, new_practice) => {
      new_practice is none or after.has_just_played(before, id, date)
    },
  )

  reviewed_in_play = after.reviews.all_changes(before.reviews, ((id, _, date), _, new_review) => {
    new_review is none or after.has_just_played(before, id, date)
  })

  kept_only_in_play = tx.keeps_rule(
    "a practice or a review is saved only as its day is played",
    logged_in_play and reviewed_in_play,
  )
  proved require kept_only_in_play
}

fn result_rules(before: State, after: State, edit tx: Tx) {
  results_stand = after.results.all_changes(
    before.results,
    ((id, date), old_results, new_results) => {
      if old_results is not none { return new_results is none and not after.seasons.has(id) }
      after.meets.has((id, date)) and after.has_just_played(before, id, date)
    },
  )

  kept_results_stand = tx.keeps_rule(
    "a meet gets its results as its day is played, and they never change",
    results_stand,
  )
  proved require kept_results_stand

  no_meet_is_skipped = after.seasons.all_changes(before.seasons, (id, old_season, new_season) => {
    today = old_season?.calendar.next?.date else return true
    if new_season is none or new_season?.calendar.next?.date == today { return true }
    after.results.has((id, today)) or not before.meets.has((id, today))
  })

  kept_no_meet_is_skipped = tx.keeps_rule("a day isn't played without its meet", no_meet_is_skipped)
  proved require kept_no_meet_is_skipped

  // These two are only proved, and aren't checked again as the server runs.
  if not tx.skips_proof {
    // A meet's results are fair, and list just the entered runners who didn't need rest, once each.
    // At the championship, that's only in the squads that the final standings have as qualified.
    proved require every key: (Text, Date) {
      if before.results.row(key) is none and after.results.row(key) is some(saved) {
        saved.is_fair()
          and is_permutation(
            entries_of(saved.finishers + saved.dropouts),
            before.field(key.0, key.1, after.qualifying_for(key)),
          )
      }
    }

    // Each of those runners' own logs agrees with them.
    proved require every key: (Text, Date) {
      if before.results.row(key) is none and after.results.row(key) is some(saved) {
        every starter in saved.finishers + saved.dropouts {
          any member: Text { after.logs_race_of(starter, (key.0, member, key.1)) }
        }
      }
    }
  }
}

fn final_standings_rules(before: State, after: State, edit tx: Tx) {
  standings_stand = after.final_standings.all_changes(
    before.final_standings,
    (id, old_standings, new_standings) => {
      if old_standings is not none { return new_standings is none and not after.seasons.has(id) }
      today = before.next_day(id) else return false
      before.meets.get((id, today))?.qualifiers is not none and after.results.has((id, today))
    },
  )

  title_is_final = after.results.all_changes(before.results, ((id, date), _, new_results) => {
    new_results is none
      or before.meets.get((id, date))?.qualifiers is none
      or (after.final_standings.has(id) and not before.final_standings.has(id))
  })

  kept_standings_stand = tx.keeps_rule(
    "the standings become final as the championship is run, and then never change",
    standings_stand and title_is_final,
  )
  proved require kept_standings_stand

  // This one is only proved, and isn't checked again as the server runs.
  if not tx.skips_proof {
    // Final standings are those of the championship's morning, and its winners are the champions.
    proved require every key: (Text, Date) {
      if before.results.row(key) is none
          and after.results.row(key) is some(saved)
          and after.meets.row(key)?.qualifiers is some(qualifiers) {
        after.final_standings.row(key.0) is some(final)
          and final.is_final
          and saved.are_winners(final.champions)
          and before.ranks_as(key.0, qualifiers, final.squads)
      }
    }
  }
}

// ## What the rules ask
// Some of these look like a route's own checks. They're kept apart, so that one slip can't be in
// both.

fn State.has_just_played(self, before: State, season_id: Str, date: Date) -> Bool {
  before.next_day(season_id) == date and @next_day(season_id) != date
}

// Whether the season's next day is waiting for the server to play it.
fn State.is_due(self, season_id: Str, now: Moment) -> Bool {
  @seasons.get(season_id)?.calendar.next is some(day) and day.plays_at <= now
}

// Whether players and the coach may still change what will happen on the season's next day.
fn State.is_open(self, season_id: Str, now: Moment) -> Bool {
  @seasons.get(season_id)?.calendar.next is some(day) and now < day.plays_at
}

// The same, for a day that mustn't have been played.
fn State.is_open_for(self, season_id: Str, date: Date, now: Moment) -> Bool {
  @is_open(season_id, now) and @next_day(season_id) is some(next) and next <= date
}

// Whether this meet is neither after a championship, nor a championship that's before another meet.
fn State.keeps_championship_last(self, season_id: Str, date: Date, meet: Meet) -> Bool {
  claim result == every key: (Text, Date) {
    if key.0 == season_id and @meets.row(key) is some(other) {
      (key.1 >= date or other.qualifiers is none) and (key.1 <= date or meet.qualifiers is none)
    }
  }

  @meets.all().under(season_id).to_list().all(((key, other)) => {
    (key.1 >= date or other.qualifiers is none) and (key.1 <= date or meet.qualifiers is none)
  })
}

// Whether each runner who needed rest that morning is logged as resting.
fn Practice.shows_rest_for(self, morning: Roster) -> Bool {
  every i, runner in morning {
    not runner.needs_rest or @sessions.get(i)?.workout == Workout.rest
  }
}

// Whether each runner who needed rest that morning has had it.
fn have_rested(morning: Roster, evening: Roster) -> Bool {
  every i, runner in morning { not runner.needs_rest or evening[i].has_rested(runner) }
}
