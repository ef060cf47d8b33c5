// The stored data, and the rules that every change to it follows. The tables are private, so routes
// reach them only through this module's parts, which ask who the caller is.
part state_access
part state_accounts
part state_codes
part state_days
part state_meets
part state_moves
part state_seasons
part state_secrets
part state_squads
part state_standings
part state_sweep

import time { Date }
import unicode
import server/saved_state { Tx }
import server/store
import ./calendar { Calendar }
import ./names
import ./race { Course, Lineup }
import ./results { Results }
import ./roster { Number, Roster }
import ./runner { Verdict }
import ./standings { Qualifiers, Standing }
import ./training { Plan, Session }
import ./workout { Workout }

// A name as it's saved. A new one has to be a `names.NewName` too.
pub type Name = Text where not it.is_blank() and it.char_count() <= 60, "must be 1 to 60 characters"

// `coach` is the real coach's account id. Members join with the `code`.
pub data Season { name: Name, coach: Text, code: Text, calendar: Calendar }

data SeasonIndexes { coach: store.Index<Text>, code: store.Index<Text>, due: store.Due }

SeasonIndexes is store.Indexes<Text, Season> {
  fn add_keys(edit self, _id: Text, season: Season) {
    @coach.add(season.coach)
    @code.add_unique(season.code)
    @due.add(season.calendar.next?.plays_at)
  }
}

// A squad's key is its season's id and its member's account id.
type SquadKey = (Text, Text)

// `member_name` is the name that its member signs in with.
pub data Squad { name: Name, member_name: Text, runners: Roster, plan: Plan }

data SquadIndexes { member: store.Index<Text>, name: store.Index<(Text, Text)> }

SquadIndexes is store.Indexes<SquadKey, Squad> {
  fn add_keys(edit self, key: SquadKey, squad: Squad) {
    @member.add(key.1)

    // This has to stay looser than `names.as_seen`, by which new names are compared. Older data may
    // have both "Night Owls" and "NightOwls" in a season, and wouldn't open if they shared a key.
    @name.add_unique((key.0, unicode.name_key(squad.name)))
  }
}

// A squad's key, and a date.
type SquadDay = (Text, Text, Date)

// What a squad's runners did on one day, in the roster's order.
data Practice { sessions: List<Session> }

// A meet's key is its season's id and its date. Only the championship has `qualifiers`.
pub data Meet { name: Name, course: Course, qualifiers: Qualifiers? = none }

// `team` finds a season's results by how the name of any squad in them looks.
data ResultsIndexes { team: store.Index<(Text, Text)> }

ResultsIndexes is store.Indexes<(Text, Date), Results> {
  fn add_keys(edit self, key: (Text, Date), meet: Results) {
    claim every added: (Text, Text) {
      @team.has(added)
        == ((old @team).has(added)
          or (added.0 == key.0 and any starter in meet.finishers + meet.dropouts {
            names.as_seen(starter.team) == added.1
          }))
    }

    teams = meet.teams().keys()
    for done, team in teams {
      invariant every added: (Text, Text) {
        @team.has(added)
          == ((old @team).has(added)
            or (added.0 == key.0 and any each in teams[..done] { names.as_seen(each) == added.1 }))
      }

      @team.add((key.0, names.as_seen(team)))
    }
  }
}

// The verdict on each runner that a squad entered in one meet.
pub data Review { verdicts: List<(Number, Verdict)> }

// There are no `champions` until the standings are final, and only then are they saved.
pub data Standings { is_final: Bool, champions: List<Text>, squads: List<Standing> }

// A season that's gone for everyone, but still has rows that take up room. Its key is the season's.
data DeletedSeason { sweep_at: Moment }

data DeletedSeasonIndexes { due: store.Due }

DeletedSeasonIndexes is store.Indexes<Text, DeletedSeason> {
  fn add_keys(edit self, _id: Text, deleted: DeletedSeason) { @due.add(deleted.sweep_at) }
}

pub type State {
  seasons: store.Table<Text, Season, store.InMemory, SeasonIndexes> = store.Table(),
  squads: store.Table<SquadKey, Squad, store.InMemory, SquadIndexes> = store.Table(),
  practices: store.Table<SquadDay, Practice> = store.Table(),
  meets: store.Table<(Text, Date), Meet> = store.Table(),
  lineups: store.Table<SquadDay, Lineup> = store.Table(),
  results: store.Table<(Text, Date), Results, store.InMemory, ResultsIndexes> = store.Table(),
  reviews: store.Table<SquadDay, Review> = store.Table(),
  final_standings: store.Table<Text, Standings> = store.Table(),
  deleted_seasons: store.Table<Text, DeletedSeason, store.InMemory, DeletedSeasonIndexes> =
    store.Table(),
}

pub State is store.Tables

// A new table won't compile until it's listed here. Count it, and then see to each of these, which
// would compile without it:
// - `State.rules`, for how its rows may change.
// - `looks_like` in state_secrets.stet, for who may know of them.
// - `remove_a_few_rows_of`, `has_rows_of` and `has_only_changed_season` in state_sweep.stet, if
//   they belong to a season.
// - `erase_squad` in state_squads.stet, if they belong to a squad. It removes them in one change,
//   so they have to fit in `max_rows_removed`.
fn State.row_count(self) -> Int {
  State {
    seasons,
    squads,
    practices,
    meets,
    lineups,
    results: meet_results,
    reviews,
    final_standings,
    deleted_seasons,
  } = self

  seasons.size()
    + squads.size()
    + practices.size()
    + meets.size()
    + lineups.size()
    + meet_results.size()
    + reviews.size()
    + final_standings.size()
    + deleted_seasons.size()
}

pub const database = saved_state.Database<State>.new()

// Removing a row takes memory until the change is saved, and a full server has little to spare.
// This is enough for a squad that has played the longest season.
const max_rows_removed = 300

pub State is saved_state.Stored {
  keeps_members = true

  fn rules(before: State, after: State, edit tx: Tx) {
    State {
      seasons,
      squads,
      practices,
      meets,
      lineups,
      results: meet_results,
      reviews,
      final_standings,
      deleted_seasons,
    } = after

    by_its_coach = seasons.all_changes(before.seasons, (_, old_season, new_season) => {
      match (old_season, new_season) {
        (some(was), some(now)) => was.coach == now.coach
        (some(season), none) | (none, some(season)) => season.coach == tx.user_id
        (none, none) => true
      }
    })

    kept_by_its_coach = tx.keeps_rule(
      "only its coach creates or deletes a season, and it keeps its coach",
      by_its_coach,
    )
    proved require kept_by_its_coach

    sweep_begins = seasons.all_changes(before.seasons, (id, _, new_season) => {
      new_season is not none or deleted_seasons.has(id)
    })

    sweep_finishes = deleted_seasons.all_changes(before.deleted_seasons, (id, _, deleted) => {
      deleted is not none or not after.has_rows_of(id)
    })

    kept_is_swept = tx.keeps_rule(
      "a deleted season is swept until nothing of it is left",
      sweep_begins and sweep_finishes,
    )
    proved require kept_is_swept

    coach_sets_code = seasons.all_changes(before.seasons, (_, old_season, new_season) => {
      (some(was), some(now)) = (old_season, new_season) else return true
      was.code == now.code or was.coach == tx.user_id
    })

    kept_coach_sets_code = tx.keeps_rule("only its coach changes a season's code", coach_sets_code)
    proved require kept_coach_sets_code

    joins_and_leaves = squads.all_changes(before.squads, ((id, member), old_squad, new_squad) => {
      match (old_squad, new_squad) {
        (none, some(_)) => member == tx.user_id and seasons.has(id)
        (some(_), none) =>
          member == tx.user_id or before.is_coach(id, tx.user_id) or not seasons.has(id)
        else => true
      }
    })

    kept_joins_and_leaves = tx.keeps_rule(
      "only its member adds a squad, and only they or the coach remove it from a season",
      joins_and_leaves,
    )
    proved require kept_joins_and_leaves

    field_is_fixed = squads.all_changes(before.squads, ((id, _), old_squad, new_squad) => {
      (old_squad is none) == (new_squad is none)
        or not seasons.has(id)
        or not before.is_due(id, tx.now)
    })

    kept_field_is_fixed = tx.keeps_rule("no squad comes or goes while a day is due", field_is_fixed)
    proved require kept_field_is_fixed

    // Results tell teams apart only by name. Names that were saved before this rule may break it.
    own_name = squads.all_changes(before.squads, ((id, _), old_squad, new_squad) => {
      name = new_squad?.name else return true
      old_squad?.name == name or (names.is_legible(name) and after.squads_called(id, name) == 1)
    })

    tx.guard_rule("a squad's name can be read, and doesn't look like a rival's", own_name)

    fresh_name = squads.all_changes(before.squads, ((id, _), old_squad, new_squad) => {
      name = new_squad?.name else return true
      old_squad?.name == name or not before.has_raced_as(id, name)
    })

    kept_fresh_name =
      tx.keeps_rule("no squad takes a name that's in its season's results", fresh_name)
    proved require kept_fresh_name

    own_plan = squads.all_changes(before.squads, ((id, member), old_squad, new_squad) => {
      new_squad is none
        or old_squad?.plan == new_squad?.plan
        or (member == tx.user_id and before.is_open(id, tx.now))
    })

    kept_own_plan =
      tx.keeps_rule("only its member sets a squad's plan, and not once a day is due", own_plan)
    proved require kept_own_plan

    one_day_at_a_time = seasons.all_changes(before.seasons, (id, old_season, new_season) => {
      (some(was), some(now)) = (old_season, new_season) else return true
      if was.calendar == now.calendar { return true }
      today = was.calendar.next else return false
      tomorrow = if today.date < was.calendar.last_day { today.date.plus_days(1) } else { none }
      (today.plays_at <= tx.now or was.coach == tx.user_id)
        and now.calendar.next?.date == tomorrow
        and squads.all().under(id).keys().all(key => practices.has((id, key.1, today.date)))
    })

    kept_one_day_at_a_time = tx.keeps_rule(
      "a season plays one day at a time, for every squad, when it's due or the coach says",
      one_day_at_a_time,
    )
    proved require kept_one_day_at_a_time

    only_by_playing = squads.all_changes(before.squads, ((id, _), old_squad, new_squad) => {
      (some(was), some(now)) = (old_squad, new_squad) else return true
      was.runners == now.runners or before.next_day(id) != after.next_day(id)
    })

    kept_only_by_playing = tx.keeps_rule("runners change only as a day is played", only_by_playing)
    proved require kept_only_by_playing

    log_is_fixed = practices.all_changes(
      before.practices,
      ((id, member, _), old_practice, new_practice) => {
        old_practice is none or (new_practice is none and not squads.has((id, member)))
      },
    )

    kept_log_is_fixed =
      tx.keeps_rule("a practice is kept as it was, until its squad goes", log_is_fixed)
    proved require kept_log_is_fixed

    coach_schedules = meets.all_changes(before.meets, ((id, date), _, new_meet) => {
      if new_meet is none and not seasons.has(id) { return true }
      before.is_coach(id, tx.user_id)
        and (new_meet is none or date.weekday() is 6 | 7)
        and before.is_open_for(id, date, tx.now)
    })

    kept_coach_schedules = tx.keeps_rule(
      "only the coach schedules meets, and only on weekends that are to come",
      coach_schedules,
    )
    proved require kept_coach_schedules

    nothing_follows = meets.all_changes(before.meets, ((id, date), _, new_meet) => {
      meet = new_meet else return true
      after.keeps_championship_last(id, date, meet)
    })

    kept_nothing_follows =
      tx.keeps_rule("the championship is its season's last meet", nothing_follows)
    proved require kept_nothing_follows

    // A change that takes one meet off a season's schedule and puts one on is a move.
    moves_whole = meets.all_changes(before.meets, ((id, to), old_meet, new_meet) => {
      if old_meet is not none { return true }
      after.vacated_dates(before, id).all(from => {
        new_meet == before.meets.get((id, from)) and after.has_moved_lineups(before, id, from, to)
      })
    })

    kept_moves_whole = tx.keeps_rule("a meet and all of its lineups move together", moves_whole)
    proved require kept_moves_whole

    own_lineup = lineups.all_changes(before.lineups, ((id, member, date), _, new_lineup) => {
      if new_lineup is none {
        return not squads.has((id, member)) or not meets.has((id, date))
      }

      (member == tx.user_id or after.came_with_meet(before, (id, member, date)))
        and meets.has((id, date))
        and before.is_open_for(id, date, tx.now)
    })

    kept_own_lineup = tx.keeps_rule(
      "a lineup is set only by its member or by a move, and only before its meet",
      own_lineup,
    )
    proved require kept_own_lineup

    // A lineup that moves with its meet enters nobody who wasn't entered already.
    all_are_fit = lineups.all_changes(before.lineups, ((id, member, date), _, new_lineup) => {
      lineup = new_lineup else return true
      squad = squads.get((id, member)) else return false
      lineup.runners.all(number => not squad.runners[number - 1].needs_rest)
        or after.came_with_meet(before, (id, member, date))
    })

    kept_all_are_fit = tx.keeps_rule(
      "no lineup is saved with a runner who needs rest, except by a move",
      all_are_fit,
    )
    proved require kept_all_are_fit

    logs_show_rest = practices.all_changes(before.practices, ((id, member, _), _, new_practice) => {
      practice = new_practice else return true
      squad = before.squads.get((id, member)) else return false
      practice.shows_rest_for(squad.runners)
    })

    levels_fade = squads.all_changes(before.squads, (_, old_squad, new_squad) => {
      (some(was), some(now)) = (old_squad, new_squad) else return true
      was.runners == now.runners or have_rested(was.runners, now.runners)
    })

    kept_rest =
      tx.keeps_rule("a runner who needs rest doesn't train", logs_show_rest and levels_fade)
    proved require kept_rest

    results_stand = meet_results.all_changes(
      before.results,
      ((id, date), old_results, new_results) => {
        if old_results is not none { return new_results is none and not seasons.has(id) }
        meets.has((id, date)) and after.has_just_played(before, id, date)
      },
    )

    kept_results_stand = tx.keeps_rule(
      "a meet gets its results as its day is played, and they never change",
      results_stand,
    )
    proved require kept_results_stand

    no_meet_is_skipped = seasons.all_changes(before.seasons, (id, old_season, new_season) => {
      today = old_season?.calendar.next?.date else return true
      if new_season is none or new_season?.calendar.next?.date == today { return true }
      meet_results.has((id, today)) or not before.meets.has((id, today))
    })

    kept_no_meet_is_skipped =
      tx.keeps_rule("a day isn't played without its meet", no_meet_is_skipped)
    proved require kept_no_meet_is_skipped

    standings_stand = final_standings.all_changes(
      before.final_standings,
      (id, old_standings, new_standings) => {
        if old_standings is not none { return new_standings is none and not seasons.has(id) }
        today = before.next_day(id) else return false
        before.meets.get((id, today))?.qualifiers is not none and meet_results.has((id, today))
      },
    )

    title_is_final = meet_results.all_changes(before.results, ((id, date), _, new_results) => {
      new_results is none
        or before.meets.get((id, date))?.qualifiers is none
        or (final_standings.has(id) and not before.final_standings.has(id))
    })

    kept_standings_stand = tx.keeps_rule(
      "the standings become final as the championship is run, and then never change",
      standings_stand and title_is_final,
    )
    proved require kept_standings_stand

    reviews_stand = reviews.all_changes(
      before.reviews,
      ((id, member, _), old_review, new_review) => {
        old_review is none or (new_review is none and not squads.has((id, member)))
      },
    )

    kept_reviews_stand =
      tx.keeps_rule("a review is kept as it was, until its squad goes", reviews_stand)
    proved require kept_reviews_stand

    logged_in_play = practices.all_changes(before.practices, ((id, _, date), _, new_practice) => {
      new_practice is none or after.has_just_played(before, id, date)
    })

    reviewed_in_play = reviews.all_changes(before.reviews, ((id, _, date), _, new_review) => {
      new_review is none or after.has_just_played(before, id, date)
    })

    kept_only_in_play = tx.keeps_rule(
      "a practice or a review is saved only as its day is played",
      logged_in_play and reviewed_in_play,
    )
    proved require kept_only_in_play

    // A meet's results are fair, and list just the entered runners who didn't need rest, once each.
    // At the championship, that's only in the squads that the final standings have as qualified.
    // Unlike the rules above, this is only proved, and isn't checked again as the server runs.
    if not tx.skips_proof {
      proved require every key: (Text, Date) {
        if before.results.row(key) is none and meet_results.row(key) is some(saved) {
          saved.is_fair()
            and is_permutation(
              entries_of(saved.finishers + saved.dropouts),
              before.field(key.0, key.1, after.qualifying_for(key)),
            )
        }
      }

      // Each of those runners' own logs agrees with them.
      proved require every key: (Text, Date) {
        if before.results.row(key) is none and meet_results.row(key) is some(saved) {
          every starter in saved.finishers + saved.dropouts {
            any member: Text { after.logs_race_of(starter, (key.0, member, key.1)) }
          }
        }
      }

      // Final standings are those of the championship's morning, and its winners are the champions.
      proved require every key: (Text, Date) {
        if before.results.row(key) is none
            and meet_results.row(key) is some(saved)
            and meets.row(key)?.qualifiers is some(qualifiers) {
          final_standings.row(key.0) is some(final)
            and final.is_final
            and saved.are_winners(final.champions)
            and before.ranks_as(key.0, qualifiers, final.squads)
        }
      }
    }

    tx.guard_rule(
      "a change removes few enough rows to fit in a full server",
      before.row_count() - after.row_count() <= max_rows_removed,
    )
  }
}

fn State.is_coach(self, season_id: Str, user_id: Str) -> Bool {
  @seasons.get(season_id) is some(season) and season.coach == user_id
}

// How many of the season's squads have this name, or one that looks like it.
fn State.squads_called(self, season_id: Str, name: Str) -> Int {
  @squads.all().under(season_id).values().count(squad => names.look_alike(squad.name, name))
}

// Whether this name, or one that looks like it, is in the results of any of the season's meets.
fn State.has_raced_as(self, season_id: Str, name: Str) -> Bool {
  claim result == any key: (Text, Date) {
    key.0 == season_id
      and @results.row(key) is some(meet)
      and any starter in meet.finishers + meet.dropouts { names.look_alike(starter.team, name) }
  }

  not @results.all_with_key(it => it.team, (season_id, names.as_seen(name))).keys().is_empty()
}

fn State.next_day(self, season_id: Str) -> Date? { @seasons.get(season_id)?.calendar.next?.date }

fn State.has_just_played(self, before: State, season_id: Str, date: Date) -> Bool {
  before.next_day(season_id) == date and @next_day(season_id) != date
}

// Whether the season's next day is waiting for the server to play it.
fn State.is_due(self, season_id: Str, now: Moment) -> Bool {
  @seasons.get(season_id)?.calendar.next is some(day) and day.plays_at <= now
}

// Whether players and the coach may still change what will happen on the season's next day.
fn State.is_open(self, season_id: Str, now: Moment) -> Bool {
  @seasons.get(season_id)?.calendar.next is some(day) and now < day.plays_at
}

// The same, for a day that mustn't have been played.
fn State.is_open_for(self, season_id: Str, date: Date, now: Moment) -> Bool {
  @is_open(season_id, now) and @next_day(season_id) is some(next) and next <= date
}

// Whether this meet is neither after a championship, nor a championship that's before another meet.
fn State.keeps_championship_last(self, season_id: Str, date: Date, meet: Meet) -> Bool {
  claim result == every key: (Text, Date) {
    if key.0 == season_id and @meets.row(key) is some(other) {
      (key.1 >= date or other.qualifiers is none) and (key.1 <= date or meet.qualifiers is none)
    }
  }

  @meets.all().under(season_id).to_list().all(((key, other)) => {
    (key.1 >= date or other.qualifiers is none) and (key.1 <= date or meet.qualifiers is none)
  })
}

// Whether each runner who needed rest that morning is logged as resting.
fn Practice.shows_rest_for(self, morning: Roster) -> Bool {
  every i, runner in morning {
    not runner.needs_rest or @sessions.get(i)?.workout == Workout.rest
  }
}

// Whether each runner who needed rest that morning has had it.
fn have_rested(morning: Roster, evening: Roster) -> Bool {
  every i, runner in morning { not runner.needs_rest or evening[i].has_rested(runner) }
}
