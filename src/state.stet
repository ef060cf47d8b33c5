// The stored data, and the rules that every change to it follows. The tables are private, so routes
// reach them only through this module's parts, which ask who the caller is.
part state_access
part state_accounts
part state_codes
part state_days
part state_meets
part state_moves
part state_rules
part state_seasons
part state_secrets
part state_squads
part state_standings
part state_sweep

import time { Date }
import unicode
import server/saved_state { Tx }
import server/store
import ./calendar { Calendar }
import ./names
import ./race { Course, Lineup }
import ./results { Results }
import ./roster { Number, Roster }
import ./runner { Verdict }
import ./standings { Qualifiers, Standing }
import ./training { Plan, Session }
import ./workout { Workout }

// A name as it's saved. A new one has to be a `names.NewName` too.
pub type Name = Text where not it.is_blank() and it.char_count() <= 60, "must be 1 to 60 characters"

// `coach` is the real coach's account id. Members join with the `code`.
pub data Season { name: Name, coach: Text, code: Text, calendar: Calendar }

data SeasonIndexes { coach: store.Index<Text>, code: store.Index<Text>, due: store.Due }

SeasonIndexes is store.Indexes<Text, Season> {
  fn add_keys(edit self, _id: Text, season: Season) {
    @coach.add(season.coach)
    @code.add_unique(season.code)
    @due.add(season.calendar.next?.plays_at)
  }
}

// A squad's key is its season's id and its member's account id.
type SquadKey = (Text, Text)

// `member_name` is the name that its member signs in with.
pub data Squad { name: Name, member_name: Text, runners: Roster, plan: Plan }

data SquadIndexes { member: store.Index<Text>, name: store.Index<(Text, Text)> }

SquadIndexes is store.Indexes<SquadKey, Squad> {
  fn add_keys(edit self, key: SquadKey, squad: Squad) {
    @member.add(key.1)

    // This has to stay looser than `names.as_seen`, by which new names are compared. Older data may
    // have both "Night Owls" and "NightOwls" in a season, and wouldn't open if they shared a key.
    @name.add_unique((key.0, unicode.name_key(squad.name)))
  }
}

// A squad's key, and a date.
type SquadDay = (Text, Text, Date)

// What a squad's runners did on one day, in the roster's order.
data Practice { sessions: List<Session> }

// A meet's key is its season's id and its date. Only the championship has `qualifiers`.
pub data Meet { name: Name, course: Course, qualifiers: Qualifiers? = none }

// `team` finds a season's results by how the name of any squad in them looks.
data ResultsIndexes { team: store.Index<(Text, Text)> }

ResultsIndexes is store.Indexes<(Text, Date), Results> {
  fn add_keys(edit self, key: (Text, Date), meet: Results) {
    claim every added: (Text, Text) {
      @team.has(added)
        == ((old @team).has(added)
          or (added.0 == key.0 and any starter in meet.finishers + meet.dropouts {
            names.as_seen(starter.team) == added.1
          }))
    }

    teams = meet.teams().keys()
    for done, team in teams {
      invariant every added: (Text, Text) {
        @team.has(added)
          == ((old @team).has(added)
            or (added.0 == key.0 and any each in teams[..done] { names.as_seen(each) == added.1 }))
      }

      @team.add((key.0, names.as_seen(team)))
    }
  }
}

// The verdict on each runner that a squad entered in one meet.
pub data Review { verdicts: List<(Number, Verdict)> }

// There are no `champions` until the standings are final, and only then are they saved.
pub data Standings { is_final: Bool, champions: List<Text>, squads: List<Standing> }

// A season that's gone for everyone, but still has rows that take up room. Its key is the season's.
data DeletedSeason { sweep_at: Moment }

data DeletedSeasonIndexes { due: store.Due }

DeletedSeasonIndexes is store.Indexes<Text, DeletedSeason> {
  fn add_keys(edit self, _id: Text, deleted: DeletedSeason) { @due.add(deleted.sweep_at) }
}

pub type State {
  seasons: store.Table<Text, Season, store.InMemory, SeasonIndexes> = store.Table(),
  squads: store.Table<SquadKey, Squad, store.InMemory, SquadIndexes> = store.Table(),
  practices: store.Table<SquadDay, Practice> = store.Table(),
  meets: store.Table<(Text, Date), Meet> = store.Table(),
  lineups: store.Table<SquadDay, Lineup> = store.Table(),
  results: store.Table<(Text, Date), Results, store.InMemory, ResultsIndexes> = store.Table(),
  reviews: store.Table<SquadDay, Review> = store.Table(),
  final_standings: store.Table<Text, Standings> = store.Table(),
  deleted_seasons: store.Table<Text, DeletedSeason, store.InMemory, DeletedSeasonIndexes> =
    store.Table(),
}

pub State is store.Tables

// A new table won't compile until it's listed here. Count it, and then see to each of these, which
// would compile without it:
// - `State.rules`, for how its rows may change.
// - `looks_like` in state_secrets.stet, for who may know of them.
// - `remove_a_few_rows_of`, `has_rows_of` and `has_only_changed_season` in state_sweep.stet, if
//   they belong to a season.
// - `erase_squad` in state_squads.stet, if they belong to a squad. It removes them in one change,
//   so they have to fit in `max_rows_removed`.
fn State.row_count(self) -> Int {
  State {
    seasons,
    squads,
    practices,
    meets,
    lineups,
    results: meet_results,
    reviews,
    final_standings,
    deleted_seasons,
  } = self

  seasons.size()
    + squads.size()
    + practices.size()
    + meets.size()
    + lineups.size()
    + meet_results.size()
    + reviews.size()
    + final_standings.size()
    + deleted_seasons.size()
}

pub const database = saved_state.Database<State>.new()

// Removing a row takes memory until the change is saved, and a full server has little to spare.
// This is enough for a squad that has played the longest season.
const max_rows_removed = 300

pub State is saved_state.Stored {
  keeps_members = true

  fn rules(before: State, after: State, edit tx: Tx) {
    season_rules(before, after, edit tx)
    squad_rules(before, after, edit tx)
    meet_rules(before, after, edit tx)
    lineup_rules(before, after, edit tx)
    practice_and_review_rules(before, after, edit tx)
    result_rules(before, after, edit tx)
    final_standings_rules(before, after, edit tx)

    // The rest are about all of the tables. Keep a `proved require` among them, or the prover tries
    // the rules above on any two states, and not just on the changes that routes and jobs make.
    sweep_begins = after.seasons.all_changes(before.seasons, (id, _, new_season) => {
      new_season is not none or after.deleted_seasons.has(id)
    })

    sweep_finishes = after.deleted_seasons.all_changes(before.deleted_seasons, (id, _, deleted) => {
      deleted is not none or not after.has_rows_of(id)
    })

    kept_is_swept = tx.keeps_rule(
      "a deleted season is swept until nothing of it is left",
      sweep_begins and sweep_finishes,
    )
    proved require kept_is_swept

    // This comes last, since counting the rows hinders the proof of any rule that follows it.
    tx.guard_rule(
      "a change removes few enough rows to fit in a full server",
      before.row_count() - after.row_count() <= max_rows_removed,
    )
  }
}

// ## What both the rules and the changes ask

fn State.is_coach(self, season_id: Str, user_id: Str) -> Bool {
  @seasons.get(season_id) is some(season) and season.coach == user_id
}

// How many of the season's squads have this name, or one that looks like it.
fn State.squads_called(self, season_id: Str, name: Str) -> Int {
  @squads.all().under(season_id).values().count(squad => names.look_alike(squad.name, name))
}

// Whether this name, or one that looks like it, is in the results of any of the season's meets.
fn State.has_raced_as(self, season_id: Str, name: Str) -> Bool {
  claim result == any key: (Text, Date) {
    key.0 == season_id
      and @results.row(key) is some(meet)
      and any starter in meet.finishers + meet.dropouts { names.look_alike(starter.team, name) }
  }

  not @results.all_with_key(it => it.team, (season_id, names.as_seen(name))).keys().is_empty()
}

fn State.next_day(self, season_id: Str) -> Date? { @seasons.get(season_id)?.calendar.next?.date }
