// The stored data, and the rules that every change to it follows. The tables are private, so routes
// reach them only through this module's parts, which ask who the caller is.
part state_seasons

import server/saved_state { Tx }
import server/store
import ./calendar { Calendar }

pub type Name = Text where not it.is_blank() and it.char_count() <= 60, "must be 1 to 60 characters"

// `coach` is the real coach's account id. Members join with the `code`.
pub data Season { name: Name, coach: Text, code: Text, calendar: Calendar }

data SeasonIndexes { coach: store.Index<Text> }

SeasonIndexes is store.Indexes<Text, Season> {
  fn add_keys(edit self, _id: Text, season: Season) { @coach.add(season.coach) }
}

pub type State { seasons: store.Table<Text, Season, store.InMemory, SeasonIndexes> = store.Table() }

pub State is store.Tables

pub const database = saved_state.Database<State>.new()

pub State is saved_state.Stored {
  keeps_members = true

  fn rules(before: State, after: State, edit tx: Tx) {
    // A new table won't compile until it's listed here.
    State { seasons } = after

    by_its_coach = seasons.all_changes(before.seasons, (_, old_season, new_season) => {
      match (old_season, new_season) {
        (some(was), some(now)) => was.coach == now.coach
        (some(season), none) | (none, some(season)) => season.coach == tx.user_id
        (none, none) => true
      }
    })

    tx.guard_rule(
      "only its coach creates or deletes a season, and it keeps its coach",
      by_its_coach,
    )
  }
}
