// A season's standings.
part of state

import ./standings { ScoredMeet }

pub fn State.standings_of(self, viewer: Viewer) -> Standings {
  claim if @final_standings.row(viewer.season_id) is some(saved) {
    result == saved
  } else {
    not result.is_final
      and result.champions.is_empty()
      and @ranks_as(viewer.season_id, @qualifiers_of(viewer.season_id), result.squads)
  }

  id = viewer.season_id
  if @final_standings.get(id) is some(saved) { return saved }
  Standings { is_final: false, champions: [], squads: @rank_squads(id, @qualifiers_of(id)) }
}

// This is none unless the season has a championship, which is then its last meet.
fn State.qualifiers_of(self, id: Str) -> Qualifiers? {
  claim if result is not none {
    any date: Date { @meets.row((id, date))?.qualifiers == result }
  }

  claim every last: Date {
    if @meets.row((id, last)) is some(latest)
        and every date: Date { date <= last or @meets.row((id, date)) is none } {
      result == latest.qualifiers
    }
  }

  meets = @meets.all().under(id).to_list()
  prove every date: Date {
    @meets.row((id, date)) is none or any row in meets { row.0 == (id, date) }
  }

  (_, meet) = try meets.last()
  meet.qualifiers
}

// Ranks the squads that are in the season now, by the meets that have been run. The championship
// earns no points, so this isn't asked once that has its results.
fn State.rank_squads(self, id: Str, qualifiers: Qualifiers?) -> List<Standing> {
  claim @ranks_as(id, qualifiers, result)

  standings.rank(@team_names(id), @scored_meets(id), qualifiers)
}

fn State.team_names(self, id: Str) -> List<Text> { @squads_in(id).map(squad => squad.name) }

fn State.scored_meets(self, id: Str) -> List<ScoredMeet> {
  // Each meet that has been run is there once, in order of date, with its own scores.
  claim every meet in result { @results.row((id, meet.date))?.scores == meet.scores }
  claim every date: Date {
    @results.row((id, date)) is none or any meet in result { meet.date == date }
  }

  claim every j in 0..result.size {
    every i in 0..j { result[i].date < result[j].date }
  }

  // This reads one meet at a time, since a server that's nearly full has no room for all of them.
  @results.all().under(id).keys().map(key => {
    meet = @results.get(key) else panic("the walk has just found it")
    ScoredMeet { date: key.1, scores: meet.scores }
  })
}

// Whether these are the standings of the season's squads and results, as they are now.
spec fn State.ranks_as(self, id: Str, qualifiers: Qualifiers?, ranked: [Standing]) -> Bool {
  standings.are_right(ranked, @team_names(id), @scored_meets(id), qualifiers)
}

// The squads that are ranked are just those that are in the season.
pub proof fn team_names_are_its_squads(state: State, id: Str, name: Str) {
  claim state.team_names(id).has(name)
    == any key: SquadKey { key.0 == id and state.squads.row(key)?.name == name }

  rows = state.squads.all().under(id).to_list()
  prove every row in rows { row.0.0 == id and state.squads.row(row.0) == row.1 }
}
