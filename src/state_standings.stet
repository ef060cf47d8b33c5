// A season's standings.
part of state

import ./standings { ScoredMeet }

pub fn State.standings_of(self, viewer: Viewer) -> Standings {
  id = viewer.season_id
  if @final_standings.get(id) is some(saved) { return saved }
  Standings { is_final: false, champions: [], squads: @rank_squads(id, @qualifiers_of(id)) }
}

// This is none unless the season has a championship, which is then its last meet.
fn State.qualifiers_of(self, id: Str) -> Qualifiers? {
  @meets.all().under(id).values().last()?.qualifiers
}

// Ranks the squads that are in the season now, by the meets that have been run. The championship
// earns no points, so this isn't asked once that has its results.
fn State.rank_squads(self, id: Str, qualifiers: Qualifiers?) -> List<Standing> {
  standings.rank(@team_names(id), @scored_meets(id), qualifiers)
}

fn State.team_names(self, id: Str) -> List<Text> {
  @squads.all().under(id).to_list().map(((_, squad)) => squad.name)
}

fn State.scored_meets(self, id: Str) -> List<ScoredMeet> {
  meets = @results.all().under(id).to_list()
  meets.map(((key, meet)) => ScoredMeet { date: key.1, scores: meet.scores })
}
