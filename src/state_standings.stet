// A season's standings.
part of state

import ./standings { ScoredMeet, Standing }

pub fn State.standings_of(self, viewer: Viewer) -> List<Standing> {
  @rank_squads(viewer.season_id, @qualifiers_of(viewer.season_id))
}

// This is none unless the season has a championship, which is then its last meet.
fn State.qualifiers_of(self, id: Str) -> Qualifiers? {
  @meets.all().under(id).values().last()?.qualifiers
}

// Ranks the squads that are in the season now, by the meets that have been run.
fn State.rank_squads(self, id: Str, qualifiers: Qualifiers?) -> List<Standing> {
  standings.rank(@team_names(id), @scored_meets(id), qualifiers)
}

fn State.team_names(self, id: Str) -> List<Text> {
  @squads.all().under(id).to_list().map(((_, squad)) => squad.name)
}

fn State.scored_meets(self, id: Str) -> List<ScoredMeet> {
  meets = @results.all().under(id).to_list()
  meets.map(((key, meet)) => ScoredMeet { date: key.1, scores: meet.scores })
}
