// Puts a meet's runs in order, and scores them.
import random { Rng }
import ./race { Run }
import ./scoring { Team, TeamScore }

// The names are copied in, so that results still make sense once a squad has left.
pub data Starter { team: Team, name: Text, run: Run }

// `finishers` are in the order that they crossed the line.
pub data Results { finishers: List<Starter>, dropouts: List<Starter>, scores: List<TeamScore> }

pub fn Results.new(take starters: List<Starter>, edit rng: Rng) -> Results {
  // This is the photo finish. Without it, the same squad would win every dead heat.
  rng.shuffle(edit starters)

  finishers =
    starters.filter(each => each.run.is_finished()).sorted_by(each => each.run.splits.sum())
  Results {
    dropouts: starters.filter(each => not each.run.is_finished()),
    scores: scoring.score(finishers.map(each => each.team)),
    finishers,
  }
}

// Each finisher's place in the team scoring, which is none if their team is incomplete.
pub fn Results.scoring_places(self) -> List<Int?> {
  cards = Map.of(@scores, each => (each.card.team, each.card))
  var seen = Map<Team, Int>(), places = List<Int?>()
  for finisher in @finishers {
    edit ahead = seen.get_or_insert(finisher.team, 0)
    places.push(cards.get(finisher.team).map(card => card.places[ahead]))
    ahead += 1
  }

  places
}

// The teams that started but had fewer than five finishers, by name.
pub fn Results.incomplete_teams(self) -> List<Team> {
  started = Set.of((@finishers + @dropouts).map(each => each.team))
  started.difference(Set.of(@scores.map(each => each.card.team))).keys().sorted()
}
