// Puts a meet's runs in order, and scores them.
import random { Rng }
import ./race { Run }
import ./scoring { Team, TeamScore }

// The names are copied in, so that results still make sense once a squad has left.
pub data Starter { team: Team, name: Text, run: Run }

// `finishers` are in the order that they crossed the line.
pub data Results { finishers: List<Starter>, dropouts: List<Starter>, scores: List<TeamScore> }

pub fn Results.new(take starters: List<Starter>, edit rng: Rng) -> Results {
  // Each starter is among the finishers or the dropouts just once, and nobody else is.
  claim is_permutation(result.finishers + result.dropouts, old starters)
  claim result.is_fair()

  // This is the photo finish. Without it, the same squad would win every dead heat.
  rng.shuffle(edit starters)

  finishers =
    starters.filter(each => each.run.is_finished()).sorted_by(each => each.run.splits.sum())
  Results {
    dropouts: starters.filter(each => not each.run.is_finished()),
    scores: scoring.score(finishers.map(each => each.team)),
    finishers,
  }
}

// Each finisher's place in the team scoring, which is none if their team is incomplete.
pub fn Results.scoring_places(self) -> List<Int?> {
  claim result.size == @finishers.size

  // A runner's place counts just the complete teams, and is the next one on their team's card.
  claim if @is_fair() {
    every at in 0..@finishers.size { @is_scoring_place(at, result[at]) }
  }

  cards = Map.of(@scores, each => (each.card.team, each.card))
  var seen = Map<Team, Int>(), places = List<Int?>()
  for at, finisher in @finishers {
    invariant places.size == at
    invariant every team: Text {
      (seen.get(team) else 0) == @order()[..at].count(each => each == team)
    }

    invariant if @is_fair() {
      every i in 0..at { @is_scoring_place(i, places[i]) }
    }

    // The card's next place is this runner's.
    proof if @is_fair() { scoring.card_has_place(@scores, @order(), at) }
    edit ahead = seen.get_or_insert(finisher.team, 0)
    places.push(cards.get(finisher.team).map(card => card.places[ahead]))
    ahead += 1
  }

  places
}

// The teams that had a runner start, whether or not any finished.
pub fn Results.teams(self) -> Set<Team> { Set.of((@finishers + @dropouts).map(each => each.team)) }

// The teams that ranked 1, by name. There's more than one if they tied, and none if none was
// scored.
pub fn Results.winners(self) -> List<Team> {
  claim @are_winners(result)

  @scores.filter(each => each.rank == 1).map(each => each.card.team).sorted()
}

// The teams that started but had fewer than five finishers, by name.
pub fn Results.incomplete_teams(self) -> List<Team> {
  claim if @is_fair() {
    every team: Team {
      result.has(team)
        == ((@finishers + @dropouts).any(each => each.team == team)
          and @order().count(each => each == team) < 5)
    }
  }

  prove if @is_fair() {
    every team: Team {
      @scores.map(each => each.card.team).has(team) == (@order().count(each => each == team) >= 5)
    }
  }

  @teams().difference(Set.of(@scores.map(each => each.card.team))).keys().sorted()
}

// ## The rules, as the claims state them

// The finishers ran all 5 km and are in order of time, the dropouts didn't, and the scores are
// those of that order.
pub spec fn Results.is_fair(self) -> Bool {
  (every finisher in @finishers { finisher.run.splits.size == 5 })
    and (every dropout in @dropouts { dropout.run.splits.size != 5 })
    and (every j in 0..@finishers.size {
      every i in 0..j {
        @finishers[i].run.splits.sum() <= @finishers[j].run.splits.sum()
      }
    })
    and scoring.are_cards_of(@scores.map(each => each.card), @order())
    and scoring.are_ranked(@scores)
}

// Whether these are just the teams that ranked 1, by name.
pub spec fn Results.are_winners(self, teams: [Team]) -> Bool {
  teams.is_sorted() and every team: Team {
    teams.has(team) == any each in @scores { each.card.team == team and each.rank == 1 }
  }
}

spec fn Results.order(self) -> [Team] { @finishers.map(each => each.team) }

// Whether `place` is right for the finisher at this position.
pub spec fn Results.is_scoring_place(self, at: Int, place: Int?) -> Bool {
  require 0 <= at < @finishers.size

  team = @finishers[at].team
  if @order().count(each => each == team) < 5 { return place is none }
  place == scoring.scoring_place(@order(), at) and every score in @scores {
    if score.card.team == team {
      place == score.card.places.get(scoring.teammates_ahead(@order(), at))
    }
  }
}
