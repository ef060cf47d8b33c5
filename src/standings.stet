// Adds up a season's meets, and ranks its squads.
import time { Date }
import ./scoring { Team, TeamScore }

// The lowest rank that gets a squad into the championship.
pub type Qualifiers = Int where 2 <= it <= 100

// The complete teams of an ordinary meet that has been run.
pub data ScoredMeet { date: Date, scores: List<TeamScore> }

// What a squad earned at one meet.
pub data Earned { date: Date, points: Int }

// `meets` has every meet where the squad earned a point, and `total` counts just the best of them.
pub data Standing { rank: Int, squad: Team, total: Int, is_qualified: Bool, meets: List<Earned> }

const counted_meets = 5

// Lists those of the `squads` that have a point, by rank and then by name. The `meets` are in order
// of date, and may have other teams too, which are beaten like any but aren't ranked.
// `qualifiers` is none if the season has no championship.
pub fn rank(squads: [Team], meets: [ScoredMeet], qualifiers: Qualifiers?) -> List<Standing> {
  claim are_right(result, squads, meets, qualifiers)

  tallies = tally_all(squads, meets)
  var ranked = tallies.map(tally => standing_among(tallies, tally, qualifiers))
  spec unsorted = ranked
  ranked.sort_by(each => (each.rank, each.squad))
  prove every each in ranked {
    any tally in tallies {
      each.squad == tally.squad and each.meets == tally.meets and each.total == tally.total
    }
  }

  prove every each in ranked {
    each.rank == 1 + tallies.count(rival => is_ahead(rival.meets, each.meets))
  }

  prove every each in ranked {
    ranked.count(rival => is_ahead(rival.meets, each.meets))
      == tallies.count(rival => is_ahead(rival.meets, each.meets))
  } by {
    sorting_keeps_count_ahead(tallies, unsorted, ranked, each.meets)
  }

  ranked
}

pub fn has_qualified(ranked: [Standing], squad: Str) -> Bool {
  claim result == any each in ranked { each.squad == squad and each.is_qualified }

  ranked.any(each => each.squad == squad and each.is_qualified)
}

data Tally { squad: Team, meets: List<Earned>, total: Int, tiebreak: Int }

fn tally_all(squads: [Team], meets: [ScoredMeet]) -> List<Tally> {
  claim every tally in result {
    squads.has(tally.squad)
      and tally.meets.size > 0
      and are_earnings_of(tally.meets, tally.squad, meets)
      and tally.adds_up()
  }

  claim every squad in squads {
    if any meet in meets { meet.has_scored(squad) } {
      any tally in result { tally.squad == squad }
    }
  }

  claim if squads.all_distinct(squad => squad) { result.all_distinct(tally => tally.squad) }

  squads.map(squad => tally_of(squad, meets)).filter(tally => not tally.meets.is_empty())
}

fn tally_of(squad: Str, meets: [ScoredMeet]) -> Tally {
  claim result.squad == squad and are_earnings_of(result.meets, squad, meets)
  claim result.adds_up()

  earned = meets.filter_map(meet => meet.earned_by(squad))
  best_first = earned.map(each => each.points).sorted().reversed()
  Tally {
    squad,
    meets: earned,
    total: best_first.first_items(counted_meets).sum(),
    tiebreak: best_first.get(counted_meets) else 0,
  }
}

fn ScoredMeet.earned_by(self, squad: Str) -> Earned? {
  own = try @scores.first_where(each => each.card.team == squad)
  Earned { date: @date, points: 1 + @scores.count(rival => rival.rank > own.rank) }
}

fn Tally.beats(self, rival: Tally) -> Bool { (@total, @tiebreak) > (rival.total, rival.tiebreak) }

fn standing_among(tallies: [Tally], tally: Tally, qualifiers: Qualifiers?) -> Standing {
  claim if tally.adds_up() and every rival in tallies { rival.adds_up() } {
    result.rank == 1 + tallies.count(rival => is_ahead(rival.meets, tally.meets))
  }

  rank = 1 + tallies.count(rival => rival.beats(tally))
  is_qualified = qualifiers is some(last_rank) and rank <= last_rank
  Standing { rank, squad: tally.squad, total: tally.total, is_qualified, meets: tally.meets }
}

// ## The rules, as the claims state them

// Whether these are the standings of the `squads`, after the `meets`.
pub spec fn are_right(
  ranked: [Standing],
  squads: [Team],
  meets: [ScoredMeet],
  qualifiers: Qualifiers?,
) -> Bool {
  (every each in ranked {
    squads.has(each.squad)
      and each.meets.size > 0
      and are_earnings_of(each.meets, each.squad, meets)
      and each.total == best_five(each.meets)
      and each.rank == 1 + ranked.count(rival => is_ahead(rival.meets, each.meets))
      and each.is_qualified == (qualifiers is some(last_rank) and each.rank <= last_rank)
  })
    and (every squad in squads {
      if any meet in meets { meet.has_scored(squad) } {
        any each in ranked { each.squad == squad }
      }
    })
    and (every j in 0..ranked.size {
      every i in 0..j {
        (ranked[i].rank, ranked[i].squad) <= (ranked[j].rank, ranked[j].squad)
      }
    })
    and if squads.all_distinct(squad => squad) { ranked.all_distinct(each => each.squad) }
}

spec fn ScoredMeet.has_scored(self, squad: Str) -> Bool {
  any each in @scores { each.card.team == squad }
}

// Whether this has just the meets where the squad was scored, in order, each with its points.
spec fn are_earnings_of(earned: [Earned], squad: Str, meets: [ScoredMeet]) -> Bool {
  scored = meets.filter(meet => meet.has_scored(squad))
  earned.size == scored.size and every i, meet in scored {
    earned[i].date == meet.date and any own in meet.scores {
      own.card.team == squad
        and earned[i].points == 1 + meet.scores.count(rival => own.rank < rival.rank)
    }
  }
}

// The best meet is number 1, and one that a squad doesn't have counts as 0.
spec fn nth_best(earned: [Earned], n: Int) -> Int {
  earned.map(each => each.points).sorted().get(earned.size - n) else 0
}

spec fn best_five(earned: [Earned]) -> Int {
  nth_best(earned, 1)
    + nth_best(earned, 2)
    + nth_best(earned, 3)
    + nth_best(earned, 4)
    + nth_best(earned, 5)
}

spec fn Tally.adds_up(self) -> Bool {
  @total == best_five(@meets) and @tiebreak == nth_best(@meets, 6)
}

spec fn is_ahead(a: [Earned], b: [Earned]) -> Bool {
  best_five(a) > best_five(b) or (best_five(a) == best_five(b) and nth_best(a, 6) > nth_best(b, 6))
}

proof fn sorting_keeps_count_ahead(
  tallies: [Tally],
  unsorted: [Standing],
  ranked: [Standing],
  earned: [Earned],
) {
  require is_permutation(ranked, unsorted)
  require unsorted.map(each => each.meets) == tallies.map(each => each.meets)
  claim ranked.count(rival => is_ahead(rival.meets, earned))
    == tallies.count(rival => is_ahead(rival.meets, earned))
}

// No squad is left out of the championship while one with fewer points gets in.
pub proof fn more_points_never_cost_a_place(
  ranked: [Standing],
  squads: [Team],
  meets: [ScoredMeet],
  qualifiers: Qualifiers?,
  ours: Standing,
  theirs: Standing,
) {
  require are_right(ranked, squads, meets, qualifiers), ranked.has(ours), ranked.has(theirs)
  claim if theirs.is_qualified and ours.total > theirs.total { ours.is_qualified }

  prove if ours.total > theirs.total {
    ranked.count(rival => is_ahead(rival.meets, ours.meets))
      <= ranked.count(rival => is_ahead(rival.meets, theirs.meets))
  }
}
