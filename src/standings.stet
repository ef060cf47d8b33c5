// Adds up a season's meets, and ranks its squads.
import time { Date }
import ./scoring { Team, TeamScore }

// The lowest rank that gets a squad into the championship.
pub type Qualifiers = Int where 2 <= it <= 100

// The complete teams of an ordinary meet that has been run.
pub data ScoredMeet { date: Date, scores: List<TeamScore> }

// What a squad earned at one meet.
pub data Earned { date: Date, points: Int }

// `meets` has every meet where the squad earned a point, and `total` counts just the best of them.
pub data Standing { rank: Int, squad: Team, total: Int, is_qualified: Bool, meets: List<Earned> }

const counted_meets = 5

// Lists those of the `squads` that have a point, by rank and then by name. The `meets` are in order
// of date, and may have other teams too, which are beaten like any but aren't ranked.
// `qualifiers` is none if the season has no championship.
pub fn rank(squads: [Team], meets: [ScoredMeet], qualifiers: Qualifiers?) -> List<Standing> {
  tallies = squads.map(squad => tally_of(squad, meets)).filter(tally => not tally.meets.is_empty())
  tallies
    .map(tally => standing_among(tallies, tally, qualifiers))
    .sorted_by(each => (each.rank, each.squad))
}

pub fn has_qualified(ranked: [Standing], squad: Str) -> Bool {
  ranked.any(each => each.squad == squad and each.is_qualified)
}

data Tally { squad: Team, meets: List<Earned>, total: Int, tiebreak: Int }

fn tally_of(squad: Str, meets: [ScoredMeet]) -> Tally {
  earned = meets.filter_map(meet => meet.earned_by(squad))
  best_first = earned.map(each => each.points).sorted().reversed()
  Tally {
    squad,
    meets: earned,
    total: best_first.first_items(counted_meets).sum(),
    tiebreak: best_first.get(counted_meets) else 0,
  }
}

fn ScoredMeet.earned_by(self, squad: Str) -> Earned? {
  own = try @scores.first_where(each => each.card.team == squad)
  Earned { date: @date, points: 1 + @scores.count(rival => rival.rank > own.rank) }
}

fn Tally.beats(self, rival: Tally) -> Bool { (@total, @tiebreak) > (rival.total, rival.tiebreak) }

fn standing_among(tallies: [Tally], tally: Tally, qualifiers: Qualifiers?) -> Standing {
  rank = 1 + tallies.count(rival => rival.beats(tally))
  is_qualified = qualifiers is some(last_rank) and rank <= last_rank
  Standing { rank, squad: tally.squad, total: tally.total, is_qualified, meets: tally.meets }
}
