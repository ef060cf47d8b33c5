// Scores a meet from its order of finish, which is given as each finisher's team.

pub type Team = Text

// `places` are those of the team's finishers, in order. `rank` is 1 for the winner.
pub data TeamScore { team: Team, places: List<Size>, total: Int, rank: Int }

// Whether a team has enough finishers to be scored.
pub fn is_complete(order: [Team], team: Str) -> Bool { order.count(each => each == team) >= 5 }

// The order of finish without the runners of incomplete teams. Places are counted in this.
fn scoring_order(order: [Team]) -> List<Team> { order.filter(team => is_complete(order, team)) }

// The places of one team's runners, counting from 1.
fn places_of(order: [Team], team: Str) -> List<Size> {
  var places = List<Size>()
  for at, each in order {
    if each == team { places.push(at + 1) }
  }

  places
}

fn total_of(places: [Size]) -> Int { places[..5].sum() }

// Whether the team that took `ours` finishes ahead of the one that took `theirs`.
fn beats(ours: [Size], theirs: [Size]) -> Bool {
  if total_of(ours) != total_of(theirs) { return total_of(ours) < total_of(theirs) }
  our_sixth = ours.get(5) else return false
  their_sixth = theirs.get(5) else return true
  our_sixth < their_sixth
}

// Returns the scores of the complete teams, best first. No team may have an eighth runner, who
// would wrongly push rivals down.
pub fn score(order: [Team]) -> List<TeamScore> {
  require order.all(team => order.count(each => each == team) <= 7)

  scored = scoring_order(order)
  teams = Set.of(scored).keys()
  all_places = teams.map(team => places_of(scored, team))
  teams
    .map(team => {
      places = places_of(scored, team)
      rank = 1 + all_places.count(rival => beats(rival, places))
      TeamScore { team, total: total_of(places), places, rank }
    })
    .sorted_by(each => each.rank)
}
