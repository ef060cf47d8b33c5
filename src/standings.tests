import ./calendar { date }
import ./scoring { Card }

// Makes a meet of each list of teams and their ranks, a week apart.
fn season_of(meets: [List<(Team, Int)>]) -> List<ScoredMeet> {
  List.filled_by(meets.size, week => ScoredMeet {
    date: date("2035-08-11").plus_days(7 * week) else panic("that's a date"),
    scores: meets[week].map(((team, rank)) => {
      TeamScore { card: Card { team, places: [1, 2, 3, 4, 5] }, rank }
    }),
  })
}

// Meets where the squad earns these points, by beating teams that have since gone.
fn earning(squad: Str, points: [Int]) -> List<List<(Team, Int)>> {
  points.map(teams => List.filled_by(teams, i => (if i == 0 { "{squad}" } else { "{i}" }, i + 1)))
}

fn shown(squads: [Team], meets: [List<(Team, Int)>]) -> Text {
  rank(squads, season_of(meets), none)
    .map(each => "{each.rank}. {each.squad} {each.total}")
    .join(", ")
}

test "a team earns a point, and one for each team that ranks below it" {
  meet: List<(Team, Int)> = [("D", 1), ("C", 2), ("B", 2), ("A", 4)]
  expect shown(["A", "C", "B", "D"], [meet]) == "1. D 4, 2. B 2, 2. C 2, 4. A 1"
}

test "a squad with no points isn't listed" {
  expect shown(["A", "B"], earning("B", [1])) == "1. B 1"
  expect shown(["A"], [[]]) == "" and shown(["A"], []) == "" and shown([], earning("B", [1])) == ""
}

test "those below a squad that has gone move up, and those above keep their points" {
  meet: List<(Team, Int)> = [("A", 1), ("B", 2), ("C", 3)]
  expect shown(["A", "C"], [meet]) == "1. A 3, 2. C 1"
}

test "a total is the best five meets, and the sixth best breaks a tie" {
  meets = earning("Wrens", [2, 4, 1, 4, 3, 3, 2])
    + earning("Owls", [4, 3, 3, 3, 3, 1])
    + earning("Larks", [4, 4, 4, 2, 2])
  expect shown(["Larks", "Owls", "Wrens"], meets) == "1. Wrens 16, 2. Owls 16, 3. Larks 16"

  wrens = rank(["Larks", "Owls", "Wrens"], season_of(meets), none)[0]
  expect wrens.meets.map(each => each.points) == [2, 4, 1, 4, 3, 3, 2]
  expect wrens.meets.map(each => each.date) == season_of(meets)[..7].map(meet => meet.date)
}

test "the sixth-best meet never outweighs the total, and the seventh breaks no tie" {
  meets =
    earning("A", [2, 2, 2, 2, 2, 2]) + earning("B", [2, 2, 2, 2, 2, 2, 2]) + earning("C", [11])
  expect shown(["B", "A", "C"], meets) == "1. C 11, 2. A 10, 2. B 10"
}

test "points go by exact name, and names are sorted by code point" {
  expect shown(["owls"], earning("Owls", [3])) == ""
  expect shown(["owls", "Wrens"], earning("owls", [1]) + earning("Wrens", [1]))
    == "1. Wrens 1, 1. owls 1"
}

fn qualified(squads: [Team], meets: [List<(Team, Int)>], qualifiers: Qualifiers?) -> Text {
  ranked = rank(squads, season_of(meets), qualifiers)
  squads.filter(squad => has_qualified(ranked, squad)).join(" ")
}

test "all who share the last qualifying rank go through, and nobody without a point" {
  squads: List<Team> = ["A", "B", "C", "D", "E"]
  meet: List<(Team, Int)> = [("A", 1), ("B", 2), ("C", 2), ("D", 4)]
  expect qualified(squads, [meet], 2) == "A B C" and qualified(squads, [meet], 3) == "A B C"
  expect qualified(squads, [meet], 4) == "A B C D" and qualified(squads, [meet], 100) == "A B C D"
  expect qualified(squads, [meet], none) == "" and qualified(squads, [], 100) == ""
}

// Works the standings out as the coach would. Returns each line's rank, name, total and points.
fn rank_by_hand(squads: [Team], meets: [List<(Team, Int)>]) -> List<(Int, Team, Int, List<Int>)> {
  var earned = Map<Team, List<Int>>()
  for meet in meets {
    for (team, place) in meet {
      if not squads.has(team) { continue }
      level_or_above = meet.count(other => other.1 <= place)
      earned.get_or_insert(team, []).push(meet.size - level_or_above + 1)
    }
  }

  var lines = List<((Int, Int), Team, List<Int>)>()
  for team, points in earned {
    var left = points + [0, 0, 0, 0, 0, 0], total = 0
    for _ in 0..5 { total += take_best(edit left) }
    lines.push(((-total, -take_best(edit left)), team, points))
  }

  lines.sort()
  lines.map(line => {
    first_level = lines.find_where(other => other.0 == line.0) else panic("it's in the list")
    (first_level + 1, line.1, -line.0.0, line.2)
  })
}

fn take_best(edit points: List<Int>) -> Int {
  points.remove(points.find_max_by(each => each) else panic("the list is padded"))
}

// Teams with the same score share a rank, and 0 is a team that wasn't scored. So ties are common.
type Score = Int where 0 <= it <= 3
type Meets = Int where 0 <= it <= 9

test "squads are ranked as they would be by hand" (
  scores: [[Score; 5]; 9],
  meets_run: Meets,
  has_gone: [Bool; 5],
) {
  teams: List<Team> = ["Wrens", "Jays", "owls", "Larks", "Rooks"]
  meets = scores[..meets_run].map(meet => {
    scored = [0, 1, 2, 3, 4].filter(i => meet[i] > 0)
    scored.map(i => (teams[i], 1 + scored.count(rival => meet[rival] < meet[i])))
  })

  squads = [0, 1, 2, 3, 4].filter(i => not has_gone[i]).map(i => teams[i])
  lines = rank(squads, season_of(meets), none)
    .map(each => (each.rank, each.squad, each.total, each.meets.map(meet => meet.points)))
  expect lines == rank_by_hand(squads, meets)
}
