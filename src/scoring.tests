import random

// Each letter is one finisher's team.
fn finish(letters: Str) -> List<Team> { letters.char_list().map(letter => "{letter}") }

fn standings(letters: Str) -> Text {
  score(finish(letters)).map(each => "{each.rank}. {each.card.team} {each.card.total()}").join(", ")
}

test "the lowest sum of five places wins" {
  expect standings("AAAAABBBBB") == "1. A 15, 2. B 40"
  expect standings("ABABABABAB") == "1. A 25, 2. B 30"
}

test "the fifth runner can lose a meet that the first three led" {
  expect standings("AAABBBBBCCCCCAA") == "1. B 30, 2. A 35, 3. C 55"
}

test "sixth and seventh runners push rivals down, and add nothing" {
  expect standings("AAAAAAABBBBB") == "1. A 15, 2. B 50"
  expect standings("AAAAABBBBBAA") == "1. A 15, 2. B 40"
}

test "a team of four is removed before places are scored" {
  expect standings("CCCCAAAAABBBBB") == "1. A 15, 2. B 40"
  expect standings("CCCCAAAA") == ""
  expect standings("") == ""
}

test "the sixth runner breaks a tie, whoever had the first or has a seventh" {
  // A has 1, 2, 5, 9 and 11, and B has 3, 4, 6, 7 and 8, with its sixth in 10.
  expect standings("AABBABBBABAAA") == "1. B 28, 2. A 28"
}

test "a team with a sixth runner wins a tie against one without" {
  expect standings("AABBABBBABA") == "1. B 28, 2. A 28"
}

test "tied teams with no sixth runner share a rank, and the next rank is skipped" {
  // A has 1, 4, 5, 9 and 11, and B has 2, 3, 7, 8 and 10.
  expect standings("ABBAACBBABACCCC") == "1. A 30, 1. B 30, 3. C 60"
}

// Scores a meet as a clerk at the chute would, with one card for each team. Returns each complete
// team's rank and total.
fn score_by_hand(order: [Team]) -> Map<Team, (Int, Int)> {
  var finishers = Map<Team, Int>(), cards = Map<Team, List<Int>>(), next_place = 1
  for team in order { finishers.increment(team) }
  for team in order {
    if finishers.get(team) is some(1..=4) { continue }
    cards.get_or_insert(team, []).push(next_place)
    next_place += 1
  }

  lines = cards
    .map(
      (team, card) => (
        (card[0] + card[1] + card[2] + card[3] + card[4], card.get(5) else 999),
        team,
      )
    )
    .sorted()
  Map.of(lines, line => {
    first_alike = lines.find_where(other => other.0 == line.0) else panic("it's in the list")
    (line.1, (first_alike + 1, line.0.0))
  })
}

type Finishers = Int where 0 <= it <= 7

test "a meet is scored as it would be by hand" (sizes: [Finishers; 4], seed: u32) {
  var order = List<Team>(), rng = random.new(seed)
  for team, size in sizes { order.grow_by(size, "team {team}") }

  // Ties are rare, so each field is tried in many orders.
  for _ in 0..50 {
    rng.shuffle(edit order)
    scores = score(order)
    expect Map.of(scores, each => (each.card.team, (each.rank, each.card.total())))
      == score_by_hand(order)
    expect scores.map(each => each.rank).is_sorted()
  }
}
