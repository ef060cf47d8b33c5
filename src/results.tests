fn starter(team: Str, split: Int, km: Size = 5) -> Starter {
  Starter { team, name: "Ada", run: Run { number: 1, splits: List.filled(km, split) } }
}

test "a dropout can leave a team incomplete, and its runners then take no scoring place" {
  var starters = [2_004, 2_003, 2_001, 2_000].map(split => starter("Owls", split))
  starters.push(starter("Owls", 1_900, km: 4))
  starters.append([2_002, 2_005, 2_006, 2_007, 2_008, 2_009].map(split => starter("Larks", split)))

  var rng = random.new(1)
  results = Results(starters, edit rng)
  expect results.finishers.map(each => each.run.splits[0] - 2_000) == [0, 1, 2, 3, 4, 5, 6, 7, 8, 9]
  expect results.scoring_places() == [none, none, 1, none, none, 2, 3, 4, 5, 6]
  expect results.dropouts.size == 1 and results.incomplete_teams() == ["Owls"]
  expect results.scores.map(each => each.card.total()) == [15]
}

test "a dead heat goes either way" {
  var rng = random.new(1)
  winners = List.filled_by(100, _ => {
    Results([starter("Owls", 2_000), starter("Larks", 2_000)], edit rng).finishers[0].team
  })

  expect 30 < winners.count(team => team == "Owls") < 70
}

test "teams that tie for first both win, and are listed by name" {
  // B has 1, 4, 5, 9 and 11, and A has 2, 3, 7, 8 and 10.
  var starters = List<Starter>(), rng = random.new(1)
  for at, team in "BAABBCAABABCCCC".char_list() { starters.push(starter("{team}", 2_000 + at)) }
  expect Results(starters, edit rng).winners() == ["A", "B"]
}

test "a meet that nobody entered has empty results" {
  var rng = random.new(1)
  expect Results([], edit rng) == Results { finishers: [], dropouts: [], scores: [] }
}

// Few times are possible, so dead heats and tied scores are common.
type Split = Int where 2_000 <= it <= 2_003
type Km = Int where 4 <= it <= 9
type Entrants = List<(Split, Km)> where it.size <= 7

// The claims say nothing of a call that panics, and a meet that can't be scored stops its season.
test "any field can be scored, and its scoring places run from 1 with no gap" (
  teams: [Entrants; 3],
  seed: u32,
) {
  var starters = List<Starter>(), rng = random.new(seed)
  for team, entrants in teams {
    for (split, km) in entrants { starters.push(starter("team {team}", split, min(km, 5))) }
  }

  results = Results(starters, edit rng)
  places = results.scoring_places().filter_map(place => place)
  expect places == List.filled_by(places.size, i => i + 1)
  expect places
    == results.scores.flat_map(each => each.card.places.map(place => Int(place))).sorted()
}
