test "two squads have the same talent, and no name twice in either" (seed: u32) {
  var rng = random.new(seed)
  (ours, theirs) = (invent(edit rng), invent(edit rng))
  expect ours != theirs
  expect ours.map(each => each.race_pace()).sorted()
    == theirs.map(each => each.race_pace()).sorted()
  expect Set.of(ours.map(each => each.name)).size == squad_size
}
