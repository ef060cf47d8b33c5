// These tests break each rule in `State.rules` on purpose. The routes never do, so nothing else
// would notice if a rule were weakened or removed.
import random
import ./calendar { date }
import ./roster

fn new_season(coach: Str) -> Season {
  calendar = Calendar("UTC", date("2027-08-23"), 2, Moment.epoch())
  Season { name: "Fall", coach, code: "code of {coach}", calendar }
}

fn add_squad(edit state: State, season_id: Str, member: Str) {
  var rng = random.new(1)
  squad = Squad { name: "Team {member}", member_name: member, runners: roster.invent(edit rng) }
  state.squads.insert((season_id, member), squad)
}

// A season called "fall", which starts on Monday 2027-08-23. Ann has a squad in it.
fn example_state() -> State {
  var state = State {}
  state.seasons.insert("fall", new_season("coach"))
  add_squad(edit state, "fall", "ann")
  state
}

// Returns whether the rules let `user_id` make this edit to the example.
fn is_allowed(user_id: Str, make_edit: fn(edit State)) -> Bool {
  before = example_state()
  var after = copy before, tx = saved_state.fake_tx(user_id, Moment.epoch())
  make_edit(edit after)
  saved_state.run_rules(before, after, edit tx)
  tx.broken_rule is none
}

test "only its coach creates or deletes a season, and it keeps its coach" {
  expect is_allowed("coach", state => state.erase_season("fall"))
  expect not is_allowed("ann", state => state.erase_season("fall"))
  expect not is_allowed("ann", state => state.seasons.insert("spring", new_season("bo")))
  expect not is_allowed("ann", state => state.seasons.put("fall", new_season("ann")))
}

test "only its member adds a squad, and only they or the coach remove it" {
  expect is_allowed("bo", state => add_squad(edit state, "fall", "bo"))
  expect not is_allowed("coach", state => add_squad(edit state, "fall", "bo"))
  expect not is_allowed("bo", state => add_squad(edit state, "spring", "bo"))
  for user_id in ["ann", "coach", "bo", ""] {
    expect is_allowed(user_id, state => state.erase_squad("fall", "ann"))
      == (user_id is "ann" | "coach")
  }
}
