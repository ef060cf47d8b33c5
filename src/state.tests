// These tests break each rule in `State.rules` on purpose. The routes never do, so nothing else
// would notice if a rule were weakened or removed.
import random
import ./calendar { date }
import ./roster
import ./runner { after }
import ./training

fn new_season(coach: Str) -> Season {
  calendar = Calendar("UTC", date("2027-08-23"), 2, Moment.epoch())
  Season { name: "Fall", coach, code: "code of {coach}", calendar }
}

fn add_squad(edit state: State, season_id: Str, member: Str) {
  var rng = random.new(1)
  squad = Squad {
    name: "Team {member}",
    member_name: member,
    runners: roster.invent(edit rng),
    plan: training.starting_plan(),
  }

  state.squads.insert((season_id, member), squad)
}

fn add_meet(edit state: State, day: Str) {
  state.meets.put(("fall", date(day)), Meet { name: "Opener", course: :flat })
}

fn put_lineup(edit state: State, take runners: race.Entries) {
  state.lineups.put(("fall", "ann", date("2027-08-28")), Lineup { runners })
}

fn no_results() -> Results { Results { finishers: [], dropouts: [], scores: [] } }

// A season called "fall", which starts on Monday 2027-08-23. It has a meet that Saturday, and Ann
// has a squad in it, whose tenth runner needs rest.
fn example_state() -> State {
  var state = State {}
  state.seasons.insert("fall", new_season("coach"))
  add_squad(edit state, "fall", "ann")
  sessions = [Session { workout: :rest, tenths: none }]
  state.practices.insert(("fall", "ann", date("2027-08-22")), Practice { sessions })
  _ = state.squads.update(("fall", "ann"), squad => { squad.runners[9] = after("iiii") })
  add_meet(edit state, "2027-08-28")
  put_lineup(edit state, [1])
  state.results.put(("fall", date("2027-08-22")), no_results())
  state.reviews.put(("fall", "ann", date("2027-08-22")), Review { verdicts: [(1, :ready)] })
  state
}

// When the example's first day is due.
fn first_evening() -> Moment { date("2027-08-23").start_of_day() + 18h }

fn is_allowed(user_id: Str, make_edit: fn(edit State)) -> Bool {
  is_allowed_at(first_evening() - 1ms, user_id, make_edit)
}

// Returns whether the rules let `user_id` make this edit to the example.
fn is_allowed_at(now: Moment, user_id: Str, make_edit: fn(edit State)) -> Bool {
  rule_broken_by(example_state(), now, user_id, make_edit) is none
}

fn rule_broken_by(before: State, now: Moment, user_id: Str, make_edit: fn(edit State)) -> Text? {
  var after = copy before, tx = saved_state.fake_tx(user_id, now)
  make_edit(edit after)
  saved_state.run_rules(before, after, edit tx)
  tx.broken_rule.map(rule => "{rule}")
}

// Plays the example's Saturday meet, and returns the rule that's broken if it's then tampered with.
fn rule_broken_on_meet_day(tamper: fn(edit State)) -> Text? {
  var morning = example_state()
  for _ in 0..5 { morning.play_day("fall") }
  _ = morning.squads.update(("fall", "ann"), squad => { squad.runners[9] = after("iiii") })
  rule_broken_by(morning, first_evening(), "coach", state => {
    state.play_day("fall")
    tamper(edit state)
  })
}

fn delete_fall(edit state: State) {
  var tx = saved_state.fake_tx("coach", first_evening())
  state.erase_season(edit tx, "fall")
}

// Does the job's work, and checks each of its steps against the rules.
fn sweep_all(edit state: State) {
  var tx = saved_state.fake_tx("", first_evening())
  while state.deleted_seasons.all().keys().first() is some(id) {
    expect rule_broken_by(state, tx.now, "", it => it.sweep(edit tx, id)) is none
    state.sweep(edit tx, id)
  }
}

test "only its coach creates or deletes a season, and it keeps its coach" {
  expect is_allowed("coach", delete_fall)
  expect not is_allowed("ann", delete_fall)
  expect not is_allowed("ann", state => state.seasons.insert("spring", new_season("bo")))
  expect not is_allowed("ann", state => state.seasons.put("fall", new_season("ann")))
}

test "only its coach changes a season's code, and may do so while a day is due" {
  for user_id in ["coach", "ann", "bo", ""] {
    expect is_allowed_at(first_evening(), user_id, state => {
      _ = state.seasons.update("fall", season => { season.code = "another" })
    }) == (user_id == "coach")
  }
}

test "only its member adds a squad, and only they or the coach remove it" {
  expect is_allowed("bo", state => add_squad(edit state, "fall", "bo"))
  expect not is_allowed("coach", state => add_squad(edit state, "fall", "bo"))
  expect not is_allowed("bo", state => add_squad(edit state, "spring", "bo"))
  for user_id in ["ann", "coach", "bo", ""] {
    expect is_allowed(user_id, state => state.erase_squad("fall", "ann"))
      == (user_id is "ann" | "coach")
  }
}

test "no squad comes or goes while a day is due, unless the whole season goes" {
  rule = "no squad comes or goes while a day is due"
  (state, now) = (example_state(), first_evening())
  expect rule == rule_broken_by(state, now, "bo", it => add_squad(edit it, "fall", "bo"))
  for user_id in ["ann", "coach"] {
    expect rule == rule_broken_by(state, now, user_id, it => it.erase_squad("fall", "ann"))
  }

  expect is_allowed_at(now, "coach", delete_fall)
}

fn add_squad_called(edit state: State, name: Name) {
  add_squad(edit state, "fall", "bo")
  _ = state.squads.update(("fall", "bo"), squad => { squad.name = name })
}

test "a squad's name can be read, and doesn't look like a rival's" {
  expect is_allowed("bo", state => add_squad_called(edit state, "Team anne"))
  expect not is_allowed("bo", state => add_squad_called(edit state, "Team  ann"))
  expect not is_allowed("bo", state => add_squad_called(edit state, "\u{ad}"))
}

test "squads that were saved with names that look alike can still be played" {
  var state = example_state()
  add_squad_called(edit state, "Team  ann")
  expect rule_broken_by(state, first_evening(), "", play_first_day) is none
}

// The example, once this team's only runner has run so far in last Sunday's meet.
fn state_after_race_of(team: Str, km: Size) -> State {
  var state = example_state(), rng = random.new(1)
  starter = Starter { team, name: "Ada", run: Run { number: 1, splits: List.filled(km, 2_400) } }
  state.results.put(("fall", date("2027-08-22")), Results([starter], edit rng))
  state
}

test "no squad takes a name that's in its season's results, even if just for a dropout" {
  (state, now) = (state_after_race_of("Night Owls", each(1, 5)), first_evening() - 1ms)
  rule = "no squad takes a name that's in its season's results"
  expect rule == rule_broken_by(state, now, "bo", it => add_squad_called(edit it, "night  OWLS"))
  expect rule_broken_by(state, now, "bo", it => add_squad_called(edit it, "Night Owls II")) is none
}

test "a name that only a dropout raced under is refused" {
  var state = state_after_race_of("Night Owls", 1)
  tx = saved_state.fake_tx("bo", first_evening() - 1ms)
  expect state.join(tx, "code of coach", "Night Owls") fails error.Error { status: 409, .. }
}

test "a squad that was saved with a name from earlier results keeps it, and plays on" {
  state = state_after_race_of("Team ann", 5)
  expect rule_broken_by(state, first_evening(), "", play_first_day) is none
  expect rule_broken_by(state, first_evening() - 1ms, "ann", change_plan) is none
}

test "squads that were saved under names that are now refused play on, each for its own points" {
  var state = State {}
  state.seasons.insert("fall", new_season("coach"))
  (saturday, sunday, now) = (date("2027-08-28"), date("2027-08-29"), first_evening())
  squads = [("ann", "Night Owls"), ("bo", "NightOwls"), ("cy", "\u{1d159}"), ("di", "Red Wrens")]
  for day in [saturday, sunday] { add_meet(edit state, "{day}") }
  for (member, name) in squads {
    add_squad(edit state, "fall", member)
    _ = state.squads.update(("fall", member), squad => { squad.name = name })
    state.lineups.put(("fall", member, saturday), Lineup { runners: [1, 2, 3, 4, 5, 6, 7] })
  }

  for _ in 0..6 { state.play_day("fall") }
  state.erase_squad("fall", "di")
  points = state.rank_squads("fall", none).map(standing => standing.total)
  expect Set.of(points).size == 3 and points.all(total => 1 <= total <= 4)

  for (member, _) in squads[..3] {
    tx = saved_state.fake_tx(member, now)
    player = state.writer(tx, "fall").as_player()
    expect not state.squads.has_conflict(player.key(), state.squad(player))
    plan = Plan { groups: [training.Group { ..training.starting_plan().groups[0], name: "New" }] }
    lineup = Lineup { runners: [4, 5, 6, 7, 8, 9, 10] }
    expect rule_broken_by(state, now, member, it => it.set_plan(tx, player, plan)) is none
    expect rule_broken_by(state, now, member, it => it.enter(tx, player, sunday, lineup)) is none
    state.enter(tx, player, sunday, lineup)
  }

  expect rule_broken_by(state, now, "coach", it => it.play_day("fall")) is none
  state.play_day("fall")
  expect state.rank_squads("fall", none).map(standing => standing.meets.size) == [2, 2, 2]

  for name in ["nightowls", "RedWrens"] {
    _ = state.join(saved_state.fake_tx("ed", now), "code of coach", name) catch refusal {
      expect refusal.client_code() == "name_taken"
      continue
    }

    panic("a newcomer took that name")
  }
}

fn change_plan(edit state: State) {
  _ = state.squads.update(("fall", "ann"), squad => {
    squad.plan.groups = squad.plan.groups.map(group => training.Group { ..group, name: "New" })
  })
}

test "only its member sets a squad's plan, and not once a day is due" {
  expect is_allowed("ann", change_plan)
  expect not is_allowed("coach", change_plan) and not is_allowed("", change_plan)
  expect not is_allowed_at(first_evening(), "ann", change_plan)
}

test "a plan that comes once a day is due is refused, even if the day hasn't been played" {
  var state = example_state()
  tx = saved_state.fake_tx("ann", first_evening())
  player = state.writer(tx, "fall").as_player()
  expect state.set_plan(tx, player, training.starting_plan()) fails error.Error { status: 409, .. }
}

test "a lineup, a change to the schedule or a new squad is refused once a day is due" {
  var state = example_state()
  (ann, coach, bo) = (
    saved_state.fake_tx("ann", first_evening()),
    saved_state.fake_tx("coach", first_evening()),
    saved_state.fake_tx("bo", first_evening()),
  )
  (player, in_charge) =
    (state.writer(ann, "fall").as_player(), state.writer(coach, "fall").as_coach())
  (saturday, sunday) = (date("2027-08-28"), date("2027-08-29"))
  meet = Meet { name: "Late", course: :flat }
  expect is_in_play(() => state.enter(ann, player, saturday, Lineup { runners: [2] }))
  expect is_in_play(() => state.schedule(coach, in_charge, sunday, meet))
  expect is_in_play(() => { _ = state.move_meet(coach, in_charge, saturday, sunday) })
  expect is_in_play(() => state.cancel(coach, in_charge, saturday))
  expect is_in_play(() => { _ = state.join(bo, "code of coach", "Larks") })
}

fn is_in_play(change: fn() fails error.Error) -> Bool {
  change() catch refusal {
    return refusal.status == 409 and refusal.client_code() == "day_in_play"
  }

  false
}

test "the evening's job plays a day only once it's due" {
  var state = example_state()
  state.play_if_due("fall", first_evening() - 1ms)
  expect state.next_day("fall") == date("2027-08-23")
  state.play_if_due("fall", first_evening())
  expect state.next_day("fall") == date("2027-08-24")
}

fn play_first_day(edit state: State) { state.play_day("fall") }

test "a day is played when it's due, or when the coach says" {
  expect is_allowed_at(first_evening(), "", play_first_day) and is_allowed("coach", play_first_day)
  expect not is_allowed("", play_first_day) and not is_allowed("ann", play_first_day)
}

test "a season plays one day at a time, for every squad" {
  expect not is_allowed("coach", state => for _ in 0..2 { state.play_day("fall") })
  expect not is_allowed("coach", state => {
    _ = state.seasons.update("fall", season => { _ = season.calendar.advance() })
  })
}

test "a season that's over isn't played again" {
  var ended = example_state()
  for _ in 0..14 { ended.play_day("fall") }
  broken = rule_broken_by(
    ended,
    first_evening(),
    "coach",
    state => state.seasons.put("fall", new_season("coach")),
  )
  expect broken is some(rule) and rule.starts_with("a season plays one day at a time")
}

test "runners change only as a day is played" {
  expect not is_allowed("ann", state => {
    _ = state.squads.update(("fall", "ann"), squad => squad.runners.swap(0, 1))
  })
}

test "a practice is kept as it was, until its squad goes" {
  key = ("fall", "ann", date("2027-08-22"))
  expect not is_allowed("ann", state => state.practices.remove(key))
  expect rule_broken_by(
    example_state(),
    first_evening(),
    "ann",
    state => state.practices.put(key, Practice { sessions: [] }),
  ) == "a practice is kept as it was, until its squad goes"
}

test "a practice or a review is saved only as its day is played" {
  rule = "a practice or a review is saved only as its day is played"
  practice = Practice { sessions: List.filled(10, Session { workout: :rest, tenths: none }) }
  review = Review { verdicts: [] }
  today = ("fall", "ann", date("2027-08-23"))
  expect not is_allowed("ann", state => state.practices.put(today, practice))
  expect not is_allowed("ann", state => state.reviews.put(today, review))

  sunday = ("fall", "ann", date("2027-08-29"))
  expect rule_broken_on_meet_day(state => state.practices.put(sunday, practice)) == rule
  expect rule_broken_on_meet_day(state => state.reviews.put(sunday, review)) == rule
}

test "only the coach schedules meets, and only on weekends that are to come" {
  expect is_allowed("coach", state => add_meet(edit state, "2027-08-29"))
  expect not is_allowed("ann", state => add_meet(edit state, "2027-08-29"))
  expect not is_allowed("coach", state => add_meet(edit state, "2027-08-27"))
  expect not is_allowed("coach", state => add_meet(edit state, "2027-08-22"))
  expect not is_allowed_at(first_evening(), "coach", state => add_meet(edit state, "2027-08-29"))
  expect not is_allowed("ann", state => state.meets.remove(("fall", date("2027-08-28"))))
}

fn add_championship(edit state: State, day: Str) {
  state.meets.put(("fall", date(day)), Meet { name: "State", course: :flat, qualifiers: 2 })
}

test "the championship is its season's last meet" {
  var state = example_state()
  add_championship(edit state, "2027-09-04")
  (rule, now) = ("the championship is its season's last meet", first_evening() - 1ms)
  expect is_allowed("coach", it => add_championship(edit it, "2027-09-04"))
  expect rule_broken_by(state, now, "coach", it => add_meet(edit it, "2027-08-29")) is none
  expect rule == rule_broken_by(state, now, "coach", it => add_meet(edit it, "2027-09-05"))
  for day in ["2027-08-28", "2027-08-29", "2027-09-05"] {
    expect rule == rule_broken_by(state, now, "coach", it => add_championship(edit it, day))
  }
}

test "a lineup is set only by its member or by a move, and only before its meet" {
  expect is_allowed("ann", state => put_lineup(edit state, [2]))
  expect not is_allowed("coach", state => put_lineup(edit state, [2]))
  expect not is_allowed_at(first_evening(), "ann", state => put_lineup(edit state, [2]))
  expect not is_allowed("bo", state => state.lineups.remove(("fall", "ann", date("2027-08-28"))))
}

test "no lineup is saved with a runner who needs rest, except by a move" {
  expect not is_allowed("ann", state => put_lineup(edit state, [1, 10]))
}

// The example, in which Ann's tenth runner was entered before they came to need rest. Bo has a
// lineup too, and Cy has none. There's another meet a week later.
fn state_before_move() -> State {
  var state = example_state()
  for member in ["bo", "cy"] { add_squad(edit state, "fall", member) }
  put_lineup(edit state, [10, 1])
  state.lineups.put(("fall", "bo", date("2027-08-28")), Lineup { runners: [2, 3] })
  add_meet(edit state, "2027-09-04")
  state
}

fn copy_lineups(edit state: State, to: Str) {
  for member in ["ann", "bo"] {
    lineup = state.lineups.get(("fall", member, date("2027-08-28"))) else panic("they have one")
    state.lineups.put(("fall", member, date(to)), lineup)
  }
}

// Moves Saturday's meet and its lineups, with none of the route's checks.
fn move_by_hand(edit state: State, to: Str) {
  add_meet(edit state, to)
  copy_lineups(edit state, to)
  state.meets.remove(("fall", date("2027-08-28")))
  for member in ["ann", "bo"] { state.lineups.remove(("fall", member, date("2027-08-28"))) }
}

// Moves that meet to Sunday, and returns the rule that's broken if it's then tampered with.
fn rule_broken_by_move(tamper: fn(edit State)) -> Text? {
  rule_broken_by(state_before_move(), first_evening() - 1ms, "coach", state => {
    move_by_hand(edit state, "2027-08-29")
    tamper(edit state)
  })
}

test "a meet and all of its lineups move together, just as they were" {
  (rule, sunday) = ("a meet and all of its lineups move together", date("2027-08-29"))
  expect rule_broken_by_move(_ => {}) is none
  expect rule == rule_broken_by_move(state => state.lineups.remove(("fall", "bo", sunday)))
  expect rule == rule_broken_by_move(state => put_lineup(edit state, [10, 1]))
  for member in ["bo", "cy"] {
    expect rule == rule_broken_by_move(state => {
      state.lineups.put(("fall", member, sunday), Lineup { runners: [3, 2] })
    })
  }

  expect rule == rule_broken_by_move(state => {
    state.meets.put(("fall", sunday), Meet { name: "Opener", course: :hilly })
  })
}

test "only the coach moves a meet, and not once it's been run or while a day is due" {
  rule = "only the coach schedules meets, and only on weekends that are to come"
  var state = state_before_move()
  now = first_evening() - 1ms
  for user_id in ["ann", "di", ""] {
    expect rule == rule_broken_by(state, now, user_id, it => move_by_hand(edit it, "2027-08-29"))
  }

  expect rule
    == rule_broken_by(state, now + 1ms, "coach", it => move_by_hand(edit it, "2027-08-29"))
  for _ in 0..6 { state.play_day("fall") }
  expect rule == rule_broken_by(state, now, "coach", it => move_by_hand(edit it, "2027-08-29"))
}

test "the coach can't copy lineups to a meet that hasn't moved" {
  rule = "a lineup is set only by its member or by a move, and only before its meet"
  (state, now) = (state_before_move(), first_evening() - 1ms)
  expect rule == rule_broken_by(state, now, "coach", it => move_by_hand(edit it, "2027-09-04"))
  expect rule == rule_broken_by(state, now, "coach", it => {
    add_meet(edit it, "2027-08-29")
    copy_lineups(edit it, "2027-08-29")
  })
}

test "a member can't copy a runner who needs rest from one of their lineups to another" {
  broken = rule_broken_by(state_before_move(), first_evening() - 1ms, "ann", state => {
    state.lineups.put(("fall", "ann", date("2027-09-04")), Lineup { runners: [10, 1] })
  })

  expect broken == "no lineup is saved with a runner who needs rest, except by a move"
}

test "a runner who needs rest doesn't train, in their log or in their legs" {
  rule = "a runner who needs rest doesn't train"
  expect rule == rule_broken_on_meet_day(state => {
    _ = state.practices.update(("fall", "ann", date("2027-08-28")), practice => {
      practice.sessions[9] = Session { workout: :easy, tenths: 18_000 }
    })
  })

  // This runner is less tired and sore than that morning's, but has gained fitness.
  expect rule == rule_broken_on_meet_day(state => {
    _ = state.squads.update(("fall", "ann"), squad => { squad.runners[9] = after("iiii----eeeee") })
  })
}

test "a meet gets its results as its day is played, and they never change" {
  past = ("fall", date("2027-08-22"))
  coming = ("fall", date("2027-08-28"))
  dropout = Starter { team: "Owls", name: "Ada", run: Run { number: 1, splits: [2_000] } }
  expect not is_allowed("coach", state => state.results.put(coming, no_results()))
  expect not is_allowed("coach", state => state.results.remove(past))
  expect not is_allowed("coach", state => state.results.put(past, Results {
    ..no_results(),
    dropouts: [dropout],
  }))
}

test "a day isn't played without its meet" {
  expect rule_broken_on_meet_day(_ => {}) is none
  expect rule_broken_on_meet_day(state => state.results.remove(("fall", date("2027-08-28"))))
    == "a day isn't played without its meet"
}

// The example on the morning of Sunday's championship. Ann won Saturday's meet, which Bo missed,
// and both have entered five runners.
fn championship_morning() -> State {
  var state = example_state()
  add_squad(edit state, "fall", "bo")
  put_lineup(edit state, [1, 2, 3, 4, 5])
  add_championship(edit state, "2027-08-29")
  for member in ["ann", "bo"] {
    state.lineups.put(("fall", member, date("2027-08-29")), Lineup { runners: [1, 2, 3, 4, 5] })
  }

  for _ in 0..6 { state.play_day("fall") }
  state
}

// Plays that championship, and returns the rule that's broken if it's then tampered with.
fn rule_broken_at_championship(tamper: fn(edit State)) -> Text? {
  rule_broken_by(championship_morning(), first_evening(), "coach", state => {
    state.play_day("fall")
    tamper(edit state)
  })
}

test "a squad that hasn't qualified trains exactly as if it had entered nobody" {
  key = ("fall", "bo", date("2027-08-29"))
  morning = championship_morning()
  (meet, ranked) = (morning.meets.get(("fall", key.2)), morning.rank_squads("fall", 2))
  days = [true, false].map(is_entered => {
    var state = copy morning, rng = random.new(1)
    if not is_entered { state.lineups.remove(key) }
    starters = state.play_squad("fall", "bo", key.2, meet, ranked, edit rng)
    (starters.size, state.squads.get(("fall", "bo")), state.practices.get(key))
  })

  expect days[0] == days[1] and days[0].0 == 0
}

fn put_final_standings(edit state: State) {
  state.final_standings.put("fall", Standings { is_final: true, champions: [], squads: [] })
}

const final_rule = "the standings become final as the championship is run, and then never change"

test "the standings become final as the championship is run, and at no other time" {
  expect rule_broken_at_championship(_ => {}) is none
  expect final_rule == rule_broken_at_championship(state => state.final_standings.remove("fall"))
  expect final_rule == rule_broken_on_meet_day(put_final_standings)
  for state in [example_state(), championship_morning()] {
    expect final_rule == rule_broken_by(state, first_evening(), "coach", put_final_standings)
  }
}

test "final standings never change, and go only with their season" {
  var state = championship_morning()
  state.play_day("fall")
  now = first_evening()
  expect final_rule == rule_broken_by(state, now, "coach", put_final_standings)
  expect final_rule == rule_broken_by(state, now, "coach", it => it.final_standings.remove("fall"))
  expect rule_broken_by(state, now, "coach", delete_fall) is none

  delete_fall(edit state)
  sweep_all(edit state)
  expect state.final_standings.size() == 0
}

test "a review is kept as it was, until its squad goes" {
  key = ("fall", "ann", date("2027-08-22"))
  expect not is_allowed("ann", state => state.reviews.remove(key))
  expect rule_broken_by(
    example_state(),
    first_evening(),
    "ann",
    state => state.reviews.put(key, Review { verdicts: [] }),
  ) == "a review is kept as it was, until its squad goes"
}

// A season called "fall" of 26 weeks, in which Ann's and Bo's squads are entered on every weekend
// day. Only its last day is still to be played.
fn longest_season() -> State {
  var state = State {}
  days = Calendar("UTC", date("2027-08-23"), 26, Moment.epoch())
  state.seasons.insert("fall", Season { ..new_season("coach"), calendar: days })
  for member in ["ann", "bo"] { add_squad(edit state, "fall", member) }
  for day in days.first_day.through(days.last_day) {
    if calendar.is_weekend(day) {
      add_meet(edit state, "{day}")
      for member in ["ann", "bo"] {
        state.lineups.put(("fall", member, day), Lineup { runners: [1] })
      }
    }

    if day < days.last_day { state.play_day("fall") }
  }

  state
}

test "a change removes few enough rows to fit in a full server" {
  broken = rule_broken_by(longest_season(), first_evening(), "coach", state => {
    for member in ["ann", "bo"] { state.erase_squad("fall", member) }
  })

  expect broken == "a change removes few enough rows to fit in a full server"
}

test "the longest season, and a squad that has played it, can each be deleted within the rules" {
  state = longest_season()
  for user_id in ["coach", "ann"] {
    var tx = saved_state.fake_tx(user_id, first_evening())
    expect rule_broken_by(state, tx.now, user_id, it => {
      expect it.clean_up_member(edit tx, user_id)
    }) is none
  }
}

test "a deleted season is swept until nothing of it is left" {
  (rule, now) = ("a deleted season is swept until nothing of it is left", first_evening())
  var state = championship_morning(), tx = saved_state.fake_tx("", now)
  state.play_day("fall")
  expect rule == rule_broken_by(state, now, "coach", it => it.seasons.remove("fall"))

  delete_fall(edit state)
  while state.row_count() > 0 {
    expect rule == rule_broken_by(state, now, "", it => it.deleted_seasons.remove("fall"))
    state.sweep(edit tx, "fall")
  }
}

test "sweeping the longest season leaves just the rows of the others" {
  var state = longest_season()
  for id in ["fal", "fall2"] {
    state.seasons.insert(id, new_season("coach of {id}"))
    add_squad(edit state, id, "ann")
    state.play_day(id)
  }

  delete_fall(edit state)
  sweep_all(edit state)
  expect state.row_count() == 6
    and state.practices.all().keys().map(key => key.0) == ["fal", "fall2"]
}

test "a squad that has yet to be swept admits nobody, and doesn't hold up its member" {
  var state = example_state(), tx = saved_state.fake_tx("ann", first_evening())
  delete_fall(edit state)
  expect state.squads.size() == 1 and state.seasons_joined_by("ann").is_empty()
  for user_id in ["ann", "coach"] {
    expect state.admit(user_id, "fall") fails error.Error { status: 404, .. }
  }

  while state.clean_up_member(edit tx, "ann") {}
  expect rows_of_squads(state) == 0
}

test "nothing of a season is left once its coach is removed" {
  var state = example_state(), tx = saved_state.fake_tx("coach", Moment.epoch())
  state.seasons.insert("spring", Season { ..new_season("coach"), code: "another" })
  while state.clean_up_member(edit tx, "coach") {}
  sweep_all(edit state)
  expect state.seasons.size() + state.meets.size() + state.results.size() == 0
  expect rows_of_squads(state) == 0
}

test "a removed member's squad goes, and the season's results stay" {
  var state = example_state(), tx = saved_state.fake_tx("ann", Moment.epoch())
  while state.clean_up_member(edit tx, "ann") {}
  expect rows_of_squads(state) == 0 and state.results.size() == 1
}

test "a removed member's squad first takes part in the days that were due, and in no more" {
  var state = example_state(), tx = saved_state.fake_tx("ann", first_evening() + 24h * 5)
  for _ in 0..6 {
    expect is_in_play(() => { _ = state.clean_up_member(edit tx, "ann") })
    state.play_if_due("fall", tx.now)
  }

  while state.clean_up_member(edit tx, "ann") {}
  expect rows_of_squads(state) == 0 and state.next_day("fall") == date("2027-08-29")
  expect state.results.get(("fall", date("2027-08-28"))) is some(meet)
    and meet.finishers.size + meet.dropouts.size == 1
}

fn rows_of_squads(state: State) -> Int {
  state.squads.size() + state.practices.size() + state.lineups.size() + state.reviews.size()
}
