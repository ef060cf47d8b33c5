import json
import tasks
import server/scenarios { TestClient, anonymous, day, kill, start, wait }
import ./calendar
import ./scenes/helpers {
  Game, fall_2035, game_on_meet_morning, log_in, new_game, opener, refusal_in, restart, saturday,
  seven, seven_of_each, sign_up, sunday, title_day, wait_with_full_disk, with_server,
}

with scenarios

// ## Standings

test "three teams earn 3, 2 and 1, as everyone in the season sees, and a team of four nothing" {
  with_server(() => {
    game = new_game(first_day: fall_2035, meets: [opener])
    (members, di) = (game.enter_three(), game.add_member("di"))
    _ = game.enter(di, opener, [1, 2, 3, 4])
    expect game.standings().body == `{"final":false,"champions":[],"squads":[]}`

    game.play_through(opener)
    standings = game.standings()
    expect standings.int_at("squads.size") == 3 and game.teams_in(opener).size == 3
    for i, team in game.teams_in(opener) {
      earned = "\{\"date\":\"{opener}\",\"points\":{3 - i}}"
      line = "\"rank\":{i + 1},\"squad\":\"{team}\",\"points\":{3 - i},\"qualified\":false"
      expect standings.json_at("squads.{i}") == "\{{line},\"meets\":[{earned}]}"
    }

    path = "{game.path}/standings"
    for member in members.values() + [di] { expect member.get(path).body == standings.body }
    expect refusal_in(sign_up("ed").get(path)) == "404 not_found"
    expect refusal_in(anonymous().get(path)) == "401 bad_key"
  })
}

test "a squad that goes in any way drops out of the standings, and the others keep their points" {
  with_server(() => {
    game = new_game(first_day: fall_2035, meets: [opener])
    members = game.enter_three()
    game.play_through(opener)
    [first, second, third] = game.teams_in(opener) else panic("three teams were scored")
    leaver = members.get(second) else panic("that's one of them")
    match each("leaves", "is removed", "deletes their account") {
      "leaves" => game.leave(leaver)
      "is removed" => expect game.coach.delete(game.squad_path(leaver)).status() == 204
      else => expect leaver.delete("/me").status() == 204
    }

    wait(1m)
    expect game.table() == "1. {first} 3, 2. {third} 1"
  })
}

test "the standings count just their own season's meets, and list all of those by date" {
  with_server(() => {
    game = new_game(first_day: fall_2035, meets: [opener])
    other = new_game("other", fall_2035, weeks: 26, meets: [opener])
    ann = game.add_member("ann")
    _ = other.join_as(ann, "ann")
    dates = [opener, "2035-08-18", "2035-08-25", "2035-09-01", "2035-09-08", "2035-09-15"]
    for date in reverse dates[1..] { _ = game.schedule(date) }
    for date in dates { _ = game.enter(ann, date, seven) }
    game.play_through("2035-11-15")

    standings = game.standings()
    expect game.table() == "1. ann 5" and other.table() == ""
    expect standings.json_at("final") == "false" and standings.int_at("squads.0.meets.size") == 6
    for i, date in dates { expect standings.text_at("squads.0.meets.{i}.date") == date }
  })
}

// ## The championship

test "a championship takes 2 to 100 qualifiers, and null makes an ordinary meet" {
  with_server(() => {
    game = new_game(first_day: fall_2035, meets: [opener])
    for bad in ["1", "101", "2.5", `"2"`, "0", "-2", "true", "[2]", "1e99"] {
      expect refusal_in(game.schedule_championship("2035-09-01", bad)) == "400 bad_request"
    }

    for (date, qualifiers) in [("2035-08-25", "null"), ("2035-09-01", "100")] {
      meet = game.schedule_championship(date, qualifiers)
      expect meet.status() == 201 and meet.json_at("qualifiers") == qualifiers
    }
  })
}

test "the championship is the season's last meet, until it's canceled" {
  with_server(() => {
    game = new_game(first_day: fall_2035)
    expect game.schedule("2035-08-25").json_at("qualifiers") == "null"
    expect refusal_in(game.schedule_championship("2035-08-18")) == "409 championship_is_last"
    expect game.schedule_championship("2035-09-01").status() == 201

    expect refusal_in(game.schedule("2035-09-02")) == "409 championship_is_last"
    expect refusal_in(game.schedule_championship("2035-08-26")) == "409 championship_is_last"
    expect refusal_in(game.schedule_championship("2035-09-08")) == "409 championship_is_last"
    expect refusal_in(game.schedule("2035-09-01")) == "409 date_taken"
    expect refusal_in(game.schedule("2035-09-03")) == "400 not_a_weekend"
    expect refusal_in(game.schedule("2035-11-17")) == "400 not_in_season"

    expect game.schedule("2035-08-26").status() == 201
    expect new_game("other", fall_2035, weeks: 26, meets: [opener]).schedule("2035-09-02").status()
      == 201
    restart()
    schedule = game.coach.get("{game.path}/meets")
    expect schedule.int_at("meets.size") == 3
    expect [0, 1, 2].map(i => schedule.json_at("meets.{i}.qualifiers")) == ["null", "null", "2"]

    expect game.coach.delete("{game.path}/meets/2035-09-01").status() == 204
    expect game.schedule("2035-09-02").status() == 201
    expect game.schedule_championship("2035-09-08").status() == 201
  })
}

test "of a championship and a later meet that are scheduled at once, one is refused" {
  with_server(() => {
    game = new_game()
    replies = simulate(only: [], () => tasks.map_index(2, i => {
      if i == 0 { game.schedule_championship(saturday) } else { game.schedule(sunday) }
    }))

    refused = replies.filter(reply => reply.status() != 201)
    expect refused.map(refusal_in) == ["409 championship_is_last"]
    expect game.coach.get("{game.path}/meets").int_at("meets.size") == 1
  })
}

const birds: List<Text> = ["Wrens", "Owls", "Larks", "Jays"]

// Wrens races alone twice, Owls and Larks once each, and Jays never. All four are entered in a
// championship on 08-25. Returns their members, in the order of `birds`, after the last of those
// races.
fn Game.qualify_birds(self) -> List<TestClient> {
  members = birds.map(name => @add_member(name))
  for date in ["2035-08-12", "2035-08-18", "2035-08-19"] { _ = @schedule(date) }
  for (bird, date) in [(0, opener), (0, "2035-08-18"), (1, "2035-08-12"), (2, "2035-08-19")] {
    _ = @enter(members[bird], date, seven)
  }

  expect @schedule_championship("2035-08-25").status() == 201
  for member in members { expect @enter(member, "2035-08-25", seven).status() == 200 }
  @play_through("2035-08-19")
  members
}

test "all who share the last qualifying rank start, and a squad with no points trains instead" {
  with_server(() => {
    game = new_game(first_day: fall_2035, meets: [opener])
    members = game.qualify_birds()
    expect game.table() == "1. Wrens 2 Q, 2. Larks 1 Q, 2. Owls 1 Q"

    game.play_through("2035-08-25")
    expect game.starters_in("2035-08-25") == seven_of_each(["Wrens", "Larks", "Owls"])
    expect not game.coach.get("{game.path}/meets/2035-08-25/results").contains("Jays")
    jays = members[3].get("{game.path}/squad")
    for i in 0..10 { expect jays.text_at("runners.{i}.latest.workout") == "easy" }
    expect game.verdicts_of(members[3], "2035-08-25") == List.filled(7, "not_qualified")

    verdicts = game.verdicts_of(members[0], "2035-08-25")
    expect verdicts.size == 7 and not verdicts.has("not_qualified")
  })
}

test "the championship names a champion and earns no points, and the standings then never change" {
  with_server(() => {
    game = new_game(first_day: fall_2035, meets: [opener])
    members = game.qualify_birds()
    before = game.standings()
    game.play_through("2035-08-25")
    (standings, teams) = (game.standings(), game.teams_in("2035-08-25"))
    expect before.json_at("final") == "false" and standings.json_at("final") == "true"
    expect standings.json_at("champions") == json.encode([teams[0]])
    expect standings.json_at("squads") == before.json_at("squads")

    [champion, runner_up] = teams[..2].map(team => members[birds.find(team) else panic("it raced")])
      else panic("that's two teams")
    game.leave(champion)
    expect runner_up.delete("/me").status() == 204
    newcomer = game.add_member("Rooks")
    wait(1m)
    expect game.coach.get(game.path).int_at("squads.size") == 3
    expect game.standings().body == standings.body
    expect refusal_in(champion.get("{game.path}/standings")) == "404 not_found"

    restart()
    expect newcomer.get("{game.path}/standings").body == standings.body
    expect refusal_in(game.schedule("2035-09-01")) == "409 championship_is_last"
    expect refusal_in(game.coach.delete("{game.path}/meets/2035-08-25")) == "409 meet_over"
    game.play_through("2035-11-15")
    expect game.standings().body == standings.body
  })
}

test "a squad that leaves on the eve of the championship gives its place to the next" {
  with_server(() => {
    game = new_game(first_day: fall_2035, meets: [opener])
    (teams, members) = game.race_three_for_title()
    game.play_through("2035-08-16")
    game.leave(members[0])
    expect game.table() == "1. {teams[1]} 2 Q, 2. {teams[2]} 1 Q"

    game.play_through(title_day)
    expect game.starters_in(title_day) == seven_of_each([teams[1], teams[2]])
  })
}

test "a qualified squad that enters nobody isn't replaced" {
  with_server(() => {
    game = new_game(first_day: fall_2035, meets: [opener])
    (teams, members) = game.race_three_for_title()
    _ = game.enter(members[0], title_day, [])
    _ = game.enter(members[1], title_day, [1, 2, 3, 4])
    game.play_through(title_day)
    expect game.starters_in(title_day) == List.filled(4, teams[1])
    expect game.standings().body.starts_with(`{"final":true,"champions":[],`)
    expect game.table() == "1. {teams[0]} 3 Q, 2. {teams[1]} 2 Q, 3. {teams[2]} 1"
  })
}

test "a runner who needs rest misses the championship, and is told so if their squad qualified" {
  with_server(() => {
    game = new_game(first_day: fall_2035, meets: [opener])
    (teams, members) = game.race_three_for_title()
    game.play_through("2035-08-12")
    for member in members[1..] { _ = game.single_out(member, "intervals") }
    game.play_through("2035-08-17")
    for member in members[1..] {
      expect member.get("{game.path}/squad").json_at("runners.0.needs_rest") == "true"
    }

    game.play_through(title_day)
    expect game.starters_in(title_day).count(team => team == teams[1]) == 6
    expect game.verdicts_of(members[1], title_day)[0] == "needed_rest"
    expect game.verdicts_of(members[2], title_day) == List.filled(7, "not_qualified")
    expect members[2].get("{game.path}/squad").text_at("runners.0.latest.workout") == "rest"
  })
}

test "once the championship is canceled nobody is qualified, and a new one has its own cut" {
  with_server(() => {
    game = new_game(first_day: fall_2035, meets: [opener])
    (teams, _) = game.race_three_for_title()
    expect game.coach.delete("{game.path}/meets/{title_day}").status() == 204
    expect game.table() == "1. {teams[0]} 3, 2. {teams[1]} 2, 3. {teams[2]} 1"
    expect game.schedule_championship(title_day, "3").status() == 201
    expect game.table() == "1. {teams[0]} 3 Q, 2. {teams[1]} 2 Q, 3. {teams[2]} 1 Q"
  })
}

test "a leave that races the championship gives up its place just if it came first" {
  with_server(() => {
    game = new_game(first_day: fall_2035, meets: [opener])
    (teams, members) = game.race_three_for_title()
    game.play_through("2035-08-17")
    squad = game.squad_path(members[0])
    statuses = simulate(only: [], () => tasks.map_index(2, i => {
      if i == 0 { return members[0].delete(squad).status() }
      game.play(title_day).status()
    }))

    starters = game.starters_in(title_day)
    other = if starters.has(teams[0]) { teams[0] } else { teams[2] }
    expect statuses == [204, 200] and starters == seven_of_each([teams[1], other])
    expect game.table()
      == if other == teams[0] {
        "1. {teams[0]} 3 Q, 2. {teams[1]} 2 Q, 3. {teams[2]} 1"
      } else {
        "1. {teams[1]} 2 Q, 2. {teams[2]} 1 Q"
      }
  })
}

test "after an outage, the meet that was missed decides who starts the championship" {
  with_server(() => {
    game = new_game(first_day: fall_2035, meets: [opener])
    _ = game.enter_three_for_title()
    kill()
    wait(calendar.date("2035-08-20").start_of_day() - Clock.now())
    start([])
    wait(1m)

    back = Game { ..game, coach: log_in("coach") }
    teams = back.teams_in(opener)
    expect back.starters_in(title_day) == seven_of_each([teams[0], teams[1]])
    expect back.table() == "1. {teams[0]} 3 Q, 2. {teams[1]} 2 Q, 3. {teams[2]} 1"
    expect back.standings().json_at("final") == "true"
  })
}

// ## Moving a meet

fn Game.meet_dates(self) -> List<Text> {
  schedule = @coach.get("{@path}/meets")
  List.filled_by(schedule.int_at("meets.size"), i => schedule.text_at("meets.{i}.date"))
}

fn Game.lineup_of(self, member: TestClient, date: Str) -> Text {
  member.get("{@path}/meets/{date}/lineup").json_at("runners")
}

// The numbers of a squad's runners who started a meet, in order.
fn Game.numbers_in(self, date: Str, squad: Str) -> List<Int> {
  results = json.parse(@coach.get("{@path}/meets/{date}/results").body)
  var numbers = List<Int>()
  for list in ["finishers", "dropouts"] {
    for starter in results.at(list).items() {
      if starter.at("squad").text() == squad { numbers.push(starter.at("number").int()) }
    }
  }

  numbers.sorted()
}

const moved_opener = `{"date":"2035-08-19","name":"Opener","course":"rolling","qualifiers":null}`

// Owls and Wrens are entered in the opener and Jays isn't, and it's then moved to 08-19. Returns
// their members.
fn Game.put_off_opener(self) -> List<TestClient> {
  meet = `{"date":"2035-08-11","name":"Opener","course":"rolling"}`
  expect @coach.post("{@path}/meets", meet).status() == 201
  members = ["Owls", "Wrens", "Jays"].map(name => @add_member(name))
  expect @enter(members[0], opener, seven).status() == 200
  expect @enter(members[1], opener, [10, 9, 8, 7, 6]).status() == 200

  moved = @move_meet(opener, "2035-08-19")
  expect moved.status() == 200 and moved.body == moved_opener
  members
}

test "the coach moves a meet, and every lineup goes with it" {
  with_server(() => {
    game = new_game(first_day: fall_2035)
    members = game.put_off_opener()
    if each(false, true) { restart() }

    expect game.coach.get("{game.path}/meets").json_at("meets") == "[{moved_opener}]"
    expect members.map(member => game.lineup_of(member, "2035-08-19"))
      == ["[1,2,3,4,5,6,7]", "[10,9,8,7,6]", "[]"]
    for member in members {
      expect refusal_in(member.get("{game.path}/meets/{opener}/lineup")) == "404 not_found"
    }
  })
}

test "a moved meet is run on its new date, and its old date is a day of training" {
  with_server(() => {
    game = new_game(first_day: fall_2035)
    members = game.put_off_opener()
    game.play_through("2035-08-19")
    for member in members {
      planned = member.get("{game.path}/squad/plan").text_at("groups.0.week.saturday")
      for number in 1..=10 {
        log = member.get("{game.path}/squad/runners/{number}")
        expect log.text_at("sessions.1.date") == opener
        expect log.text_at("sessions.1.workout") == planned
      }
    }

    for page in ["results", "review"] {
      expect refusal_in(members[0].get("{game.path}/meets/{opener}/{page}")) == "404 not_found"
    }

    expect game.starters_in("2035-08-19").size == 12
    expect game.numbers_in("2035-08-19", "Owls") == [1, 2, 3, 4, 5, 6, 7]
    expect game.numbers_in("2035-08-19", "Wrens") == [6, 7, 8, 9, 10]
    expect game.verdicts_of(members[1], "2035-08-19").size == 5

    standings = game.standings()
    owls = game.teams_in("2035-08-19").find("Owls") else panic("they were scored")
    expect standings.text_at("squads.{owls}.squad") == "Owls"
    expect standings.int_at("squads.{owls}.meets.size") == 1
    expect standings.text_at("squads.{owls}.meets.0.date") == "2035-08-19"
    expect refusal_in(game.move_meet("2035-08-19", "2035-08-25")) == "409 meet_over"
  })
}

test "a meet moves twice and past another, and leaves no lineup behind" {
  with_server(() => {
    game = new_game(first_day: fall_2035, meets: ["2035-08-18", "2035-08-25"])
    owls = game.add_member("Owls")
    _ = game.enter(owls, "2035-08-18", [1, 2, 3, 4, 5])
    _ = game.enter(owls, "2035-08-25", [4, 5, 6, 7, 8, 9, 10])
    expect game.move_meet("2035-08-25", "2035-08-26").status() == 200
    expect game.move_meet("2035-08-26", "2035-08-12").status() == 200
    expect game.meet_dates() == ["2035-08-12", "2035-08-18"]
    expect game.lineup_of(owls, "2035-08-12") == "[4,5,6,7,8,9,10]"
    expect game.lineup_of(owls, "2035-08-18") == "[1,2,3,4,5]"

    expect game.schedule("2035-08-25").status() == 201
    expect game.lineup_of(owls, "2035-08-25") == "[]"
    expect game.enter(owls, "2035-08-12", [1, 2, 3, 4, 5, 6]).status() == 200
    game.play_through("2035-08-12")
    expect game.numbers_in("2035-08-12", "Owls") == [1, 2, 3, 4, 5, 6]
  })
}

test "a move that's refused changes nothing" {
  with_server(() => {
    (first, second) = ("2035-08-18", "2035-08-25")
    game = new_game(first_day: fall_2035, meets: [first, second])
    owls = game.add_member("Owls")
    _ = game.enter(owls, first, [1, 2, 3, 4, 5])
    _ = game.enter(owls, second, [6, 7])
    game.play_through("2035-08-12")
    schedule = game.coach.get("{game.path}/meets")

    for (to, refusal) in [
      ("2035-08-20", "400 not_a_weekend"),
      ("2035-08-12", "400 not_in_season"),
      ("2035-11-17", "400 not_in_season"),
      (second, "409 date_taken"),
      (first, "409 date_taken"),
    ] {
      expect refusal_in(game.move_meet(first, to)) == refusal
    }

    for body in [`{}`, `{"date":null}`, `{"date":"2035-02-30"}`, `{"date":20350819}`] {
      expect refusal_in(game.coach.post("{game.path}/meets/{first}/move", body))
        == "400 bad_request"
    }

    expect refusal_in(game.move_as(owls, first, "2035-08-19")) == "403 coach_only"
    expect refusal_in(game.move_as(sign_up("ed"), first, "2035-08-19")) == "404 not_found"
    expect refusal_in(game.move_as(anonymous(), first, "2035-08-19")) == "401 bad_key"
    expect refusal_in(game.move_meet("2035-08-19", "2035-08-26")) == "404 not_found"

    expect game.coach.get("{game.path}/meets").body == schedule.body
    expect game.lineup_of(owls, first) == "[1,2,3,4,5]" and game.lineup_of(owls, second) == "[6,7]"
  })
}

test "a championship that's put off keeps its qualifiers, and makes the standings final then" {
  with_server(() => {
    game = new_game(first_day: fall_2035, meets: [opener])
    (teams, _) = game.race_three_for_title()
    before = game.standings()
    moved = game.move_meet(title_day, "2035-08-25")
    expect moved.status() == 200 and moved.int_at("qualifiers") == 2
    expect game.standings().body == before.body

    game.play_through(title_day)
    expect game.standings().body == before.body and before.json_at("final") == "false"

    game.play_through("2035-08-25")
    expect game.starters_in("2035-08-25") == seven_of_each([teams[0], teams[1]])
    for team in teams[..2] {
      expect game.numbers_in("2035-08-25", team) == [1, 2, 3, 4, 5, 6, 7]
    }

    expect game.standings().json_at("final") == "true"
  })
}

test "no move leaves a meet after the championship" {
  with_server(() => {
    game = new_game(first_day: fall_2035, meets: ["2035-08-18"])
    _ = game.schedule_championship("2035-09-01")
    expect refusal_in(game.move_meet("2035-08-18", "2035-09-02")) == "409 championship_is_last"
    expect refusal_in(game.move_meet("2035-09-01", "2035-08-12")) == "409 championship_is_last"
    expect refusal_in(game.move_meet("2035-08-18", "2035-09-01")) == "409 date_taken"
    expect refusal_in(game.move_meet("2035-08-18", "2035-09-03")) == "400 not_a_weekend"
    expect game.meet_dates() == ["2035-08-18", "2035-09-01"]

    expect game.move_meet("2035-09-01", "2035-08-19").status() == 200
    expect game.move_meet("2035-08-19", "2035-11-11").status() == 200
    expect game.move_meet("2035-08-18", "2035-11-10").status() == 200
    expect game.meet_dates() == ["2035-11-10", "2035-11-11"]
  })
}

test "of several refusals of a move, the first is given" {
  with_server(() => {
    game = new_game(weeks: 2)
    ann = game.add_member("ann")
    (run, coming, no_meet, weekday) = (saturday, "2027-03-13", "2027-03-14", "2027-04-01")
    for date in [run, coming] { _ = game.schedule(date) }
    game.play_through(run)
    expect refusal_in(game.move_meet(coming, weekday)) == "400 not_a_weekend"
    expect refusal_in(game.move_meet(coming, run)) == "400 not_in_season"

    // A full disk holds up Sunday, which is then due.
    wait_with_full_disk(day * 6 + 10h)
    expect refusal_in(game.move_as(ann, no_meet, weekday)) == "403 coach_only"
    expect refusal_in(game.move_meet(no_meet, weekday)) == "404 not_found"
    expect refusal_in(game.move_meet(run, weekday)) == "409 meet_over"
    for to in [weekday, no_meet] {
      expect refusal_in(game.move_meet(coming, to)) == "409 day_in_play"
    }

    wait(day * 8)
    expect game.coach.get(game.path).json_at("next_day") == "null"
    expect refusal_in(game.move_meet(coming, no_meet)) == "409 meet_over"
  })
}

test "a runner who has come to need rest moves with the lineup, and starts only once recovered" {
  with_server(() => {
    game = new_game(meets: ["2027-03-13"])
    ann = game.add_member("ann")
    _ = game.enter(ann, "2027-03-13", [2, 1, 3])
    _ = game.single_out(ann, "intervals")
    game.play_through(saturday)
    expect ann.get("{game.path}/squad").json_at("runners.0.needs_rest") == "true"

    (to, starters) = each((sunday, "[2,3]"), ("2027-03-20", "[1,2,3]"))
    expect game.move_meet("2027-03-13", to).status() == 200
    expect game.lineup_of(ann, to) == "[2,1,3]"
    expect refusal_in(game.enter(ann, to, [1, 2])) == "409 needs_rest"

    _ = game.single_out(ann, "easy")
    game.play_through(to)
    expect json.encode(game.numbers_in(to, "ann")) == starters
    expect (game.verdicts_of(ann, to)[1] == "needed_rest") == (to == sunday)
  })
}

// Plays the weekend, and returns the days on which Ann's five runners raced.
fn Game.weekend_races(self) -> List<Str> {
  @play_through(sunday)
  dates = [saturday, sunday].filter(date => {
    @coach.get("{@path}/meets/{date}/results").status() == 200
  })

  for date in dates { expect @numbers_in(date, "ann") == [1, 2, 3, 4, 5] }
  dates
}

test "a meet that's moved just as its day is played is run once" {
  with_server(() => {
    (game, _) = game_on_meet_morning()
    replies = simulate(only: [], () => tasks.map_index(2, i => {
      if i == 0 { return game.move_meet(saturday, sunday) }
      game.play(saturday)
    }))

    is_moved = replies[0].status() == 200
    expect replies[1].status() == 200 and (is_moved or refusal_in(replies[0]) == "409 meet_over")
    expect game.weekend_races() == [if is_moved { sunday } else { saturday }]
  })
}

test "a lineup that races a move either goes with the meet or is refused" {
  with_server(() => {
    (game, ann) = game_on_meet_morning()
    statuses = simulate(only: [], () => tasks.map_index(2, i => {
      if i == 0 { return game.enter(ann, saturday, [9]).status() }
      game.move_meet(saturday, sunday).status()
    }))

    expect (statuses[0], statuses[1], game.lineup_of(ann, sunday)) is (200, 200, "[9]")
      | (404, 200, "[1,2,3,4,5]")
    _ = game.schedule(saturday)
    expect game.lineup_of(ann, saturday) == "[]"
  })
}

test "of two meets that are moved to one day at once, one stays where it was" {
  with_server(() => {
    (game, ann) = game_on_meet_morning()
    (dates, lineups) = ([saturday, sunday], ["[1,2,3,4,5]", "[9]"])
    _ = game.schedule(sunday)
    _ = game.enter(ann, sunday, [9])
    replies = simulate(only: [], () => {
      tasks.map_index(2, i => game.move_meet(dates[i], "2027-03-13"))
    })

    moved = replies.find_where(reply => reply.status() == 200) else panic("neither was moved")
    stayed = 1 - moved
    expect refusal_in(replies[stayed]) == "409 date_taken"
    expect game.lineup_of(ann, "2027-03-13") == lineups[moved]
    expect game.lineup_of(ann, dates[stayed]) == lineups[stayed]
  })
}

test "whatever fails, a meet and its lineup move together or not at all, and it's run once" {
  set_time_limit(5m)
  with_server(() => {
    (game, _) = game_on_meet_morning()
    reply = simulate(() => game.move_meet(saturday, sunday))
    wait(5m)
    [date] = game.meet_dates() else panic("the meet was lost or doubled")
    if reply.end is :status(200) { expect date == sunday }
    expect game.weekend_races() == [date[..]]
  })
}
