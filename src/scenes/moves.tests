// Moving a meet.
import json
import tasks
import server/scenarios { TestClient, anonymous, day, wait }
import ./helpers {
  Game, fall_2035, game_on_meet_morning, new_game, opener, refusal_in, restart, saturday, seven,
  seven_of_each, sign_up, sunday, title_day, wait_with_full_disk, with_server,
}

with scenarios

const moved_opener = `{"date":"2035-08-19","name":"Opener","course":"rolling","qualifiers":null}`

fn Game.meet_dates(self) -> List<Text> {
  schedule = @coach.get("{@path}/meets")
  List.filled_by(schedule.int_at("meets.size"), i => schedule.text_at("meets.{i}.date"))
}

fn Game.lineup_of(self, member: TestClient, date: Str) -> Text {
  member.get("{@path}/meets/{date}/lineup").json_at("runners")
}

// The numbers of a squad's runners who started a meet, in order.
fn Game.numbers_in(self, date: Str, squad: Str) -> List<Int> {
  results = json.parse(@coach.get("{@path}/meets/{date}/results").body)
  var numbers = List<Int>()
  for list in ["finishers", "dropouts"] {
    for starter in results.at(list).items() {
      if starter.at("squad").text() == squad { numbers.push(starter.at("number").int()) }
    }
  }

  numbers.sorted()
}

// Owls and Wrens are entered in the opener and Jays isn't, and it's then moved to 08-19. Returns
// their members.
fn Game.put_off_opener(self) -> List<TestClient> {
  meet = `{"date":"2035-08-11","name":"Opener","course":"rolling"}`
  expect @coach.post("{@path}/meets", meet).status() == 201
  members = ["Owls", "Wrens", "Jays"].map(name => @add_member(name))
  expect @enter(members[0], opener, seven).status() == 200
  expect @enter(members[1], opener, [10, 9, 8, 7, 6]).status() == 200

  moved = @move_meet(opener, "2035-08-19")
  expect moved.status() == 200 and moved.body == moved_opener
  members
}

// Plays the weekend, and returns the days on which Ann's five runners raced.
fn Game.weekend_races(self) -> List<Str> {
  @play_through(sunday)
  dates = [saturday, sunday].filter(date => {
    @coach.get("{@path}/meets/{date}/results").status() == 200
  })

  for date in dates { expect @numbers_in(date, "ann") == [1, 2, 3, 4, 5] }
  dates
}

test "the coach moves a meet, and every lineup goes with it" {
  with_server(() => {
    game = new_game(first_day: fall_2035)
    members = game.put_off_opener()
    if each(false, true) { restart() }

    expect game.coach.get("{game.path}/meets").json_at("meets") == "[{moved_opener}]"
    expect members.map(member => game.lineup_of(member, "2035-08-19"))
      == ["[1,2,3,4,5,6,7]", "[10,9,8,7,6]", "[]"]
    for member in members {
      expect refusal_in(member.get("{game.path}/meets/{opener}/lineup")) == "404 not_found"
    }
  })
}

test "a moved meet is run on its new date, and its old date is a day of training" {
  with_server(() => {
    game = new_game(first_day: fall_2035)
    members = game.put_off_opener()
    game.play_through("2035-08-19")
    for member in members {
      planned = member.get("{game.path}/squad/plan").text_at("groups.0.week.saturday")
      for number in 1..=10 {
        log = member.get("{game.path}/squad/runners/{number}")
        expect log.text_at("sessions.1.date") == opener
        expect log.text_at("sessions.1.workout") == planned
      }
    }

    for page in ["results", "review"] {
      expect refusal_in(members[0].get("{game.path}/meets/{opener}/{page}")) == "404 not_found"
    }

    expect game.starters_in("2035-08-19").size == 12
    expect game.numbers_in("2035-08-19", "Owls") == [1, 2, 3, 4, 5, 6, 7]
    expect game.numbers_in("2035-08-19", "Wrens") == [6, 7, 8, 9, 10]
    expect game.verdicts_of(members[1], "2035-08-19").size == 5

    standings = game.standings()
    owls = game.teams_in("2035-08-19").find("Owls") else panic("they were scored")
    expect standings.text_at("squads.{owls}.squad") == "Owls"
    expect standings.int_at("squads.{owls}.meets.size") == 1
    expect standings.text_at("squads.{owls}.meets.0.date") == "2035-08-19"
    expect refusal_in(game.move_meet("2035-08-19", "2035-08-25")) == "409 meet_over"
  })
}

test "a meet moves twice and past another, and leaves no lineup behind" {
  with_server(() => {
    game = new_game(first_day: fall_2035, meets: ["2035-08-18", "2035-08-25"])
    owls = game.add_member("Owls")
    _ = game.enter(owls, "2035-08-18", [1, 2, 3, 4, 5])
    _ = game.enter(owls, "2035-08-25", [4, 5, 6, 7, 8, 9, 10])
    expect game.move_meet("2035-08-25", "2035-08-26").status() == 200
    expect game.move_meet("2035-08-26", "2035-08-12").status() == 200
    expect game.meet_dates() == ["2035-08-12", "2035-08-18"]
    expect game.lineup_of(owls, "2035-08-12") == "[4,5,6,7,8,9,10]"
    expect game.lineup_of(owls, "2035-08-18") == "[1,2,3,4,5]"

    expect game.schedule("2035-08-25").status() == 201
    expect game.lineup_of(owls, "2035-08-25") == "[]"
    expect game.enter(owls, "2035-08-12", [1, 2, 3, 4, 5, 6]).status() == 200
    game.play_through("2035-08-12")
    expect game.numbers_in("2035-08-12", "Owls") == [1, 2, 3, 4, 5, 6]
  })
}

test "a move that's refused changes nothing" {
  with_server(() => {
    (first, second) = ("2035-08-18", "2035-08-25")
    game = new_game(first_day: fall_2035, meets: [first, second])
    owls = game.add_member("Owls")
    _ = game.enter(owls, first, [1, 2, 3, 4, 5])
    _ = game.enter(owls, second, [6, 7])
    game.play_through("2035-08-12")
    schedule = game.coach.get("{game.path}/meets")

    for (to, refusal) in [
      ("2035-08-20", "400 not_a_weekend"),
      ("2035-08-12", "400 not_in_season"),
      ("2035-11-17", "400 not_in_season"),
      (second, "409 date_taken"),
      (first, "409 date_taken"),
    ] {
      expect refusal_in(game.move_meet(first, to)) == refusal
    }

    for body in [`{}`, `{"date":null}`, `{"date":"2035-02-30"}`, `{"date":20350819}`] {
      expect refusal_in(game.coach.post("{game.path}/meets/{first}/move", body))
        == "400 bad_request"
    }

    expect refusal_in(game.move_as(owls, first, "2035-08-19")) == "403 coach_only"
    expect refusal_in(game.move_as(sign_up("ed"), first, "2035-08-19")) == "404 not_found"
    expect refusal_in(game.move_as(anonymous(), first, "2035-08-19")) == "401 bad_key"
    expect refusal_in(game.move_meet("2035-08-19", "2035-08-26")) == "404 not_found"

    expect game.coach.get("{game.path}/meets").body == schedule.body
    expect game.lineup_of(owls, first) == "[1,2,3,4,5]" and game.lineup_of(owls, second) == "[6,7]"
  })
}

test "a championship that's put off keeps its qualifiers, and makes the standings final then" {
  with_server(() => {
    game = new_game(first_day: fall_2035, meets: [opener])
    (teams, _) = game.race_three_for_title()
    before = game.standings()
    moved = game.move_meet(title_day, "2035-08-25")
    expect moved.status() == 200 and moved.int_at("qualifiers") == 2
    expect game.standings().body == before.body

    game.play_through(title_day)
    expect game.standings().body == before.body and before.json_at("final") == "false"

    game.play_through("2035-08-25")
    expect game.starters_in("2035-08-25") == seven_of_each([teams[0], teams[1]])
    for team in teams[..2] {
      expect game.numbers_in("2035-08-25", team) == [1, 2, 3, 4, 5, 6, 7]
    }

    expect game.standings().json_at("final") == "true"
  })
}

test "no move leaves a meet after the championship" {
  with_server(() => {
    game = new_game(first_day: fall_2035, meets: ["2035-08-18"])
    _ = game.schedule_championship("2035-09-01")
    expect refusal_in(game.move_meet("2035-08-18", "2035-09-02")) == "409 championship_is_last"
    expect refusal_in(game.move_meet("2035-09-01", "2035-08-12")) == "409 championship_is_last"
    expect refusal_in(game.move_meet("2035-08-18", "2035-09-01")) == "409 date_taken"
    expect refusal_in(game.move_meet("2035-08-18", "2035-09-03")) == "400 not_a_weekend"
    expect game.meet_dates() == ["2035-08-18", "2035-09-01"]

    expect game.move_meet("2035-09-01", "2035-08-19").status() == 200
    expect game.move_meet("2035-08-19", "2035-11-11").status() == 200
    expect game.move_meet("2035-08-18", "2035-11-10").status() == 200
    expect game.meet_dates() == ["2035-11-10", "2035-11-11"]
  })
}

test "of several refusals of a move, the first is given" {
  with_server(() => {
    game = new_game(weeks: 2)
    ann = game.add_member("ann")
    (run, coming, no_meet, weekday) = (saturday, "2027-03-13", "2027-03-14", "2027-04-01")
    for date in [run, coming] { _ = game.schedule(date) }
    game.play_through(run)
    expect refusal_in(game.move_meet(coming, weekday)) == "400 not_a_weekend"
    expect refusal_in(game.move_meet(coming, run)) == "400 not_in_season"

    // A full disk holds up Sunday, which is then due.
    wait_with_full_disk(day * 6 + 10h)
    expect refusal_in(game.move_as(ann, no_meet, weekday)) == "403 coach_only"
    expect refusal_in(game.move_meet(no_meet, weekday)) == "404 not_found"
    expect refusal_in(game.move_meet(run, weekday)) == "409 meet_over"
    for to in [weekday, no_meet] {
      expect refusal_in(game.move_meet(coming, to)) == "409 day_in_play"
    }

    wait(day * 8)
    expect game.coach.get(game.path).json_at("next_day") == "null"
    expect refusal_in(game.move_meet(coming, no_meet)) == "409 meet_over"
  })
}

test "a runner who has come to need rest moves with the lineup, and starts only once recovered" {
  with_server(() => {
    game = new_game(meets: ["2027-03-13"])
    ann = game.add_member("ann")
    _ = game.enter(ann, "2027-03-13", [2, 1, 3])
    _ = game.single_out(ann, "intervals")
    game.play_through(saturday)
    expect ann.get("{game.path}/squad").json_at("runners.0.needs_rest") == "true"

    (to, starters) = each((sunday, "[2,3]"), ("2027-03-20", "[1,2,3]"))
    expect game.move_meet("2027-03-13", to).status() == 200
    expect game.lineup_of(ann, to) == "[2,1,3]"
    expect refusal_in(game.enter(ann, to, [1, 2])) == "409 needs_rest"

    _ = game.single_out(ann, "easy")
    game.play_through(to)
    expect json.encode(game.numbers_in(to, "ann")) == starters
    expect (game.verdicts_of(ann, to)[1] == "needed_rest") == (to == sunday)
  })
}

test "a meet that's moved just as its day is played is run once" {
  with_server(() => {
    (game, _) = game_on_meet_morning()
    replies = simulate(only: [], () => tasks.map_index(2, i => {
      if i == 0 { return game.move_meet(saturday, sunday) }
      game.play(saturday)
    }))

    is_moved = replies[0].status() == 200
    expect replies[1].status() == 200 and (is_moved or refusal_in(replies[0]) == "409 meet_over")
    expect game.weekend_races() == [if is_moved { sunday } else { saturday }]
  })
}

test "a lineup that races a move either goes with the meet or is refused" {
  with_server(() => {
    (game, ann) = game_on_meet_morning()
    statuses = simulate(only: [], () => tasks.map_index(2, i => {
      if i == 0 { return game.enter(ann, saturday, [9]).status() }
      game.move_meet(saturday, sunday).status()
    }))

    expect (statuses[0], statuses[1], game.lineup_of(ann, sunday)) is (200, 200, "[9]")
      | (404, 200, "[1,2,3,4,5]")
    _ = game.schedule(saturday)
    expect game.lineup_of(ann, saturday) == "[]"
  })
}

test "of two meets that are moved to one day at once, one stays where it was" {
  with_server(() => {
    (game, ann) = game_on_meet_morning()
    (dates, lineups) = ([saturday, sunday], ["[1,2,3,4,5]", "[9]"])
    _ = game.schedule(sunday)
    _ = game.enter(ann, sunday, [9])
    replies = simulate(only: [], () => {
      tasks.map_index(2, i => game.move_meet(dates[i], "2027-03-13"))
    })

    moved = replies.find_where(reply => reply.status() == 200) else panic("neither was moved")
    stayed = 1 - moved
    expect refusal_in(replies[stayed]) == "409 date_taken"
    expect game.lineup_of(ann, "2027-03-13") == lineups[moved]
    expect game.lineup_of(ann, dates[stayed]) == lineups[stayed]
  })
}

test "whatever fails, a meet and its lineup move together or not at all, and it's run once" {
  set_time_limit(5m)
  with_server(() => {
    (game, _) = game_on_meet_morning()
    reply = simulate(() => game.move_meet(saturday, sunday))
    wait(5m)
    [date] = game.meet_dates() else panic("the meet was lost or doubled")
    if reply.end is :status(200) { expect date == sunday }
    expect game.weekend_races() == [date[..]]
  })
}
