// Scheduling the championship, qualifying for it, and the final standings.
import json
import tasks
import server/scenarios { TestClient, kill, start, wait }
import /src/calendar
import ./helpers {
  Game, fall_2035, log_in, new_game, opener, refusal_in, restart, saturday, seven, seven_of_each,
  sunday, title_day, with_server,
}

with scenarios

const birds: List<Text> = ["Wrens", "Owls", "Larks", "Jays"]

// Wrens races alone twice, Owls and Larks once each, and Jays never. All four are entered in a
// championship on 08-25. Returns their members, in the order of `birds`, after the last of those
// races.
fn Game.qualify_birds(self) -> List<TestClient> {
  members = birds.map(name => @add_member(name))
  for date in ["2035-08-12", "2035-08-18", "2035-08-19"] { _ = @schedule(date) }
  for (bird, date) in [(0, opener), (0, "2035-08-18"), (1, "2035-08-12"), (2, "2035-08-19")] {
    _ = @enter(members[bird], date, seven)
  }

  expect @schedule_championship("2035-08-25").status() == 201
  for member in members { expect @enter(member, "2035-08-25", seven).status() == 200 }
  @play_through("2035-08-19")
  members
}

test "a championship takes 2 to 100 qualifiers, and null makes an ordinary meet" {
  with_server(() => {
    game = new_game(first_day: fall_2035, meets: [opener])
    for bad in ["1", "101", "2.5", `"2"`, "0", "-2", "true", "[2]", "1e99"] {
      expect refusal_in(game.schedule_championship("2035-09-01", bad)) == "400 bad_request"
    }

    for (date, qualifiers) in [("2035-08-25", "null"), ("2035-09-01", "100")] {
      meet = game.schedule_championship(date, qualifiers)
      expect meet.status() == 201 and meet.json_at("qualifiers") == qualifiers
    }
  })
}

test "the championship is the season's last meet, until it's canceled" {
  with_server(() => {
    game = new_game(first_day: fall_2035)
    expect game.schedule("2035-08-25").json_at("qualifiers") == "null"
    expect refusal_in(game.schedule_championship("2035-08-18")) == "409 championship_is_last"
    expect game.schedule_championship("2035-09-01").status() == 201

    expect refusal_in(game.schedule("2035-09-02")) == "409 championship_is_last"
    expect refusal_in(game.schedule_championship("2035-08-26")) == "409 championship_is_last"
    expect refusal_in(game.schedule_championship("2035-09-08")) == "409 championship_is_last"
    expect refusal_in(game.schedule("2035-09-01")) == "409 date_taken"
    expect refusal_in(game.schedule("2035-09-03")) == "400 not_a_weekend"
    expect refusal_in(game.schedule("2035-11-17")) == "400 not_in_season"

    expect game.schedule("2035-08-26").status() == 201
    expect new_game("other", fall_2035, weeks: 26, meets: [opener]).schedule("2035-09-02").status()
      == 201
    restart()
    schedule = game.coach.get("{game.path}/meets")
    expect schedule.int_at("meets.size") == 3
    expect [0, 1, 2].map(i => schedule.json_at("meets.{i}.qualifiers")) == ["null", "null", "2"]

    expect game.coach.delete("{game.path}/meets/2035-09-01").status() == 204
    expect game.schedule("2035-09-02").status() == 201
    expect game.schedule_championship("2035-09-08").status() == 201
  })
}

test "of a championship and a later meet that are scheduled at once, one is refused" {
  with_server(() => {
    game = new_game()
    replies = simulate(only: [], () => tasks.map_index(2, i => {
      if i == 0 { game.schedule_championship(saturday) } else { game.schedule(sunday) }
    }))

    refused = replies.filter(reply => reply.status() != 201)
    expect refused.map(refusal_in) == ["409 championship_is_last"]
    expect game.coach.get("{game.path}/meets").int_at("meets.size") == 1
  })
}

test "all who share the last qualifying rank start, and a squad with no points trains instead" {
  with_server(() => {
    game = new_game(first_day: fall_2035, meets: [opener])
    members = game.qualify_birds()
    expect game.table() == "1. Wrens 2 Q, 2. Larks 1 Q, 2. Owls 1 Q"

    game.play_through("2035-08-25")
    expect game.starters_in("2035-08-25") == seven_of_each(["Wrens", "Larks", "Owls"])
    expect not game.coach.get("{game.path}/meets/2035-08-25/results").contains("Jays")
    jays = members[3].get("{game.path}/squad")
    for i in 0..10 { expect jays.text_at("runners.{i}.latest.workout") == "easy" }
    expect game.verdicts_of(members[3], "2035-08-25") == List.filled(7, "not_qualified")

    verdicts = game.verdicts_of(members[0], "2035-08-25")
    expect verdicts.size == 7 and not verdicts.has("not_qualified")
  })
}

test "the championship names a champion and earns no points, and the standings then never change" {
  with_server(() => {
    game = new_game(first_day: fall_2035, meets: [opener])
    members = game.qualify_birds()
    before = game.standings()
    game.play_through("2035-08-25")
    (standings, teams) = (game.standings(), game.teams_in("2035-08-25"))
    expect before.json_at("final") == "false" and standings.json_at("final") == "true"
    expect standings.json_at("champions") == json.encode([teams[0]])
    expect standings.json_at("squads") == before.json_at("squads")

    [champion, runner_up] = teams[..2].map(team => members[birds.find(team) else panic("it raced")])
      else panic("that's two teams")
    game.leave(champion)
    expect runner_up.delete("/me").status() == 204
    newcomer = game.add_member("Rooks")
    wait(1m)
    expect game.coach.get(game.path).int_at("squads.size") == 3
    expect game.standings().body == standings.body
    expect refusal_in(champion.get("{game.path}/standings")) == "404 not_found"

    restart()
    expect newcomer.get("{game.path}/standings").body == standings.body
    expect refusal_in(game.schedule("2035-09-01")) == "409 championship_is_last"
    expect refusal_in(game.coach.delete("{game.path}/meets/2035-08-25")) == "409 meet_over"
    game.play_through("2035-11-15")
    expect game.standings().body == standings.body
  })
}

test "a squad that leaves on the eve of the championship gives its place to the next" {
  with_server(() => {
    game = new_game(first_day: fall_2035, meets: [opener])
    (teams, members) = game.race_three_for_title()
    game.play_through("2035-08-16")
    game.leave(members[0])
    expect game.table() == "1. {teams[1]} 2 Q, 2. {teams[2]} 1 Q"

    game.play_through(title_day)
    expect game.starters_in(title_day) == seven_of_each([teams[1], teams[2]])
  })
}

test "a qualified squad that enters nobody isn't replaced" {
  with_server(() => {
    game = new_game(first_day: fall_2035, meets: [opener])
    (teams, members) = game.race_three_for_title()
    _ = game.enter(members[0], title_day, [])
    _ = game.enter(members[1], title_day, [1, 2, 3, 4])
    game.play_through(title_day)
    expect game.starters_in(title_day) == List.filled(4, teams[1])
    expect game.standings().body.starts_with(`{"final":true,"champions":[],`)
    expect game.table() == "1. {teams[0]} 3 Q, 2. {teams[1]} 2 Q, 3. {teams[2]} 1"
  })
}

test "a runner who needs rest misses the championship, and is told so if their squad qualified" {
  with_server(() => {
    game = new_game(first_day: fall_2035, meets: [opener])
    (teams, members) = game.race_three_for_title()
    game.play_through("2035-08-12")
    for member in members[1..] { _ = game.single_out(member, "intervals") }
    game.play_through("2035-08-17")
    for member in members[1..] {
      expect member.get("{game.path}/squad").json_at("runners.0.needs_rest") == "true"
    }

    game.play_through(title_day)
    expect game.starters_in(title_day).count(team => team == teams[1]) == 6
    expect game.verdicts_of(members[1], title_day)[0] == "needed_rest"
    expect game.verdicts_of(members[2], title_day) == List.filled(7, "not_qualified")
    expect members[2].get("{game.path}/squad").text_at("runners.0.latest.workout") == "rest"
  })
}

test "once the championship is canceled nobody is qualified, and a new one has its own cut" {
  with_server(() => {
    game = new_game(first_day: fall_2035, meets: [opener])
    (teams, _) = game.race_three_for_title()
    expect game.coach.delete("{game.path}/meets/{title_day}").status() == 204
    expect game.table() == "1. {teams[0]} 3, 2. {teams[1]} 2, 3. {teams[2]} 1"
    expect game.schedule_championship(title_day, "3").status() == 201
    expect game.table() == "1. {teams[0]} 3 Q, 2. {teams[1]} 2 Q, 3. {teams[2]} 1 Q"
  })
}

test "a leave that races the championship gives up its place just if it came first" {
  with_server(() => {
    game = new_game(first_day: fall_2035, meets: [opener])
    (teams, members) = game.race_three_for_title()
    game.play_through("2035-08-17")
    squad = game.squad_path(members[0])
    statuses = simulate(only: [], () => tasks.map_index(2, i => {
      if i == 0 { return members[0].delete(squad).status() }
      game.play(title_day).status()
    }))

    starters = game.starters_in(title_day)
    other = if starters.has(teams[0]) { teams[0] } else { teams[2] }
    expect statuses == [204, 200] and starters == seven_of_each([teams[1], other])
    expect game.table()
      == if other == teams[0] {
        "1. {teams[0]} 3 Q, 2. {teams[1]} 2 Q, 3. {teams[2]} 1"
      } else {
        "1. {teams[1]} 2 Q, 2. {teams[2]} 1 Q"
      }
  })
}

test "after an outage, the meet that was missed decides who starts the championship" {
  with_server(() => {
    game = new_game(first_day: fall_2035, meets: [opener])
    _ = game.enter_three_for_title()
    kill()
    wait(calendar.date("2035-08-20").start_of_day() - Clock.now())
    start([])
    wait(1m)

    back = Game { ..game, coach: log_in("coach") }
    teams = back.teams_in(opener)
    expect back.starters_in(title_day) == seven_of_each([teams[0], teams[1]])
    expect back.table() == "1. {teams[0]} 3 Q, 2. {teams[1]} 2 Q, 3. {teams[2]} 1"
    expect back.standings().json_at("final") == "true"
  })
}
