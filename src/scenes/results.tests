// A meet's results, and what its runners' logs say of it.
import json
import time
import server/scenarios { Reply, TestClient, day, wait }
import /src/calendar
import ./helpers {
  Game, fall_2035, group_json, log_in, new_game, opener, refusal_in, restart, saturday, seven,
  sunday, with_server,
}

with scenarios

// Reads a time such as 18:02.4.
fn tenths_in(reading: Str) -> Int {
  [minutes, seconds, tenths] = reading.replace(".", ":")
      .split(':')
      .filter_map(part => part.to_int())
    else panic("that isn't a time")
  minutes * 600 + seconds * 10 + tenths
}

// Ann enters seven runners, Bo six and Cy four. Returns those three members, once they've raced.
fn Game.run_three_team_meet(self) -> List<TestClient> {
  members = ["ann", "bo", "cy"].map(name => @add_member(name))
  _ = @schedule(saturday)
  _ = @enter(members[0], saturday, seven)
  _ = @enter(members[1], saturday, [5, 6, 7, 8, 9, 10])
  _ = @enter(members[2], saturday, [1, 2, 3, 4])
  @play_through(saturday)
  members
}

// Plays a week that ends in three days of intervals and a meet, and returns its results.
fn Game.race_sore(self, members: [TestClient], meet_day: time.Date) -> Reply {
  for (workout, days_before) in [("rest", 4), ("intervals", 0)] {
    for member in members {
      _ = @set_plan(member, [group_json("All", [1, 2, 3, 4, 5, 6, 7, 8, 9, 10], workout)])
    }

    @play_through("{meet_day.plus_days(-days_before) else panic("that's a date")}")
  }

  @coach.get("{@path}/meets/{meet_day}/results")
}

// The squad and number of a runner who dropped out after 2 km, and the number of a teammate who
// finished.
fn dropout_at_2_km(results: Reply) -> (Text, Int, Int)? {
  lists = json.parse(results.body)
  for dropout in lists.at("dropouts").items() {
    if dropout.at("splits").items().count() != 2 { continue }
    squad = dropout.at("squad").text()
    for finisher in lists.at("finishers").items() {
      if finisher.at("squad").text() == squad {
        return (squad, dropout.at("number").int(), finisher.at("number").int())
      }
    }
  }

  none
}

test "Saturday's meet is run and scored, without the team of four" {
  with_server(() => {
    game = new_game(meets: [saturday])
    (ann, bo, cy) = (game.add_member("ann"), game.add_member("bo"), game.add_member("cy"))
    _ = game.enter(ann, saturday, seven)
    _ = game.enter(bo, saturday, [1, 2, 3, 4])
    meet = "{game.path}/meets/{saturday}"
    wait(day * 5)
    expect refusal_in(cy.get("{meet}/results")) == "404 not_found"

    wait(9h)
    results = cy.get("{meet}/results")
    expect results.json_at("teams")
      == `[{"rank":1,"squad":"ann","score":15,"scorers":[1,2,3,4,5],"displacers":[6,7]}]`
    expect results.json_at("incomplete_teams") == `["bo"]`
    expect results.int_at("finishers.size") == 11 and results.int_at("finishers.10.place") == 11
    expect results.int_at("finishers.0.splits.size") == 5
    expect ann.get("{game.path}/squad").text_at("runners.6.latest.workout") == "race"
    expect ann.get("{game.path}/squad").text_at("runners.7.latest.workout") == "easy"

    expect refusal_in(game.enter(bo, saturday, [1, 2, 3, 4, 5])) == "409 meet_over"
    expect refusal_in(game.coach.delete(meet)) == "409 meet_over"
    expect log_in("ann").delete("/me").status() == 204
    wait(1m)
    expect cy.get("{meet}/results").body == results.body
  })
}

test "two teams are scored from the finishers' list, where a third team's scoring places are null" {
  with_server(() => {
    game = new_game()
    _ = game.run_three_team_meet()
    results = game.coach.get("{game.path}/meets/{saturday}/results")
    expect results.int_at("finishers.size") == 17 and results.json_at("dropouts") == "[]"
    expect results.json_at("incomplete_teams") == `["cy"]`

    var cards = Map<Text, List<Int>>(), next_place = 1
    for i in 0..17 {
      squad = results.text_at("finishers.{i}.squad")
      expect results.int_at("finishers.{i}.place") == i + 1
      if squad == "cy" {
        expect results.json_at("finishers.{i}.scoring_place") == "null"
        continue
      }

      expect results.int_at("finishers.{i}.scoring_place") == next_place
      cards.get_or_insert(squad, []).push(next_place)
      next_place += 1
    }

    teams = cards.map((squad, card) => (card[..5].sum(), card[5], squad, card)).sorted()
    expect teams.size == 2 and results.int_at("teams.size") == 2
    for i, (score, _, squad, card) in teams {
      expect results.json_at("teams.{i}")
        == json.object()
          .put("rank", i + 1)
          .put("squad", squad)
          .put("score", score)
          .put("scorers", card[..5])
          .put("displacers", card[5..])
          .finish()
    }
  })
}

test "finishers are listed by time, which is the sum of their splits and is in their own log" {
  with_server(() => {
    game = new_game()
    members = game.run_three_team_meet()
    results = game.coach.get("{game.path}/meets/{saturday}/results")
    var times = List<Int>(), seen = Set<(Text, Int)>()
    for i in 0..17 {
      finisher = "finishers.{i}"
      tenths = tenths_in(results.text_at("{finisher}.time"))
      expect tenths
        == [0, 1, 2, 3, 4].sum(km => tenths_in(results.text_at("{finisher}.splits.{km}")))
      expect results.json_at("{finisher}.seconds") == "{tenths / 10}.{tenths % 10}"

      (squad, number) = (results.text_at("{finisher}.squad"), results.int_at("{finisher}.number"))
      member = members[["ann", "bo", "cy"].find(squad) else panic("those are the squads")]
      log = member.get("{game.path}/squad/runners/{number}")
      expect log.text_at("name") == results.text_at("{finisher}.name")
      expect log.text_at("sessions.5.time") == results.text_at("{finisher}.time")
      times.push(tenths)
      seen.add((squad, number))
    }

    expect times.is_sorted() and seen.size == 17
  })
}

test "a fifth runner who comes to need rest is scratched, which costs the team its score" {
  with_server(() => {
    game = new_game(meets: [sunday])
    ann = game.add_member("ann")
    _ = game.enter(ann, sunday, [1, 2, 3, 4, 5])
    _ = game.single_out(ann, "intervals")
    game.play_through(sunday)

    results = ann.get("{game.path}/meets/{sunday}/results")
    expect results.int_at("finishers.size") == 4 and results.int_at("dropouts.size") == 0
    expect results.json_at("teams") == "[]"
    expect ann.get("{game.path}/squad").text_at("runners.0.latest.workout") == "rest"
    expect ann.get("{game.path}/meets/{sunday}/review").text_at("runners.0.verdict")
      == "needed_rest"
  })
}

test "a dropout's log has the kilometers that the results show for them, and no time" {
  with_server(() => {
    game = new_game(first_day: fall_2035, weeks: 26, meets: [opener])
    squad_names = ["ann", "bo", "cy", "di", "ed", "flo"]
    members = squad_names.map(name => game.add_member(name))
    saturdays = calendar.date("2035-08-18")
      .through(calendar.date("2036-01-26"))
      .filter(date => date.weekday() == 6)
    for date in saturdays {
      _ = game.schedule("{date}")
      for member in members { _ = game.enter(member, "{date}", seven) }
    }

    // Who drops out is luck, and about every other meet has a runner who does so after 2 km.
    for meet_day in saturdays {
      (name, dropout, finisher) = dropout_at_2_km(game.race_sore(members, meet_day)) else continue
      member = members[squad_names.find(name) else panic("those are the squads")]
      entry = "\{\"date\":\"{meet_day}\",\"workout\":\"race\",\"km\":2,\"was_chasing\":false}"
      squad = member.get("{game.path}/squad")
      expect squad.json_at("runners.{dropout - 1}.latest") == entry
      expect squad.int_at("runners.{finisher - 1}.latest.km") == 5

      log = "{game.path}/squad/runners/{dropout}"
      that_day = "sessions.{member.get(log).int_at("sessions.size") - 1}"
      expect member.get(log).json_at(that_day) == entry
      game.play_through("{meet_day.plus_days(7) else panic("that's a date")}")
      expect member.get(log).json_at(that_day) == entry
      restart()
      expect member.get(log).json_at(that_day) == entry
      return
    }

    panic("nobody dropped out after 2 km all season")
  })
}
