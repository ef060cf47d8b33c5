// Scheduling meets, and entering runners in them.
import tasks
import server/scenarios
import ./helpers {
  fall_2035, game_on_meet_morning, new_game, opener, refusal_in, saturday, with_server,
}

with scenarios

test "the coach schedules meets on the season's remaining weekends" {
  with_server(() => {
    game = new_game(weeks: 2)
    ann = game.add_member("ann")
    expect refusal_in(ann.post("{game.path}/meets", `{"date":"2027-03-06","name":"Mine"}`))
      == "403 coach_only"
    expect refusal_in(game.schedule("2027-03-05")) == "400 not_a_weekend"
    for date in ["2027-02-28", "2027-03-20"] {
      expect refusal_in(game.schedule(date)) == "400 not_in_season"
    }

    expect game.schedule("2027-03-14").status() == 201 and game.schedule(saturday).status() == 201
    expect refusal_in(game.schedule(saturday)) == "409 date_taken"
    expect ann.get("{game.path}/meets").text_at("meets.0.date") == saturday
  })
}

test "a meet's course is flat unless it's given, and has to be a known one" {
  with_server(() => {
    game = new_game(first_day: fall_2035)
    meet = game.schedule(opener)
    expect meet.status() == 201 and meet.text_at("course") == "flat"

    muddy = `{"date":"2035-08-12","name":"Invitational","course":"muddy"}`
    expect refusal_in(game.coach.post("{game.path}/meets", muddy)) == "400 bad_request"
    expect game.coach.get("{game.path}/meets").json_at("meets") == "[{meet.body}]"
  })
}

test "a lineup is up to seven different runners, and goes when its meet is canceled" {
  with_server(() => {
    game = new_game()
    ann = game.add_member("ann")
    expect refusal_in(game.enter(ann, saturday, [1])) == "404 not_found"

    _ = game.schedule(saturday)
    expect refusal_in(game.enter(ann, saturday, [1, 2, 3, 4, 5, 6, 7, 8])) == "400 bad_request"
    expect refusal_in(game.enter(ann, saturday, [1, 1])) == "400 bad_request"
    expect refusal_in(game.enter(ann, saturday, [11])) == "400 bad_request"
    expect game.enter(ann, saturday, [10, 2, 3, 4, 5, 6, 7]).status() == 200

    meet = "{game.path}/meets/{saturday}"
    expect ann.get("{meet}/lineup").json_at("runners") == "[10,2,3,4,5,6,7]"
    expect refusal_in(ann.delete(meet)) == "403 coach_only"
    expect game.coach.delete(meet).status() == 204
    _ = game.schedule(saturday)
    expect ann.get("{meet}/lineup").json_at("runners") == "[]"
  })
}

test "a runner who needs rest can't be entered until they've recovered" {
  with_server(() => {
    game = new_game(meets: ["2027-03-20"])
    ann = game.add_member("ann")
    _ = game.single_out(ann, "intervals")
    game.play_through(saturday)
    expect ann.get("{game.path}/squad").json_at("runners.0.needs_rest") == "true"
    refused = game.enter(ann, "2027-03-20", [2, 1])
    expect refusal_in(refused) == "409 needs_rest"
    expect refused.text_at("message") == "runner 1 needs rest"

    _ = game.single_out(ann, "easy")
    game.play_through("2027-03-11")
    expect game.enter(ann, "2027-03-20", [2, 1]).status() == 200
  })
}

test "a lineup that races the meet is either refused or run" {
  with_server(() => {
    (game, ann) = game_on_meet_morning(runners: [])
    statuses = simulate(only: [], () => tasks.map_index(2, i => {
      if i == 0 { return game.enter(ann, saturday, [1]).status() }
      game.play(saturday).status()
    }))

    finishers = ann.get("{game.path}/meets/{saturday}/results").int_at("finishers.size")
    expect (statuses[0], statuses[1], finishers) is (200, 200, 1) | (409, 200, 0)
  })
}
