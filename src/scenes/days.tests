// Playing days, by the clock or early.
import tasks
import server/scenarios { day, kill, start, wait }
import ./helpers {
  game_on_meet_morning, monday, new_game, refusal_in, saturday, sign_up, with_server,
}

with scenarios

test "each evening the runners do the day's workout, and get a time" {
  with_server(() => {
    game = new_game()
    ann = game.add_member("ann")
    _ = game.single_out(ann, "tempo")
    wait(8h)
    expect ann.get("{game.path}/squad/runners/1").int_at("sessions.size") == 0

    wait(1h)
    squad = ann.get("{game.path}/squad")
    expect squad.text_at("runners.0.latest.date") == monday
    expect squad.text_at("runners.0.latest.workout") == "tempo"
    expect "18:00" < squad.text_at("runners.0.latest.time") < "24:00"
    expect squad.text_at("runners.1.latest.workout") == "easy"

    wait(day)
    expect ann.get("{game.path}/squad/runners/1").json_at("sessions.0")
      == squad.json_at("runners.0.latest")
    expect ann.get("{game.path}/squad").text_at("runners.0.energy") == "normal"
    expect refusal_in(ann.get("{game.path}/squad/runners/11")) == "404 not_found"
  })
}

test "days that were missed in an outage are played in order, up to the season's end" {
  with_server(() => {
    game = new_game(weeks: 1)
    ann = game.add_member("ann")
    kill()
    wait(day * 9)
    start([])
    wait(1m)

    log = ann.get("{game.path}/squad/runners/1")
    expect log.int_at("sessions.size") == 7
    for i in 0..7 {
      expect log.text_at("sessions.{i}.date") == "2027-03-0{i + 1}"
    }

    expect ann.get(game.path).json_at("next_day") == "null"
    expect refusal_in(game.single_out(ann, "easy")) == "409 season_over"
    expect refusal_in(game.join_as(sign_up("bo"), "Late")) == "409 season_over"
  })
}

test "a day that the coach plays early isn't played again, by them or by the clock" {
  with_server(() => {
    game = new_game()
    ann = game.add_member("ann")
    expect refusal_in(game.play_as(ann, monday)) == "403 coach_only"
    expect game.play(monday).status() == 200
    expect refusal_in(game.play(monday)) == "409 not_next_day"
    wait(day)
    expect ann.get("{game.path}/squad/runners/1").int_at("sessions.size") == 1
    wait(10h)
    expect ann.get("{game.path}/squad/runners/1").int_at("sessions.size") == 2
  })
}

test "of two requests at once to play a day, one plays it" {
  with_server(() => {
    game = new_game()
    ann = game.add_member("ann")
    statuses = simulate(only: [], () => tasks.map_index(2, _ => game.play(monday).status()))
    expect statuses.sorted() == [200, 409]
    expect ann.get("{game.path}/squad/runners/1").int_at("sessions.size") == 1
  })
}

test "a day that the coach plays just as it falls due is played once" {
  with_server(() => {
    game = new_game()
    ann = game.add_member("ann")
    wait(game.time_until_due() - each(1ms, 0ms))
    status = simulate(only: [], () => game.play(monday).status())
    wait(1s)
    expect status is 200 | 409 and ann.get(game.path).text_at("next_day") == "2027-03-02"
    expect ann.get("{game.path}/squad/runners/1").int_at("sessions.size") == 1
  })
}

test "the reply to a day that's played early isn't kept for a repeat, since it lists every squad" {
  with_server(() => {
    game = new_game()
    _ = game.add_member("ann")
    coach = game.coach.with_header("idempotency-key", "monday")
    expect game.play_as(coach, monday).text_at("squads.0.member") == "ann"
    expect game.coach.delete(game.path).status() == 204

    expect refusal_in(game.play_as(coach, monday)) == "409 already_done"
  })
}

// Inside `simulate`, each write and sync in turn meets a crash, a power loss or a bad disk.
test "whatever fails, a meet's day is played once and in full" {
  set_time_limit(5m)
  with_server(() => {
    (game, ann) = game_on_meet_morning()
    wait(game.time_until_due() - 1s)

    results = "{game.path}/meets/{saturday}/results"
    seen = simulate(() => {
      wait(2s)
      ann.get(results)
    })

    wait(5m)
    expect ann.get(results).int_at("teams.0.score") == 15
    expect ann.get("{game.path}/squad/runners/1").int_at("sessions.size") == 6
    if seen.end is :status(200) { expect ann.get(results).body == seen.body }
  })
}
