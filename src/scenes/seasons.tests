// Creating and deleting a season.
import json
import tasks
import server/scenarios { day, wait }
import ./helpers {
  Game, fall_2035, game_on_meet_morning, monday, new_game, refusal_in, saturday, sign_up,
  wait_with_full_disk, with_server,
}

with scenarios

// The season's rows in every table, as a restart would find them.
fn Game.rows(self) -> List<scenarios.StoredRow> {
  scenarios.stored_rows().filter(row => row.key.contains(@path.trim_prefix("/seasons/")))
}

test "a coach creates a season" {
  with_server(() => {
    coach = sign_up("coach")
    season = coach.post("/seasons", `{"name":"Fall","time_zone":"America/Chicago"}`)
    expect season.status() == 201
    expect season.text_at("last_day") == "2027-06-06"
    expect season.text_at("plays_at").starts_with("2027-03-02T00:00:00")

    for bad in [`"time_zone":"Mars"`, `"first_day":"2027-02-28"`, `"weeks":0`, `"weeks":27`] {
      expect refusal_in(coach.post("/seasons", "\{\"name\":\"Fall\",{bad}}")) == "400 bad_request"
    }

    for _ in 0..4 {
      expect coach.post("/seasons", `{"name":"Fall"}`).status() == 201
    }

    expect refusal_in(coach.post("/seasons", `{"name":"Fall"}`)) == "409 quota"
  })
}

test "seasons are listed oldest first, whether the caller coaches them or has joined them" {
  with_server(() => {
    first = new_game(first_day: fall_2035)
    (second, third) = (new_game("ann"), new_game("other"))
    ann = second.coach
    for game in [third, first] { expect game.join_as(ann, "Owls").status() == 201 }

    list = ann.get("/seasons")
    expect list.int_at("seasons.size") == 3
    for i, game in [first, second, third] {
      expect "/seasons/{list.text_at("seasons.{i}.id")}" == game.path
      expect list.json_at("seasons.{i}.code") == if i == 1 { json.quote(game.code) } else { "null" }
    }
  })
}

test "whatever fails, a season that's being deleted is whole or gone, and another loses nothing" {
  set_time_limit(5m)
  with_server(() => {
    (game, ann) = game_on_meet_morning()
    game.play_through(saturday)
    other = new_game("other")
    _ = other.join_as(ann, "ann")
    other.play_through(monday)
    (rows, other_rows) = (game.rows(), other.rows())
    expect rows.size == 12 and other_rows.size == 3

    reply = simulate(() => {
      deletion = game.coach.delete(game.path)
      wait(1s)
      deletion
    })

    wait(1m)
    is_gone = ann.get(game.path).status() == 404
    if reply.end is :status(204) { expect is_gone }
    expect game.rows() == if is_gone { [] } else { rows }
    expect other.rows() == other_rows
  })
}

test "a season is deleted while its days are due, and another's days are then played" {
  with_server(() => {
    (game, other) = (new_game(), new_game("other"))
    ann = game.add_member("ann")
    _ = other.join_as(ann, "ann")
    wait_with_full_disk(day * 3)
    expect refusal_in(game.single_out(ann, "easy")) == "409 day_in_play"

    path = each(game.path, "/me")
    body = if path == "/me" { `{"password":"coach password"}` } else { "" }
    expect game.coach.call("DELETE", path, body).status() == 204
    wait(1m)
    expect refusal_in(ann.get(game.path)) == "404 not_found"
    expect game.rows().is_empty()

    log = ann.get("{other.path}/squad/runners/1")
    expect log.int_at("sessions.size") == 3
    for i in 0..3 {
      expect log.text_at("sessions.{i}.date") == "2027-03-0{i + 1}"
    }
  })
}

test "a join, a day and a deleted account that race a season's deletion leave nothing behind" {
  with_server(() => {
    game = new_game()
    (ann, bo) = (game.add_member("ann"), sign_up("bo"))
    statuses = simulate(only: [], () => tasks.map_index(4, i => match i {
      0 => game.coach.delete(game.path).status()
      1 => ann.delete("/me").status()
      2 => game.join_as(bo, "bo").status()
      else => game.play(monday).status()
    }))

    expect statuses is [204, 204, 201 | 404, 200 | 404]
    expect bo.get("/seasons").json_at("seasons") == "[]"
    wait(1m)
    expect game.rows().is_empty()
  })
}
