// Which names are allowed, and when a squad's is taken.
import json
import tasks
import server/scenarios { Reply, TestClient, wait }
import ./helpers {
  Game, fall_2035, group_json, new_game, opener, refusal_in, restart, saturday, seven, sign_up,
  with_server,
}

with scenarios

// Sets a plan whose two groups both have this name.
fn Game.name_two_groups(self, member: TestClient, name: Str) -> Reply {
  @set_plan(member, [
    group_json(name, [1, 2, 3, 4, 5], "easy"),
    group_json(name, [6, 7, 8, 9, 10], "easy"),
  ])
}

test "a name that others read can't be invisible, or have controls that rearrange their screen" {
  with_server(() => {
    (game, bo) = (new_game(), sign_up("bo"))
    for name in [
      "\u{ad}",
      "\u{3164}",
      "\u{2800}",
      "\u{1d159}",
      "\u{16fe4}",
      "\u{202e}slwO",
      "Owls\n1. Larks",
      "\u{1b}[2J",
    ] {
      meet = json.object().put("date", saturday).put("name", name).finish()
      expect refusal_in(game.join_as(bo, name)) == "400 bad_request"
      expect refusal_in(game.coach.post("{game.path}/meets", meet)) == "400 bad_request"
      expect refusal_in(bo.post("/seasons", json.object().put("name", name).finish()))
        == "400 bad_request"
    }
  })
}

test "a name has up to 60 characters, and only a group's may have a line break" {
  with_server(() => {
    (game, ann) = (new_game(first_day: fall_2035), sign_up("ann"))
    for name in ["a\nb", "a".repeat(61)] {
      expect refusal_in(game.join_as(ann, name)) == "400 bad_request"
    }

    expect game.join_as(ann, "a".repeat(60)).status() == 201
    for name in ["🦉".repeat(60), "a\nb"] { expect game.name_two_groups(ann, name).status() == 200 }
    for name in ["a".repeat(61), " "] {
      expect refusal_in(game.name_two_groups(ann, name)) == "400 bad_request"
    }
  })
}

test "a squad can't take a name that only differs from a rival's in ways that nobody can see" {
  with_server(() => {
    (game, bo) = (new_game(), sign_up("bo"))
    expect game.join_as(sign_up("ann"), "Night Owls").status() == 201
    for name in ["Night Owls\u{200b}", "Night  Owls", "Night\u{a0}Owls", "Night Ow\u{ad}ls"] {
      expect refusal_in(game.join_as(bo, name)) == "409 name_taken"
    }

    expect game.join_as(bo, "Night Owls ❤\u{fe0f}").text_at("name") == "Night Owls ❤\u{fe0f}"
  })
}

test "of two members who ask for one name at once, one gets it" {
  with_server(() => {
    game = new_game()
    rivals = [(sign_up("ann"), "Owls"), (sign_up("bo"), " owls")]
    statuses = simulate(only: [], () => {
      tasks.map_index(2, i => game.join_as(rivals[i].0, rivals[i].1).status())
    })

    expect statuses.sorted() == [201, 409]
  })
}

test "nobody can take the name of a squad that raced and left, not even its own member" {
  with_server(() => {
    game = new_game(first_day: fall_2035, weeks: 26, meets: [opener])
    (ann, bo) = (sign_up("ann"), sign_up("bo"))
    _ = game.join_as(ann, "Night Owls")
    _ = game.enter(ann, opener, seven)
    game.play_through(opener)
    results = game.coach.get("{game.path}/meets/{opener}/results")
    game.leave(ann)

    for name in ["Night Owls", "night  OWLS", "Night Ow\u{ad}ls"] {
      expect refusal_in(game.join_as(bo, name)) == "409 name_taken"
    }

    expect refusal_in(game.join_as(ann, "Night Owls")) == "409 name_taken"
    restart()
    expect refusal_in(game.join_as(ann, "Night Owls")) == "409 name_taken"
    expect game.join_as(ann, "Night Owls II").status() == 201
    expect ann.get("{game.path}/meets/{opener}/results").body == results.body
  })
}

test "a blank character or a space doesn't make a new name, beside a squad or once it's gone" {
  with_server(() => {
    game = new_game(first_day: fall_2035, meets: [opener])
    cy = sign_up("cy")
    squads = [(sign_up("ann"), "Owls"), (sign_up("bo"), "Night Owls")]
    for (member, name) in squads {
      expect game.join_as(member, name).status() == 201
      _ = game.enter(member, opener, seven)
    }

    if each(false, true) {
      game.play_through(opener)
      for (member, _) in squads { game.leave(member) }
    }

    for name in [
      "Owls\u{1d159}",
      "Ow\u{1d159}ls",
      "Owls\u{16fe4}",
      "Ow\u{200a}ls",
      "O wls",
      "NightOwls",
    ] {
      expect refusal_in(game.join_as(cy, name)) == "409 name_taken"
    }

    expect game.join_as(cy, "Owls 2").text_at("name") == "Owls 2"
  })
}

test "one runner's race holds a name in that season, though the account goes or is removed" {
  with_server(() => {
    game = new_game(first_day: fall_2035, weeks: 26, meets: [opener])
    (ann, bo) = (sign_up("ann"), sign_up("bo"))
    for (member, name) in [(ann, "Larks"), (bo, "Rooks")] {
      _ = game.join_as(member, name)
      _ = game.enter(member, opener, [1])
    }

    game.play_through(opener)
    expect ann.delete("/me").status() == 204
    expect game.coach.delete(game.squad_path(bo)).status() == 204
    wait(1m)
    season = game.coach.get(game.path)
    expect season.json_at("squads") == "[]"

    recoded = Game { ..game, code: season.text_at("code") }
    expect refusal_in(recoded.join_as(bo, "Larks")) == "409 name_taken"
    expect refusal_in(recoded.join_as(bo, "Rooks")) == "409 name_taken"
    expect new_game("other", fall_2035, weeks: 26, meets: [opener]).join_as(bo, "Larks").status()
      == 201
  })
}

test "the name of a squad that never started a race is free once it goes" {
  with_server(() => {
    game = new_game(first_day: fall_2035, weeks: 26, meets: [opener])
    (ann, bo) = (sign_up("ann"), sign_up("bo"))
    expect game.join_as(ann, "Wrens").status() == 201 and game.join_as(bo, "Jays").status() == 201
    expect game.enter(ann, opener, seven).status() == 200
    game.leave(ann)
    game.play_through(opener)
    game.leave(bo)
    expect game.join_as(bo, "Wrens").status() == 201 and game.join_as(ann, "Jays").status() == 201
  })
}
