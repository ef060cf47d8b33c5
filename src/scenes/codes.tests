// The code that members join a season with.
import tasks
import server/scenarios { Reply, TestClient, anonymous, day, set_disk_fault, wait }
import ./helpers {
  Game, fall_2035, game_with_meet_due, new_game, opener, refusal_in, restart, saturday, sign_up,
  with_server,
}

with scenarios

fn Game.change_code(self, caller: TestClient) -> Reply { caller.call("POST", "{@path}/code", "") }

// The ways in which a member may type or paste a code.
fn forms_of(code: Str) -> List<Text> {
  [code.upper_ascii(), " {code} ", "{code}\n", "\r\n\t{code.upper_ascii()}\u{a0}"]
}

// A member's season, runners, plan and lineup for the opener.
fn Game.seen_by(self, member: TestClient) -> List<Text> {
  ["", "/squad", "/squad/plan", "/meets/{opener}/lineup"].map(
    page => member.get("{@path}{page}").body
  )
}

test "the coach changes the code, and the old one is then like any unknown one" {
  with_server(() => {
    game = new_game(first_day: fall_2035, weeks: 26, meets: [opener])
    ann = game.add_member("ann")
    game.leave(ann)
    expect game.coach.get(game.path).text_at("code") == game.code

    season = game.change_code(game.coach)
    expect season.status() == 200 and season.text_at("code") != game.code
    expect game.coach.get(game.path).body == season.body

    unknown = Game { ..game, code: "guess" }.join_as(ann, "ann")
    expect refusal_in(unknown) == "404 not_found"
    expect game.join_as(ann, "ann").body == unknown.body
    restart()
    expect refusal_in(game.join_as(ann, "ann")) == "404 not_found"
    expect Game { ..game, code: season.text_at("code") }.join_as(ann, "ann").status() == 201
  })
}

test "a code works in capitals and with space around it, until it's changed" {
  with_server(() => {
    game = new_game(first_day: fall_2035, meets: [opener])
    late = sign_up("late")
    for i, code in forms_of(game.code) {
      expect Game { ..game, code }.join_as(sign_up("member{i}"), "Squad {i}").status() == 201
    }

    for code in forms_of(game.code[..15]) + forms_of("") {
      expect refusal_in(Game { ..game, code }.join_as(late, "Late")) == "404 not_found"
    }

    expect game.coach.get(game.path).text_at("code") == game.code.lower_ascii()
    expect game.change_code(game.coach).status() == 200
    for code in forms_of(game.code) {
      expect refusal_in(Game { ..game, code }.join_as(late, "Late")) == "404 not_found"
    }
  })
}

test "a code may be padded to 64 bytes, but has no space inside it" {
  with_server(() => {
    (game, bo) = (new_game(first_day: fall_2035), sign_up("bo"))
    padded = Game { ..game, code: game.code + " ".repeat(48) }
    expect padded.join_as(sign_up("ann"), "Owls").status() == 201

    too_long = Game { ..game, code: game.code + " ".repeat(49) }
    expect refusal_in(too_long.join_as(bo, "Wrens")) == "400 bad_request"

    split = Game { ..game, code: "{game.code[..8]} {game.code[8..]}" }
    expect refusal_in(split.join_as(bo, "Wrens")) == "404 not_found"
  })
}

test "only the coach changes the code, and nothing that a member sees changes with it" {
  with_server(() => {
    game = new_game(first_day: fall_2035, weeks: 26, meets: [opener])
    members = [game.add_member("ann"), game.add_member("bo")]
    for i, member in members {
      expect game.single_out(member, "hills").status() == 200
      expect game.enter(member, opener, [i + 1]).status() == 200
    }

    expect refusal_in(game.change_code(members[0])) == "403 coach_only"
    expect refusal_in(game.change_code(sign_up("cy"))) == "404 not_found"
    expect refusal_in(game.change_code(anonymous())) == "401 bad_key"
    expect game.coach.get(game.path).text_at("code") == game.code

    before = members.map(member => game.seen_by(member))
    expect game.change_code(game.coach).int_at("squads.size") == 2
    expect members.map(member => game.seen_by(member)) == before
    for member in members { expect member.get(game.path).json_at("code") == "null" }
  })
}

test "the code can be changed while a day is due, and once the season is over" {
  with_server(() => {
    (game, ann) = game_with_meet_due(weeks: 1)
    while_due = game.change_code(game.coach)
    expect while_due.text_at("next_day") == saturday and while_due.text_at("code") != game.code

    wait(day)
    expect ann.get("{game.path}/meets/{saturday}/results").int_at("teams.0.score") == 15
    once_over = game.change_code(game.coach)
    expect once_over.json_at("next_day") == "null"
    expect once_over.text_at("code") != while_due.text_at("code")
  })
}

test "a join that races a change of code is either listed in its reply or refused" {
  with_server(() => {
    (game, ann) = (new_game(), sign_up("ann"))
    replies = simulate(only: [], () => tasks.map_index(2, i => {
      if i == 0 { game.join_as(ann, "Owls") } else { game.change_code(game.coach) }
    }))

    expect (replies[0].status(), replies[1].int_at("squads.size")) is (201, 1) | (404, 0)
    expect game.coach.get(game.path).body == replies[1].body
  })
}

test "a change of code that's repeated under one key isn't made twice, and its reply isn't kept" {
  with_server(() => {
    game = new_game()
    coach = game.coach.with_header("idempotency-key", "leak")
    code = game.change_code(coach).text_at("code")
    expect refusal_in(game.change_code(coach)) == "409 already_done"
    expect game.coach.get(game.path).text_at("code") == code
  })
}

test "a change of code that can't be saved is refused, and works once there's room" {
  with_server(() => {
    game = new_game()
    set_disk_fault(:full)
    expect refusal_in(game.change_code(game.coach)) == "507 full"
    expect game.coach.get(game.path).text_at("code") == game.code

    set_disk_fault(:ok)
    wait(1m)
    expect game.change_code(game.coach).text_at("code") != game.code
  })
}
