// Joining a season, planning a squad's training, and leaving.
import json
import server/scenarios { Reply, TestClient, day, wait }
import ./helpers {
  fall_2035, game_with_meet_due, group_json, monday, new_game, opener, refusal_in, saturday, seven,
  sign_up, with_server,
}

with scenarios

fn fields_of(reply: Reply, path: Str) -> Text {
  json.parse(reply.json_at(path)).root().entries().map(field => "{field.name}").join(" ")
}

// The coach creates this many seasons, and the member joins each of them.
fn join_new_seasons(member: TestClient, coach: TestClient, count: Int) {
  for _ in 0..count {
    code = coach.post("/seasons", `{"name":"Fall"}`).text_at("code")
    joined = member.post("/squads", json.object().put("code", code).put("name", "Owls").finish())
    expect joined.status() == 201
  }
}

test "a member joins with the code, and gets ten runners" {
  with_server(() => {
    (game, ann) = (new_game(), sign_up("ann"))
    expect refusal_in(ann.get(game.path)) == "404 not_found"
    expect refusal_in(ann.post("/squads", `{"code":"guess","name":"Owls"}`)) == "404 not_found"

    squad = game.join_as(ann, "Owls")
    expect squad.status() == 201 and squad.int_at("runners.size") == 10
    expect ann.get("{game.path}/squad").body == squad.body
    expect ann.get("/seasons").text_at("seasons.0.squads.0.member") == "ann"
    expect not ann.get(game.path).contains(game.code)

    expect refusal_in(game.join_as(ann, "Larks")) == "409 already_joined"
    expect refusal_in(game.join_as(game.coach, "Larks")) == "409 already_joined"
    expect refusal_in(game.coach.get("{game.path}/squad")) == "403 members_only"
  })
}

test "a member has at most 20 squads" {
  with_server(() => {
    ann = sign_up("ann")
    for school in 0..5 { join_new_seasons(ann, sign_up("coach{school}"), count: 4) }
    expect refusal_in(new_game().join_as(ann, "Owls")) == "409 quota"
  })
}

test "deleting a season at once makes room in its coach's quota, and in its members'" {
  with_server(() => {
    (game, ann) = (new_game(first_day: fall_2035), sign_up("ann"))
    coaches = List.filled_by(4, i => sign_up("coach{i}"))
    for coach in coaches { join_new_seasons(ann, coach, count: 5) }
    expect refusal_in(coaches[0].post("/seasons", `{"name":"Sixth"}`)) == "409 quota"
    expect refusal_in(game.join_as(ann, "Owls")) == "409 quota"

    id = coaches[0].get("/seasons").text_at("seasons.0.id")
    expect coaches[0].delete("/seasons/{id}").status() == 204
    expect game.join_as(ann, "Owls").status() == 201
    expect coaches[0].post("/seasons", `{"name":"Sixth"}`).status() == 201
  })
}

test "a squad that joins late sees the earlier results, and has no past of its own" {
  with_server(() => {
    game = new_game(first_day: fall_2035, meets: [opener])
    owls = game.add_member("Owls")
    _ = game.enter(owls, opener, seven)
    game.play_through("2035-08-12")

    wrens = game.add_member("Wrens")
    meet = "{game.path}/meets/{opener}"
    results = wrens.get("{meet}/results")
    expect results.status() == 200 and results.body == owls.get("{meet}/results").body
    for page in [wrens.get("{meet}/review"), wrens.get("{meet}/lineup")] {
      expect page.status() == 200 and page.body == `{"runners":[]}`
    }

    expect not wrens.get("{game.path}/squad").json_at("runners").contains("latest")
    expect wrens.get("{game.path}/squad/runners/1").json_at("sessions") == "[]"
    expect game.table() == "1. Owls 1"

    game.play_through("2035-08-13")
    log = wrens.get("{game.path}/squad/runners/1")
    expect log.int_at("sessions.size") == 1 and log.text_at("sessions.0.date") == "2035-08-13"
    expect log.text_at("sessions.0.workout") == "easy" and log.int_at("sessions.0.km") == 6
  })
}

test "a join that's repeated under one key gets its first reply, and doesn't bring a squad back" {
  with_server(() => {
    (game, ann) = (new_game(first_day: fall_2035), sign_up("ann"))
    keyed = ann.with_header("idempotency-key", "k1")
    first = game.join_as(keyed, "Owls")
    game.leave(ann)

    repeat = game.join_as(keyed, "Owls")
    expect repeat.status() == 201 and repeat.body == first.body
    expect refusal_in(ann.get(game.path)) == "404 not_found"
    expect game.coach.get(game.path).json_at("squads") == "[]"
  })
}

test "a member can leave and come back, but one whom the coach removes needs a new code" {
  with_server(() => {
    game = new_game()
    (ann, bo) = (game.add_member("ann"), game.add_member("bo"))
    path = game.squad_path(ann)
    expect refusal_in(bo.delete(path)) == "403 coach_only"
    expect ann.delete(path).status() == 204 and game.join_as(ann, "ann").status() == 201

    expect game.coach.delete(path).status() == 204
    expect refusal_in(game.coach.delete(path)) == "404 not_found"
    expect refusal_in(ann.get(game.path)) == "404 not_found"
    expect refusal_in(game.join_as(ann, "ann")) == "404 not_found"
    expect ann.get("/seasons").int_at("seasons.size") == 0
  })
}

test "a squad that's entered in a meet that's due can't leave or be removed until it's been run" {
  with_server(() => {
    (game, ann) = game_with_meet_due(weeks: 1)
    squad = game.squad_path(ann)
    for caller in [ann, game.coach] { expect refusal_in(caller.delete(squad)) == "409 day_in_play" }

    wait(day)
    expect ann.get("{game.path}/meets/{saturday}/results").int_at("teams.0.score") == 15
    expect ann.get(game.path).json_at("next_day") == "null" and ann.delete(squad).status() == 204
  })
}

test "a member sets their own squad's groups and workouts" {
  with_server(() => {
    game = new_game()
    (ann, bo) = (game.add_member("ann"), game.add_member("bo"))
    expect game.single_out(ann, "hills").status() == 200
    expect ann.get("{game.path}/squad/plan").text_at("groups.0.week.friday") == "hills"
    expect ann.get("{game.path}/squad").text_at("runners.1.group") == "Pack"
    expect bo.get("{game.path}/squad").text_at("runners.1.group") == "Everyone"

    expect refusal_in(game.single_out(game.coach, "hills")) == "403 members_only"
    expect refusal_in(game.single_out(ann, "race")) == "400 bad_request"
    expect refusal_in(game.set_plan(ann, [group_json("Few", [1, 2], "easy")])) == "400 bad_request"
    expect refusal_in(game.set_plan(ann, [group_json("Odd", [0, 11], "easy")])) == "400 bad_request"
  })
}

test "a member is told how their runners feel and what they ran, and nothing else about them" {
  with_server(() => {
    game = new_game()
    ann = sign_up("ann")
    told = "number name group energy legs needs_rest"
    expect fields_of(game.join_as(ann, "Owls"), "runners.0") == told

    game.play_through(monday)
    squad = ann.get("{game.path}/squad")
    expect fields_of(squad, "runners.0") == "{told} latest"
    expect fields_of(squad, "runners.0.latest") == "date workout km time seconds was_chasing"
  })
}
