// Deleting an account.
import server/scenarios { day, wait }
import ./helpers { game_with_meet_due, new_game, refusal_in, saturday, sign_up, with_server }

with scenarios

type Sent = right_password | wrong_password | no_password

test "an old session needs the password to delete the account" {
  with_server(() => {
    ann = sign_up("ann")
    wait(day)
    expect refusal_in(ann.delete("/me")) == "403 bad_password"
    expect ann.call("DELETE", "/me", `{"password":"ann password"}`).status() == 204
  })
}

test "a wrong password deletes nothing, even just after signing in" {
  with_server(() => {
    game = new_game()
    ann = game.add_member("ann")
    (season, squad) = (game.coach.get(game.path), ann.get("{game.path}/squad"))
    for body in [`{"password":"the wrong password"}`, `{"password":"x"}`] {
      expect refusal_in(game.coach.call("DELETE", "/me", body)) == "403 bad_password"
    }

    wait(1m)
    expect game.coach.get(game.path).body == season.body
    expect ann.get("{game.path}/squad").body == squad.body
    expect game.coach.delete("/me").status() == 204
  })
}

test "an account goes just with its password, or with none for ten minutes after signing in" {
  (sent, body, body_type) = each(
    (Sent.right_password, `{"password":"ann password"}`, scenarios.BodyType.json),
    (:right_password, "password=ann+password", :form),
    (:no_password, "", :json),
    (:no_password, `{}`, :json),
    (:no_password, `{"password":null}`, :json),
    (:wrong_password, `{"password":"Ann password"}`, :json),
    (:wrong_password, `{"password":""}`, :json),
    (:wrong_password, `{"password":12345678}`, :json),
    (:wrong_password, `{"password":false}`, :json),
    (:wrong_password, `{"password":["ann password"]}`, :json),
    (:wrong_password, `{"password":"bo password"}`, :form),
    (:wrong_password, `{"password":12345678}`, :form),
    (:wrong_password, `{"password":12345678}`, :text),
    (:wrong_password, "password=", :form),
  )

  with_server(() => {
    (ann, age) = (sign_up("ann"), each(0s, 9m, 11m))
    wait(age)
    reply = ann.call("DELETE", "/me", body, body_type)
    if sent is :right_password or (sent is :no_password and age < 10m) {
      expect reply.status() == 204
      expect refusal_in(ann.get("/seasons")) == "401 bad_key"
    } else {
      expect refusal_in(reply) == "403 bad_password"
      expect ann.get("/seasons").status() == 200
    }
  })
}

test "a coach who deletes their account takes their seasons, and a member just their squad" {
  with_server(() => {
    game = new_game()
    (ann, bo) = (game.add_member("ann"), game.add_member("bo"))
    expect refusal_in(ann.delete(game.path)) == "403 coach_only"
    expect ann.delete("/me").status() == 204
    wait(1m)
    expect bo.get(game.path).int_at("squads.size") == 1

    expect game.coach.delete("/me").status() == 204
    wait(1m)
    expect bo.get("/seasons").int_at("seasons.size") == 0
  })
}

test "a member who deletes their account while a meet is due is still in it, and then goes" {
  with_server(() => {
    (game, ann) = game_with_meet_due()
    expect ann.call("DELETE", "/me", `{"password":"ann password"}`).status() == 204
    wait(10m)
    expect game.coach.get("{game.path}/meets/{saturday}/results").int_at("teams.0.score") == 15
    expect game.coach.get(game.path).json_at("squads") == "[]"
  })
}
