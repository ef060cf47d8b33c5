// Who may see and do what. These scenes find every route by themselves.
import server/access_test { Customer }
import server/request_search
import server/scenarios { anonymous }
import server/two_worlds
import ./helpers { group_json, new_game, saturday, seven, sunday, with_server }

with scenarios

// A customer is one school. The tests below find each route by themselves.
fn set_up_school(name: Str) -> Customer {
  game = new_game(name, weeks: 2)
  (member, spare) = (game.add_member("{name}1"), game.add_member("{name}2"))
  for workout in ["long", "tempo", "hills", "intervals", "easy"] {
    _ = game.set_plan(member, [group_json("{name} pack", [1, 2, 3, 4, 5, 6, 7, 8, 9, 10], workout)])
  }

  for date in [saturday, "2027-03-13"] {
    _ = game.schedule(date)
    _ = game.enter(member, date, [1, 2, 3, 4, 5])
  }

  _ = game.move_meet("2027-03-13", sunday)
  _ = game.move_meet(sunday, "2027-03-13")
  _ = game.schedule_championship("2027-03-14")
  _ = game.enter(member, "2027-03-14", [1, 2, 3, 4, 5])
  game.play_through(saturday)
  Customer {
    people: [game.coach, member],
    leavers: [(spare, game.coach.new_request("DELETE", game.squad_path(spare), ""))],
  }
}

// This runs in two worlds, and Ann changes her plan and lineup in only one. The test fails if any
// route then tells the others anything different.
test "neither a rival nor the coach can tell what a squad is planning" {
  set_time_limit(5m)
  two_worlds.run(with_server, worlds => {
    game = new_game(meets: [saturday])
    (ann, bo) = (game.add_member("ann"), game.add_member("bo"))
    _ = worlds.secretly(owner: ann, outsiders: [bo, game.coach, anonymous()], () => {
      _ = game.single_out(ann, "hills")
      game.enter(ann, saturday, [1, 2, 3, 4, 5])
    })
  })
}

// Ann trains her first runner into the ground in one world, and rests them in the other.
test "neither a rival nor the coach can tell how a squad's practices went" {
  set_time_limit(5m)
  two_worlds.run(with_server, worlds => {
    game = new_game()
    (bo, ann, cy) = (game.add_member("bo"), game.add_member("ann"), game.add_member("cy"))
    _ = worlds.secretly_either(
      owner: ann,
      outsiders: [bo, cy, game.coach, anonymous()],
      () => game.single_out(ann, "intervals"),
      () => game.single_out(ann, "rest"),
    )

    game.play_through("2027-03-05")
    worlds.also_get(["{game.path}/squad/runners/1"])
  })
}

// Ann's first runner needs rest by Sunday, whatever their traits, and was entered in only one
// world. So the same runners race in both, but her lineup and her review differ.
test "neither a rival nor the coach can tell what a squad's review says, or who was scratched" {
  set_time_limit(5m)
  two_worlds.run(with_server, worlds => {
    game = new_game(meets: [sunday])
    (ann, bo) = (game.add_member("ann"), game.add_member("bo"))
    _ = game.single_out(ann, "intervals")
    _ = game.enter(bo, sunday, [1, 2, 3, 4, 5])
    _ = worlds.secretly_either(
      owner: ann,
      outsiders: [bo, game.coach, anonymous()],
      () => game.enter(ann, sunday, [1, 2, 3, 4, 5, 6]),
      () => game.enter(ann, sunday, [2, 3, 4, 5, 6]),
    )

    game.play_through(sunday)
    for outsider in [bo, game.coach, anonymous()] {
      _ = outsider.delete("{game.path}/meets/{sunday}")
      _ = game.move_as(outsider, sunday, "2027-03-13")
    }

    worlds.also_get(["{game.path}/meets/{sunday}/review", "{game.path}/meets/{sunday}/results"])
  })
}

// Ann's first runner needs rest when the meet is moved, and she has a lineup in only one world.
test "moving a meet tells neither a rival nor the coach who is entered, or needs rest" {
  set_time_limit(5m)
  two_worlds.run(with_server, worlds => {
    game = new_game(meets: ["2027-03-13"])
    (ann, bo) = (game.add_member("ann"), game.add_member("bo"))
    _ = game.single_out(ann, "intervals")
    _ = worlds.secretly(owner: ann, outsiders: [bo, game.coach, anonymous()], () => {
      game.enter(ann, "2027-03-13", seven)
    })

    game.play_through(saturday)
    expect game.move_meet("2027-03-13", "2027-03-14").status() == 200
    for outsider in [bo, anonymous()] { _ = game.move_as(outsider, "2027-03-14", sunday) }
  })
}

// Ann has no points, and has a lineup for the championship in only one world.
test "neither a rival nor the coach can tell that a squad which didn't qualify was entered" {
  set_time_limit(5m)
  two_worlds.run(with_server, worlds => {
    game = new_game(meets: [saturday])
    (ann, bo) = (game.add_member("ann"), game.add_member("bo"))
    _ = game.schedule_championship(sunday)
    _ = game.single_out(bo, "easy")
    for date in [saturday, sunday] { _ = game.enter(bo, date, seven) }
    _ = worlds.secretly(owner: ann, outsiders: [bo, game.coach, anonymous()], () => {
      game.enter(ann, sunday, seven)
    })

    game.play_through(sunday)
    for outsider in [bo, game.coach, anonymous()] {
      _ = outsider.delete("{game.path}/meets/{sunday}")
      _ = game.move_as(outsider, sunday, "2027-03-13")
    }

    worlds.also_get(["{game.path}/meets/{sunday}/review", "{game.path}/meets/{sunday}/results"])
  })
}

test "each route keeps schools apart" {
  set_time_limit(5m)
  access_test.run(with_server, set_up_school, [
    :shared_input("POST /squads", "code"),

    // Someone who is removed from one season keeps their others, which may have the same people.
    :outlives_removal("GET /seasons"),
  ])
}

test "no sequence of requests breaks a rule" (seed: request_search.Seed) {
  set_time_limit(5m)
  request_search.run(with_server, seed, set_up_school)
}
