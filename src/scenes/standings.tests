// The points that ordinary meets earn.
import server/scenarios { anonymous, wait }
import ./helpers { fall_2035, new_game, opener, refusal_in, seven, sign_up, with_server }

with scenarios

test "three teams earn 3, 2 and 1, as everyone in the season sees, and a team of four nothing" {
  with_server(() => {
    game = new_game(first_day: fall_2035, meets: [opener])
    (members, di) = (game.enter_three(), game.add_member("di"))
    _ = game.enter(di, opener, [1, 2, 3, 4])
    expect game.standings().body == `{"final":false,"champions":[],"squads":[]}`

    game.play_through(opener)
    standings = game.standings()
    expect standings.int_at("squads.size") == 3 and game.teams_in(opener).size == 3
    for i, team in game.teams_in(opener) {
      earned = "\{\"date\":\"{opener}\",\"points\":{3 - i}}"
      line = "\"rank\":{i + 1},\"squad\":\"{team}\",\"points\":{3 - i},\"qualified\":false"
      expect standings.json_at("squads.{i}") == "\{{line},\"meets\":[{earned}]}"
    }

    path = "{game.path}/standings"
    for member in members.values() + [di] { expect member.get(path).body == standings.body }
    expect refusal_in(sign_up("ed").get(path)) == "404 not_found"
    expect refusal_in(anonymous().get(path)) == "401 bad_key"
  })
}

test "a squad that goes in any way drops out of the standings, and the others keep their points" {
  with_server(() => {
    game = new_game(first_day: fall_2035, meets: [opener])
    members = game.enter_three()
    game.play_through(opener)
    [first, second, third] = game.teams_in(opener) else panic("three teams were scored")
    leaver = members.get(second) else panic("that's one of them")
    match each("leaves", "is removed", "deletes their account") {
      "leaves" => game.leave(leaver)
      "is removed" => expect game.coach.delete(game.squad_path(leaver)).status() == 204
      else => expect leaver.delete("/me").status() == 204
    }

    wait(1m)
    expect game.table() == "1. {first} 3, 2. {third} 1"
  })
}

test "the standings count just their own season's meets, and list all of those by date" {
  with_server(() => {
    game = new_game(first_day: fall_2035, meets: [opener])
    other = new_game("other", fall_2035, weeks: 26, meets: [opener])
    ann = game.add_member("ann")
    _ = other.join_as(ann, "ann")
    dates = [opener, "2035-08-18", "2035-08-25", "2035-09-01", "2035-09-08", "2035-09-15"]
    for date in reverse dates[1..] { _ = game.schedule(date) }
    for date in dates { _ = game.enter(ann, date, seven) }
    game.play_through("2035-11-15")

    standings = game.standings()
    expect game.table() == "1. ann 5" and other.table() == ""
    expect standings.json_at("final") == "false" and standings.int_at("squads.0.meets.size") == 6
    for i, date in dates { expect standings.text_at("squads.0.meets.{i}.date") == date }
  })
}
