// What the scenes in this folder share. They run the real server on a simulated network, disk and
// clock, and each starts on Monday 2027-03-01, just after 09:00 UTC.
import json
import time
import server/scenarios {
  Reply, TestClient, anonymous, as_user, day, kill, set_disk_fault, start, wait,
}
import /src/main

// Today, and the first weekend of a season that starts then. Its days fall due as a scene waits.
pub const monday = "2027-03-01"
pub const saturday = "2027-03-06"
pub const sunday = "2027-03-07"

// A Friday that's years ahead, and the first two Saturdays of a season that starts then.
pub const fall_2035 = "2035-08-10"
pub const opener = "2035-08-11"
pub const title_day = "2035-08-18"

// A full lineup.
pub const seven = [1, 2, 3, 4, 5, 6, 7]

// ## The server and its callers

pub fn with_server(scenario: fn()) { scenarios.run(main.main, scenario) }

pub fn restart() {
  kill()
  start([])
}

// This holds up the days that fall due. When it returns, the server hasn't yet tried them again.
pub fn wait_with_full_disk(length: Duration) {
  set_disk_fault(:full)
  wait(length)
  set_disk_fault(:ok)
}

pub fn sign_up(name: Str) -> TestClient {
  as_user(name).with_login(anonymous().post("/join", "name={name}&password={name}+password", :form))
}

pub fn log_in(name: Str) -> TestClient {
  as_user(name)
    .with_login(anonymous().post("/login", "name={name}&password={name}+password", :form))
}

// A refusal's status and code, as in "409 date_taken".
pub fn refusal_in(reply: Reply) -> Text { "{reply.status()} {reply.text_at("error")}" }

// ## A season and its days

// A season, and its real coach.
pub data Game { coach: TestClient, path: Text, code: Text }

// Signs a coach up, who creates a season in UTC. Without a `first_day`, it starts today.
pub fn new_game(
  coach_name: Str = "coach",
  first_day: Str? = none,
  weeks: Int = 14,
  meets: [Str] = [],
) -> Game {
  coach = sign_up(coach_name)
  var fall = json.object().put("name", "Fall of {coach_name}").put("weeks", weeks)
  if first_day is some(date) { fall = fall.put("first_day", date) }
  season = coach.post("/seasons", fall.finish())
  game = Game { coach, path: "/seasons/{season.text_at("id")}", code: season.text_at("code") }
  for date in meets { expect game.schedule(date).status() == 201 }
  game
}

pub fn Game.play_as(self, caller: TestClient, date: Str) -> Reply {
  caller.post("{@path}/days", json.object().put("date", date).finish())
}

pub fn Game.play(self, date: Str) -> Reply { @play_as(@coach, date) }

// Has the coach play each day up to and including this one.
pub fn Game.play_through(self, last: Str) {
  var next = @coach.get(@path).text_at("next_day")
  while next <= last {
    season = @play(next)
    expect season.status() == 200
    if next == last { return }
    next = season.text_at("next_day")
  }
}

pub fn Game.time_until_due(self) -> Duration {
  plays_at = time.parse(@coach.get(@path).text_at("plays_at")) else panic("that's a time")
  plays_at - Clock.now()
}

// ## Squads

pub fn Game.join_as(self, member: TestClient, squad_name: Str) -> Reply {
  member.post("/squads", json.object().put("code", @code).put("name", squad_name).finish())
}

// Signs someone up, and gives them a squad of the same name.
pub fn Game.add_member(self, name: Str) -> TestClient {
  member = sign_up(name)
  expect @join_as(member, name).status() == 201
  member
}

pub fn Game.squad_path(self, member: TestClient) -> Text {
  "{@path}/squads/{member.get("{@path}/squad").text_at("id")}"
}

pub fn Game.leave(self, member: TestClient) {
  expect member.delete(@squad_path(member)).status() == 204
}

// A group that does one workout every day.
pub fn group_json(name: Str, runners: [Int], workout: Str) -> Text {
  days = "monday tuesday wednesday thursday friday saturday sunday".words()
  week = days.map(each => "\"{each}\":\"{workout}\"").join(",")
  "\{\"name\":{json.quote(name)},\"runners\":{json.encode(runners)},\"week\":\{{week}}}"
}

pub fn Game.set_plan(self, member: TestClient, groups: [Text]) -> Reply {
  member.put("{@path}/squad/plan", "\{\"groups\":[{groups.join(",")}]}")
}

// Runner 1 does this workout every day, and the others jog.
pub fn Game.single_out(self, member: TestClient, workout: Str) -> Reply {
  @set_plan(member, [
    group_json("Solo", [1], workout),
    group_json("Pack", [2, 3, 4, 5, 6, 7, 8, 9, 10], "easy"),
  ])
}

// ## Meets

pub fn Game.schedule(self, date: Str) -> Reply {
  @coach.post("{@path}/meets", json.object().put("date", date).put("name", "Invitational").finish())
}

// `qualifiers` is JSON, so that it can be of the wrong type.
pub fn Game.schedule_championship(self, date: Str, qualifiers: Str = "2") -> Reply {
  meet = "\{\"date\":\"{date}\",\"name\":\"State\",\"qualifiers\":{qualifiers}}"
  @coach.post("{@path}/meets", meet)
}

pub fn Game.move_as(self, caller: TestClient, from: Str, to: Str) -> Reply {
  caller.post("{@path}/meets/{from}/move", json.object().put("date", to).finish())
}

pub fn Game.move_meet(self, from: Str, to: Str) -> Reply { @move_as(@coach, from, to) }

pub fn Game.enter(self, member: TestClient, date: Str, runners: [Int]) -> Reply {
  member.put("{@path}/meets/{date}/lineup", "\{\"runners\":{json.encode(runners)}}")
}

// ## What came of them

// The scored teams of a meet, best first.
pub fn Game.teams_in(self, date: Str) -> List<Text> {
  results = @coach.get("{@path}/meets/{date}/results")
  List.filled_by(results.int_at("teams.size"), i => results.text_at("teams.{i}.squad"))
}

// The squad of each runner who started a meet, by name.
pub fn Game.starters_in(self, date: Str) -> List<Text> {
  results = @coach.get("{@path}/meets/{date}/results")
  ["finishers", "dropouts"]
    .flat_map(list => {
      List.filled_by(results.int_at("{list}.size"), i => results.text_at("{list}.{i}.squad"))
    })
    .sorted()
}

pub fn seven_of_each(squads: [Str]) -> List<Text> {
  squads.sorted().flat_map(squad => List.filled(7, "{squad}"))
}

pub fn Game.verdicts_of(self, member: TestClient, date: Str) -> List<Text> {
  review = member.get("{@path}/meets/{date}/review")
  List.filled_by(review.int_at("runners.size"), i => review.text_at("runners.{i}.verdict"))
}

pub fn Game.standings(self) -> Reply { @coach.get("{@path}/standings") }

// The standings' lines, as in "1. ann 3 Q, 2. bo 2", where a Q is `qualified`.
pub fn Game.table(self) -> Text {
  lines = json.parse(@standings().body).at("squads").items().map(line => {
    mark = if line.at("qualified").bool() { " Q" } else { "" }
    "{line.at("rank").int()}. {line.at("squad").text()} {line.at("points").int()}{mark}"
  })

  lines.join(", ")
}

// ## Set-ups

// Ann has entered these runners in Saturday's meet, and it's that morning. Returns her too.
pub fn game_on_meet_morning(
  weeks: Int = 14,
  runners: [Int] = [1, 2, 3, 4, 5],
) -> (Game, TestClient) {
  game = new_game(weeks: weeks, meets: [saturday])
  ann = game.add_member("ann")
  if not runners.is_empty() { _ = game.enter(ann, saturday, runners) }
  game.play_through("2027-03-05")
  (game, ann)
}

// The same that evening, when the meet is due but hasn't been run.
pub fn game_with_meet_due(weeks: Int = 14) -> (Game, TestClient) {
  (game, ann) = game_on_meet_morning(weeks)
  wait_with_full_disk(day * 5 + 10h)
  expect refusal_in(game.enter(ann, saturday, [])) == "409 day_in_play"
  (game, ann)
}

// Three squads enter seven runners in the opener. Returns their members, by their squads' names.
pub fn Game.enter_three(self) -> Map<Text, TestClient> {
  members = Map.of(["ann", "bo", "cy"], name => ("{name}", @add_member(name)))
  for _, member in members { expect @enter(member, opener, seven).status() == 200 }
  members
}

// Three squads are entered in the opener, and in a championship for two of them a week later.
pub fn Game.enter_three_for_title(self) -> Map<Text, TestClient> {
  members = @enter_three()
  expect @schedule_championship(title_day).status() == 201
  for _, member in members { expect @enter(member, title_day, seven).status() == 200 }
  members
}

// Plays the opener of those three. Returns their names and members, in the order that they ranked.
pub fn Game.race_three_for_title(self) -> (List<Text>, List<TestClient>) {
  members = @enter_three_for_title()
  @play_through(opener)
  teams = @teams_in(opener)
  expect @table() == "1. {teams[0]} 3 Q, 2. {teams[1]} 2 Q, 3. {teams[2]} 1"
  (teams, teams.map(team => members.get(team) else panic("that's one of them")))
}
