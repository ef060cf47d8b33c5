// Fills the built server's memory with the largest seasons, and checks that their coaches can make
// room. A scene can't, since it has no memory limit.
import exec
import json { Json }
import settings
import system { Setting }
import web { Client }
import ./built_server { expect_that, password }
import ./largest_season { School, Season, try_joining, Write }

data Listed is Json { id: Text }
data SeasonList is Json { seasons: List<Listed> }

fn delete(caller: Client, path: Url, body: web.Body = :empty) {
  sent = caller.send(path, web.Request { method: "DELETE", body })
  expect_that(sent.status() == some(204), "a deletion gets 204")
}

fn within_a_minute<E>(holds: fn() -> Bool fails E) -> Bool {
  deadline = Clock.monotonic() + 1m
  while Clock.monotonic() < deadline {
    if holds() { return true }
    _ = Timer.sleep(100ms)
  }

  false
}

fn play_another_season(edit school: School) {
  season = school.add_season(first_day: "2035-08-06")
  school.add_squads(season)
  school.fill_meets(season, season.meet_days())
  for day in season.days() { school.play(season, day) }
}

// Returns the first write that got 507.
fn fill_memory(edit school: School) -> Write {
  loop {
    play_another_season(edit school) catch Write(refused) { return refused }
  }
}

fn is_gone(school: School, season: Season) -> Bool {
  school.members.all(member => {
    member.send("/seasons/{season.id}", web.Request {}).status() == some(404)
      and not member.get_json<SeasonList>("/seasons").seasons.has(Listed { id: season.id })
      and try_joining(member, season.code, "Late") == some(404)
  })
}

// A season's standings, and the results of each of its meets.
type Outcome = List<List<u8>>

// This is none if the server hasn't the memory to read it.
fn outcome_of(school: School, season: Season) -> Outcome? {
  var paths: List<Url> = ["/seasons/{season.id}/standings"], bodies = List<List<u8>>()
  for day in season.meet_days() { paths.push("/seasons/{season.id}/meets/{day}/results") }

  for path in paths {
    sent = school.members[0].send(path, web.Request {})
    if sent.status() == some(503) { return none }
    bodies.push(sent.require_success(web.Request {}).body)
  }

  bodies
}

fn start(memory: Setting) -> exec.Child {
  built_server.start([exec.EnvVar { name: "STET_MEMORY", value: memory }])
}

// Deletes the first season, and then the second one's coach, each when memory is full.
pub fn check_making_room(memory: Setting, squad_names: List<Text>) -> School {
  url = settings.url("URL") else panic("URL isn't set")
  var server = start(memory)
  var school = School(url, squad_names, coach_count: 24)

  for _ in 0..2 { play_another_season(edit school) }
  [first, second] = copy school.seasons else panic("that's two seasons")
  outcome = outcome_of(school, second) else panic("memory isn't full yet")

  var refused = fill_memory(edit school)
  delete(school.coaches[0], "/seasons/{first.id}")
  expect_that(is_gone(school, first), "a deleted season is gone at once")
  expect_that(within_a_minute(() => school.has_room_for(refused)), "a deleted season makes room")

  _ = exec.stop(server, :kill, 0s)
  server = start(memory)

  // The kill may have cut the sweep short, so there may not be room for a large read just yet.
  var outcome_now: Outcome? = none
  _ = within_a_minute(() => {
    outcome_now = outcome_of(school, second)
    outcome_now is not none
  })

  expect_that(outcome_now == outcome, "another season loses nothing")
  expect_that(is_gone(school, first), "a deleted season stays gone")

  refused = fill_memory(edit school)
  delete(school.coaches[1], "/me", :json(json.object().put("password", password).finish()))
  expect_that(within_a_minute(() => is_gone(school, second)), "a deleted coach's season goes")
  expect_that(within_a_minute(() => school.has_room_for(refused)), "a deleted coach makes room")
  _ = exec.stop(server, :kill, 0s)
  school
}

// Fills that school's server again, and restarts it with too little memory for what it has saved.
pub fn check_recovery(edit school: School, memory: Setting, less_memory: Setting) {
  var server = start(memory)
  _ = fill_memory(edit school)
  _ = exec.stop(server, :kill, 0s)
  server = start(less_memory)
  for i in 2..school.seasons.size { delete(school.coaches[i], "/seasons/{school.seasons[i].id}") }

  spring = Write { caller: :coach(0), method: "POST", path: "/seasons", body: `{"name":"Spring"}` }
  expect_that(within_a_minute(() => school.has_room_for(spring)), "an overfull server recovers")
  _ = exec.stop(server, :kill, 0s)
}
