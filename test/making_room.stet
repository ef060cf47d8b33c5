// Fills the built server's memory with the largest seasons, and checks that their coaches can make
// room. A scene can't, since it has no memory limit.
import exec
import json { Json }
import settings
import system { Setting }
import tasks
import time { Date }
import web { Client }
import ./built_server { password, sign_up }

data Season is Json { id: Text, code: Text, first_day: Date, last_day: Date }
data Listed is Json { id: Text }
data SeasonList is Json { seasons: List<Listed> }

fn expect_that(holds: Bool, what: Literal) {
  if not holds { panic(what) }
}

fn delete(caller: Client, path: Url, body: web.Body = :empty) {
  sent = caller.send(path, web.Request { method: "DELETE", body })
  expect_that(sent.status() == some(204), "a deletion gets 204")
}

fn within_a_minute<E>(holds: fn() -> Bool fails E) -> Bool {
  deadline = Clock.monotonic() + 1m
  while Clock.monotonic() < deadline {
    if holds() { return true }
    _ = Timer.sleep(100ms)
  }

  false
}

// Each season has the coach at the same position, and all of the members.
pub type School {
  coaches: List<Client>,
  members: List<Client>,
  squad_names: List<Text>,
  seasons: List<Season> = [],
}

type Caller = coach(Int) | member(Int)

data Write { caller: Caller, method: Literal, path: Url, body: Text }

// Fails with the Write if there's no room for it.
fn School.write(self, caller: Caller, method: Literal, path: Url, body: Str) -> web.Response {
  client = match caller {
    :coach(i) => @coaches[i]
    :member(i) => @members[i]
  }

  request = web.Request { method, body: :bytes("application/json", body) }
  sent = client.send(path, request)
  if sent.status() == some(507) { fail Write { caller, method, path, body } }
  sent.require_success(request)
}

fn School.has_room_for(self, wanted: Write) -> Bool {
  _ = @write(wanted.caller, wanted.method, wanted.path, wanted.body) catch Write(_) { return false }
  true
}

fn School.play_another_season(edit self) {
  coach = Caller.coach(@seasons.size)
  fall = `{"name":"Fall","first_day":"2035-08-06","weeks":26}`
  season = @write(coach, "POST", "/seasons", fall).parse_json<Season>()
  @seasons.push(season)

  days = season.first_day.through(season.last_day)
  meet_days = days.filter(day => day.weekday() >= 6)
  for day in meet_days {
    meet = json.object().put("date", "{day}").put("name", "Invitational").finish()
    _ = @write(coach, "POST", "/seasons/{season.id}/meets", meet)
  }

  tasks.each_index(@members.size, max_tasks: 8, i => {
    squad = json.object().put("code", season.code).put("name", @squad_names[i]).finish()
    _ = @write(:member(i), "POST", "/squads", squad)
    for day in meet_days {
      lineup: Url = "/seasons/{season.id}/meets/{day}/lineup"
      _ = @write(:member(i), "PUT", lineup, `{"runners":[1,2,3,4,5,6,7]}`)
    }
  })

  for day in days {
    date = json.object().put("date", "{day}").finish()
    _ = @write(coach, "POST", "/seasons/{season.id}/days", date)
  }
}

// Returns the first write that got 507.
fn School.fill_memory(edit self) -> Write {
  loop {
    @play_another_season() catch Write(refused) { return refused }
  }
}

fn School.is_gone(self, season: Season) -> Bool {
  squad = json.object().put("code", season.code).put("name", "Late").finish()
  @members.all(member => {
    member.send("/seasons/{season.id}", web.Request {}).status() == some(404)
      and not member.get_json<SeasonList>("/seasons").seasons.has(Listed { id: season.id })
      and member.send("/squads", web.Request { method: "POST", body: :json(squad) }).status()
        == some(404)
  })
}

// A season's standings, and the results of each of its meets.
type Outcome = List<List<u8>>

// This is none if the server hasn't the memory to read it.
fn School.outcome_of(self, season: Season) -> Outcome? {
  var paths: List<Url> = ["/seasons/{season.id}/standings"], bodies = List<List<u8>>()
  for day in season.first_day.through(season.last_day) {
    if day.weekday() >= 6 { paths.push("/seasons/{season.id}/meets/{day}/results") }
  }

  for path in paths {
    sent = @members[0].send(path, web.Request {})
    if sent.status() == some(503) { return none }
    bodies.push(sent.require_success(web.Request {}).body)
  }

  bodies
}

fn start(memory: Setting) -> exec.Child {
  built_server.start([exec.EnvVar { name: "STET_MEMORY", value: memory }])
}

// Deletes the first season, and then the second one's coach, each when memory is full.
pub fn check_making_room(memory: Setting, squad_names: List<Text>) -> School {
  url = settings.url("URL") else panic("URL isn't set")
  var server = start(memory)
  var school = School {
    coaches: List.filled_by(24, i => sign_up(url, "coach{i}")),
    members: List.filled_by(100, i => sign_up(url, "member{i}")),
    squad_names,
  }

  for _ in 0..2 { school.play_another_season() }
  [first, second] = copy school.seasons else panic("that's two seasons")
  outcome = school.outcome_of(second) else panic("memory isn't full yet")

  var refused = school.fill_memory()
  delete(school.coaches[0], "/seasons/{first.id}")
  expect_that(school.is_gone(first), "a deleted season is gone at once")
  expect_that(within_a_minute(() => school.has_room_for(refused)), "a deleted season makes room")

  _ = exec.stop(server, :kill, 0s)
  server = start(memory)

  // The kill may have cut the sweep short, so there may not be room for a large read just yet.
  var outcome_now: Outcome? = none
  _ = within_a_minute(() => {
    outcome_now = school.outcome_of(second)
    outcome_now is not none
  })

  expect_that(outcome_now == outcome, "another season loses nothing")
  expect_that(school.is_gone(first), "a deleted season stays gone")

  refused = school.fill_memory()
  delete(school.coaches[1], "/me", :json(json.object().put("password", password).finish()))
  expect_that(within_a_minute(() => school.is_gone(second)), "a deleted coach's season goes")
  expect_that(within_a_minute(() => school.has_room_for(refused)), "a deleted coach makes room")
  _ = exec.stop(server, :kill, 0s)
  school
}

// Fills that school's server again, and restarts it with too little memory for what it has saved.
pub fn School.check_recovery(edit self, memory: Setting, less_memory: Setting) {
  var server = start(memory)
  _ = @fill_memory()
  _ = exec.stop(server, :kill, 0s)
  server = start(less_memory)
  for i in 2..@seasons.size { delete(@coaches[i], "/seasons/{@seasons[i].id}") }

  spring = Write { caller: :coach(0), method: "POST", path: "/seasons", body: `{"name":"Spring"}` }
  expect_that(within_a_minute(() => @has_room_for(spring)), "an overfull server recovers")
  _ = exec.stop(server, :kill, 0s)
}

pub fn longest_names() -> List<Text> { List.filled_by(100, i => "🦉".repeat(57) + i.zero_pad(3)) }
