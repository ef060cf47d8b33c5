// Fills the built server's memory with the largest seasons, and checks that their coaches can make
// room. A scene can't, since it has no memory limit.
import exec
import io
import json { Json }
import settings
import system { Setting }
import tasks
import time { Date }
import web { Client }
import ./built_server { password, sign_up }

data Season is Json { id: Text, code: Text, first_day: Date, last_day: Date }
data Listed is Json { id: Text }
data SeasonList is Json { seasons: List<Listed> }

fn expect_that(holds: Bool, what: Literal) {
  if not holds { panic(what) }
}

fn delete(caller: Client, path: Url, body: web.Body = :empty) {
  sent = caller.send(path, web.Request { method: "DELETE", body })
  expect_that(sent.status() == some(204), "a deletion gets 204")
}

fn within_a_minute<E>(holds: fn() -> Bool fails E) -> Bool {
  deadline = Clock.monotonic() + 1m
  while Clock.monotonic() < deadline {
    if holds() { return true }
    _ = Timer.sleep(100ms)
  }

  false
}

// Each season has the coach at the same position, and all of the members.
type School {
  coaches: List<Client>,
  members: List<Client>,
  squad_names: List<Text>,
  seasons: List<Season> = [],
}

type Caller = coach(Int) | member(Int)

data Write { caller: Caller, method: Literal, path: Url, body: Text }

// Fails with the Write if there's no room for it.
fn School.write(self, caller: Caller, method: Literal, path: Url, body: Str) -> web.Response {
  client = match caller {
    :coach(i) => @coaches[i]
    :member(i) => @members[i]
  }

  request = web.Request { method, body: :bytes("application/json", body) }
  sent = client.send(path, request)
  if sent.status() == some(507) { fail Write { caller, method, path, body } }
  sent.require_success(request)
}

fn School.has_room_for(self, wanted: Write) -> Bool {
  _ = @write(wanted.caller, wanted.method, wanted.path, wanted.body) catch Write(_) { return false }
  true
}

fn School.play_another_season(edit self) {
  coach = Caller.coach(@seasons.size)
  fall = `{"name":"Fall","first_day":"2035-08-06","weeks":26}`
  season = @write(coach, "POST", "/seasons", fall).parse_json<Season>()
  @seasons.push(season)

  days = season.first_day.through(season.last_day)
  meet_days = days.filter(day => day.weekday() >= 6)
  for day in meet_days {
    meet = json.object().put("date", "{day}").put("name", "Invitational").finish()
    _ = @write(coach, "POST", "/seasons/{season.id}/meets", meet)
  }

  tasks.each_index(@members.size, max_tasks: 8, i => {
    squad = json.object().put("code", season.code).put("name", @squad_names[i]).finish()
    _ = @write(:member(i), "POST", "/squads", squad)
    for day in meet_days {
      lineup: Url = "/seasons/{season.id}/meets/{day}/lineup"
      _ = @write(:member(i), "PUT", lineup, `{"runners":[1,2,3,4,5,6,7]}`)
    }
  })

  for day in days {
    date = json.object().put("date", "{day}").finish()
    _ = @write(coach, "POST", "/seasons/{season.id}/days", date)
  }
}

// Returns the first write that got 507.
fn School.fill_memory(edit self) -> Write {
  loop {
    @play_another_season() catch Write(refused) { return refused }
  }
}

fn School.is_gone(self, season: Season) -> Bool {
  squad = json.object().put("code", season.code).put("name", "Late").finish()
  @members.all(member => {
    member.send("/seasons/{season.id}", web.Request {}).status() == some(404)
      and not member.get_json<SeasonList>("/seasons").seasons.has(Listed { id: season.id })
      and member.send("/squads", web.Request { method: "POST", body: :json(squad) }).status()
        == some(404)
  })
}

// A season's standings, and the results of each of its meets.
fn School.outcome_of(self, season: Season) -> List<List<u8>> {
  meet_days = season.first_day.through(season.last_day).filter(day => day.weekday() >= 6)
  [@members[0].get("/seasons/{season.id}/standings").body]
    + meet_days.map(day => @members[0].get("/seasons/{season.id}/meets/{day}/results").body)
}

fn start(memory: Setting) -> exec.Child {
  built_server.start([exec.EnvVar { name: "STET_MEMORY", value: memory }])
}

// `less_memory` is a limit under which the same data is far more than the server would have taken.
fn check_making_room(memory: Setting, less_memory: Setting, squad_names: List<Text>) {
  url = settings.url("URL") else panic("URL isn't set")
  var server = start(memory)
  var school = School {
    coaches: List.filled_by(24, i => sign_up(url, "coach{i}")),
    members: List.filled_by(100, i => sign_up(url, "member{i}")),
    squad_names,
  }

  for _ in 0..2 { school.play_another_season() }
  [first, second] = copy school.seasons else panic("that's two seasons")
  outcome = school.outcome_of(second)

  var refused = school.fill_memory()
  delete(school.coaches[0], "/seasons/{first.id}")
  expect_that(school.is_gone(first), "a deleted season is gone at once")
  expect_that(within_a_minute(() => school.has_room_for(refused)), "a deleted season makes room")

  _ = exec.stop(server, :kill, 0s)
  server = start(memory)
  expect_that(school.outcome_of(second) == outcome, "another season loses nothing")
  expect_that(school.is_gone(first), "a deleted season stays gone")

  refused = school.fill_memory()
  delete(school.coaches[1], "/me", :json(json.object().put("password", password).finish()))
  expect_that(within_a_minute(() => school.is_gone(second)), "a deleted coach's season goes")
  expect_that(within_a_minute(() => school.has_room_for(refused)), "a deleted coach makes room")

  _ = school.fill_memory()
  _ = exec.stop(server, :kill, 0s)
  server = start(less_memory)
  for i in 2..school.seasons.size { delete(school.coaches[i], "/seasons/{school.seasons[i].id}") }

  spring = Write { caller: :coach(0), method: "POST", path: "/seasons", body: `{"name":"Spring"}` }
  expect_that(within_a_minute(() => school.has_room_for(spring)), "an overfull server recovers")
  _ = exec.stop(server, :kill, 0s)
  io.remove_tree("data")
}

fn main() {
  longest_names = List.filled_by(100, i => "🦉".repeat(57) + i.zero_pad(3))
  check_making_room("128M", "104M", List.filled_by(100, i => "Squad {i}"))
  check_making_room("128M", "104M", longest_names)
  check_making_room("256M", "220M", longest_names)
}
