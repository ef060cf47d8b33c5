// Fills and plays the largest season that the limits allow: 26 weeks, 100 squads and 52 meets.
import json { Json }
import tasks
import time { Date }
import web { Client }
import ./built_server { expect_that, sign_up }

pub const squad_count = 100

// A squad's name with as many bytes as there can be.
pub fn longest_name(number: Int) -> Text { "🦉".repeat(57) + number.zero_pad(3) }

pub fn longest_names() -> List<Text> { List.filled_by(squad_count, i => longest_name(i)) }

pub data Season { id: Text, code: Text, first_day: Date, last_day: Date }
pub Season is Json

pub fn Season.days(self) -> List<Date> { @first_day.through(@last_day) }

pub fn Season.meet_days(self) -> List<Date> { @days().filter(day => day.weekday() >= 6) }

// Each season has the coach at the same position, and all of the members.
pub data School {
  coaches: List<Client>,
  members: List<Client>,
  squad_names: List<Text>,
  seasons: List<Season> = [],
}

// Signs up this many coaches, and a member for each squad.
pub fn School.new(url: Url, take squad_names: List<Text>, coach_count: Int) -> School {
  School {
    coaches: List.filled_by(coach_count, i => sign_up(url, "coach{i}")),
    members: List.filled_by(squad_names.size, i => sign_up(url, "member{i}")),
    squad_names,
  }
}

// A failure can't hold a Client, so a Write has its caller's position in the School.
pub type Caller = coach(Int) | member(Int)

pub data Write { caller: Caller, method: Literal, path: Url, body: Text }

// Fails with the Write if there's no room for it.
fn School.write(self, caller: Caller, method: Literal, path: Url, body: Str) -> web.Response {
  client = match caller {
    :coach(i) => @coaches[i]
    :member(i) => @members[i]
  }

  request = web.Request { method, body: :bytes("application/json", body) }
  sent = client.send(path, request)
  if sent.status() == some(507) { fail Write { caller, method, path, body } }
  sent.require_success(request)
}

pub fn School.has_room_for(self, wanted: Write) -> Bool {
  _ = @write(wanted.caller, wanted.method, wanted.path, wanted.body) catch Write(_) { return false }
  true
}

// The next coach creates it. Without a `first_day`, it starts as soon as it can.
pub fn School.add_season(edit self, first_day: Str? = none) -> Season {
  var fall = json.object().put("name", "Fall").put("weeks", 26)
  if first_day is some(date) { fall = fall.put("first_day", date) }
  season = @write(:coach(@seasons.size), "POST", "/seasons", fall.finish()).parse_json<Season>()
  @seasons.push(season)
  season
}

fn School.coach_of(self, season: Season) -> Caller {
  :coach(@seasons.find(season) else panic("that's one of the school's seasons"))
}

pub fn School.add_squads(self, season: Season) {
  tasks.each_index(@members.size, max_tasks: 8, i => {
    joined = @write(:member(i), "POST", "/squads", squad_json(season.code, @squad_names[i]))
    expect_that(joined.status == 201, "each squad joins")
  })
}

// Returns the status of a join that may be refused.
pub fn try_joining(member: Client, code: Str, name: Str) -> u16? {
  request = web.Request { method: "POST", body: :json(squad_json(code, name)) }
  member.send("/squads", request).status()
}

fn squad_json(code: Str, name: Str) -> Text {
  json.object().put("code", code).put("name", name).finish()
}

// Schedules a meet on each of these days, in which every squad enters seven runners.
pub fn School.fill_meets(self, season: Season, days: [Date], qualifiers: Int? = none) {
  for day in days {
    var meet = json.object().put("date", "{day}").put("name", "Invitational")
    if qualifiers is some(count) { meet = meet.put("qualifiers", count) }
    _ = @write(@coach_of(season), "POST", "/seasons/{season.id}/meets", meet.finish())
  }

  tasks.each_index(@members.size, max_tasks: 8, i => {
    for day in days {
      lineup: Url = "/seasons/{season.id}/meets/{day}/lineup"
      _ = @write(:member(i), "PUT", lineup, `{"runners":[1,2,3,4,5,6,7]}`)
    }
  })
}

pub fn School.play(self, season: Season, day: Date) {
  date = json.object().put("date", "{day}").finish()
  _ = @write(@coach_of(season), "POST", "/seasons/{season.id}/days", date)
}
