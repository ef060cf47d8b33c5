// Plays the largest season that the limits allow on the built server, and then kills it and checks
// that nothing was lost. It runs in an empty folder, with the program's path in PROGRAM and its
// address in URL.
import exec
import json { Json }
import settings
import time { Date }
import unix
import web
import ./built_server { sign_up, start }

const squad_count = 100

data Season is Json { id: Text, code: Text, first_day: Date, last_day: Date }
data Squad is Json { id: Text }
data Team is Json { rank: Int, squad: Text, score: Int }
data Finisher is Json { squad: Text, name: Text }
data Results is Json { teams: List<Team>, finishers: List<Finisher> }
data Standing is Json { rank: Int, squad: Text, points: Int, qualified: Bool }
data Standings is Json { final: Bool, champions: List<Text>, squads: List<Standing> }
data Session is Json { workout: Text }
data RunnerLog is Json { sessions: List<Session> }

// A squad with the longest name there can be.
fn join(member: web.Client, code: Str, number: Int) -> web.SendResult {
  name = "🦉".repeat(57) + number.zero_pad(3)
  body = json.object().put("code", code).put("name", name).finish()
  member.send("/squads", web.Request { method: "POST", body: :json(body) })
}

// Schedules a meet, in which every squad enters seven runners.
fn fill_meet(
  coach: web.Client,
  members: [web.Client],
  season: Season,
  day: Date,
  qualifiers: Int?,
) {
  var meet = json.object().put("date", "{day}").put("name", "Invitational")
  if qualifiers is some(count) { meet = meet.put("qualifiers", count) }
  _ = coach.post("/seasons/{season.id}/meets", :json(meet.finish()))
  for member in members {
    lineup = web.Request { method: "PUT", body: :json(`{"runners":[1,2,3,4,5,6,7]}`) }
    _ = member.request("/seasons/{season.id}/meets/{day}/lineup", lineup)
  }
}

// Squad 1 leaves, the coach changes the code, and its member needs that code and a new name.
fn replace_a_squad(coach: web.Client, member: web.Client, season: Season) {
  squad = member.get_json<Squad>("/seasons/{season.id}/squad")
  _ = member.request("/seasons/{season.id}/squads/{squad.id}", web.Request { method: "DELETE" })
  _ = coach.request("/seasons/{season.id}/code", web.Request { method: "POST" })
  code = coach.get_json<Season>("/seasons/{season.id}").code
  if join(member, season.code, squad_count).status() != some(404) { panic("an old code worked") }
  if join(member, code, 1).status() != some(409) { panic("a name that has raced was taken") }
  if join(member, code, squad_count).status() != some(201) { panic("a new name was refused") }
}

// `morning` is the standings just before the championship.
fn check_championship(morning: Standings, results: Results, standings: Standings) {
  if morning.final or morning.squads.size < squad_count - 1 { panic("a squad wasn't ranked") }
  qualified = Set.of(morning.squads.filter(each => each.qualified).map(each => each.squad))
  if not results.finishers.all(each => qualified.has(each.squad)) {
    panic("a squad raced unqualified")
  }

  champions = results.teams.filter(team => team.rank == 1).map(team => team.squad).sorted()
  if champions.is_empty() or standings != Standings { ..morning, final: true, champions } {
    panic("the final standings are wrong")
  }
}

fn main() {
  url = settings.url("URL") else panic("URL isn't set")
  var server = start()
  coach = sign_up(url, "coach")
  season = coach.post_json<Season>("/seasons", `{"name":"Fall","weeks":26}`)
  members = List.filled_by(squad_count, i => sign_up(url, "member{i}"))
  for i, member in members {
    if join(member, season.code, i).status() != some(201) { panic("a squad couldn't join") }
  }

  if join(sign_up(url, "late"), season.code, squad_count).status() != some(409) {
    panic("a full season took another squad")
  }

  days = season.first_day.through(season.last_day)
  meet_days = days.filter(day => day.weekday() >= 6)
  title_day = meet_days[meet_days.size - 1]
  for day in meet_days[1..] { fill_meet(coach, members, season, day, qualifiers: none) }

  // The last meet moves to the only free day, with every lineup, and the championship takes its
  // place.
  new_date = json.object().put("date", "{meet_days[0]}").finish()
  _ = coach.post("/seasons/{season.id}/meets/{title_day}/move", :json(new_date))
  fill_meet(coach, members, season, title_day, qualifiers: 90)

  standings: Url = "/seasons/{season.id}/standings"
  var morning = coach.get_json<Standings>(standings)
  for day in days {
    if day == season.last_day { replace_a_squad(coach, members[1], season) }
    if day == title_day { morning = coach.get_json<Standings>(standings) }
    _ = coach.post("/seasons/{season.id}/days", :json(json.object().put("date", "{day}").finish()))
  }

  opener = coach.get_json<Results>("/seasons/{season.id}/meets/{meet_days[0]}/results")
  if opener.teams.size != squad_count { panic("a squad wasn't scored") }

  _ = exec.stop(server, :kill, 0s)
  server = start()
  if coach.get_json<Results>("/seasons/{season.id}/meets/{meet_days[0]}/results") != opener {
    panic("the results changed")
  }

  championship = coach.get_json<Results>("/seasons/{season.id}/meets/{title_day}/results")
  check_championship(morning, championship, coach.get_json<Standings>(standings))

  log = members[0].get_json<RunnerLog>("/seasons/{season.id}/squad/runners/1")
  if log.sessions.size != days.size { panic("a day was lost") }
  _ = coach.request("/seasons/{season.id}", web.Request { method: "DELETE" })

  // On Windows, :term is a kill.
  stopped = exec.stop(server, :term, 10s)
  if stopped is not :exited(0) and Process.system() is not :windows {
    panic("the server didn't stop cleanly")
  }
}
