// Plays the largest season that the limits allow on the built server, and then kills it and checks
// that nothing was lost. It runs in an empty folder, with the program's path in PROGRAM and its
// address in URL.
import exec
import json { Json }
import settings
import unix
import web
import ./built_server { expect_that, sign_up, start }
import ./largest_season { longest_name, longest_names, School, Season, squad_count, try_joining }

data Squad is Json { id: Text }
data Team is Json { rank: Int, squad: Text, score: Int }
data Finisher is Json { squad: Text, name: Text }
data Results is Json { teams: List<Team>, finishers: List<Finisher> }
data Standing is Json { rank: Int, squad: Text, points: Int, qualified: Bool }
data Standings is Json { final: Bool, champions: List<Text>, squads: List<Standing> }
data Session is Json { workout: Text }
data RunnerLog is Json { sessions: List<Session> }

// Squad 1 leaves, the coach changes the code, and its member needs that code and a new name.
fn replace_a_squad(coach: web.Client, member: web.Client, season: Season) {
  squad = member.get_json<Squad>("/seasons/{season.id}/squad")
  _ = member.request("/seasons/{season.id}/squads/{squad.id}", web.Request { method: "DELETE" })
  _ = coach.request("/seasons/{season.id}/code", web.Request { method: "POST" })
  code = coach.get_json<Season>("/seasons/{season.id}").code
  (old_name, new_name) = (longest_name(1), longest_name(squad_count))
  expect_that(try_joining(member, season.code, new_name) == some(404), "an old code is refused")
  expect_that(try_joining(member, code, old_name) == some(409), "a name that has raced is refused")
  expect_that(try_joining(member, code, new_name) == some(201), "a new name is accepted")
}

// `morning` is the standings just before the championship.
fn check_championship(morning: Standings, results: Results, standings: Standings) {
  expect_that(not morning.final and morning.squads.size >= squad_count - 1, "each squad is ranked")
  qualified = Set.of(morning.squads.filter(each => each.qualified).map(each => each.squad))
  expect_that(results.finishers.all(each => qualified.has(each.squad)), "only qualifiers race")

  champions = results.teams.filter(team => team.rank == 1).map(team => team.squad).sorted()
  expect_that(not champions.is_empty(), "the championship has a winner")
  expect_that(
    standings == Standings { ..morning, final: true, champions },
    "the morning's standings become final",
  )
}

fn main() {
  url = settings.url("URL") else panic("URL isn't set")
  var server = start()
  var school = School(url, longest_names(), coach_count: 1)
  season = school.add_season()
  (coach, members) = (school.coaches[0], school.members)
  school.add_squads(season)
  late_status = try_joining(sign_up(url, "late"), season.code, longest_name(squad_count))
  expect_that(late_status == some(409), "a full season refuses another squad")

  (days, meet_days) = (season.days(), season.meet_days())
  title_day = meet_days[meet_days.size - 1]
  school.fill_meets(season, meet_days[1..])

  // The last meet moves to the only free day, with every lineup, and the championship takes its
  // place.
  new_date = json.object().put("date", "{meet_days[0]}").finish()
  _ = coach.post("/seasons/{season.id}/meets/{title_day}/move", :json(new_date))
  school.fill_meets(season, [title_day], qualifiers: 90)

  standings: Url = "/seasons/{season.id}/standings"
  var morning = coach.get_json<Standings>(standings)
  for day in days {
    if day == season.last_day { replace_a_squad(coach, members[1], season) }
    if day == title_day { morning = coach.get_json<Standings>(standings) }
    school.play(season, day)
  }

  opener_path: Url = "/seasons/{season.id}/meets/{meet_days[0]}/results"
  opener = coach.get_json<Results>(opener_path)
  expect_that(opener.teams.size == squad_count, "each squad is scored")

  _ = exec.stop(server, :kill, 0s)
  server = start()
  expect_that(coach.get_json<Results>(opener_path) == opener, "a kill leaves results as they were")

  championship = coach.get_json<Results>("/seasons/{season.id}/meets/{title_day}/results")
  check_championship(morning, championship, coach.get_json<Standings>(standings))

  log = members[0].get_json<RunnerLog>("/seasons/{season.id}/squad/runners/1")
  expect_that(log.sessions.size == days.size, "no day is lost")
  _ = coach.request("/seasons/{season.id}", web.Request { method: "DELETE" })

  // On Windows, :term is a kill.
  stopped = exec.stop(server, :term, 10s)
  expect_that(stopped is :exited(0) or Process.system() is :windows, "the server stops cleanly")
}
