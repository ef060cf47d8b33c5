// The routes for a member's own squad.
import json { Json }
import time { Date }
import unicode
import server/http { Created, Reply, Request, Response, SignedIn }
import server/verbs { Verbs }
import ./names { NewName }
import ./roster { Number }
import ./runner { Energy, Legs }
import ./state { database, Player, State }
import ./stopwatch { Seconds }
import ./training { Plan, Session }
import ./workout { Workout }

pub fn add_routes(edit router: http.Router<Text>) {
  router.write("POST /squads", join)
  router.read("GET /seasons/:id/squad", show)
  router.read("GET /seasons/:id/squad/runners/:number", show_log)
  router.read("GET /seasons/:id/squad/plan", show_plan)
  router.write("PUT /seasons/:id/squad/plan", set_plan)
  router.write("DELETE /seasons/:id/squads/:squad", remove)
}

pub data SquadView is Json { id: Text, season: Text, name: Text, runners: List<RunnerView> }

pub data RunnerView {
  number: Int,
  name: Text,
  group: Text,
  energy: Energy,
  legs: Legs,
  needs_rest: Bool,
  latest: SessionView?,
}

// A rest has no time, and nor does a race that the runner didn't finish.
pub data SessionView {
  date: Date,
  workout: Workout,
  km: Int,
  time: Text?,
  seconds: Seconds?,
  was_chasing: Bool,
}

fn squad_view(state: State, player: Player) -> SquadView {
  squad = state.squad(player)
  latest = state.latest_practice(player)
  runners = List.filled_by(squad.runners.size, i => {
    runner = squad.runners[i]
    RunnerView {
      number: i + 1,
      name: runner.name,
      group: squad.plan.group_of(i + 1).name,
      energy: runner.energy(),
      legs: runner.legs(),
      needs_rest: runner.needs_rest,
      latest: latest.map(((date, sessions)) => session_view(date, sessions[i])),
    }
  })

  SquadView { id: player.member, season: player.season_id, name: squad.name, runners }
}

fn session_view(date: Date, session: Session) -> SessionView {
  claim result.km == session.km()
  claim if session.tenths is none { result.time is none and result.seconds is none }

  SessionView {
    date,
    workout: session.workout,
    km: session.km(),
    time: session.tenths.map(stopwatch.reading),
    seconds: session.tenths.map(stopwatch.seconds),
    was_chasing: session.was_chasing,
  }
}

type Code = Text where it.size <= 64
data NewSquad is Json { code: Code, name: NewName }

fn join(caller: SignedIn<Text>, request: Request, new: NewSquad) -> Response {
  // A season's code is lowercase hex, however it's been typed or pasted.
  code = unicode.trim(new.code).lower_ascii()
  database.write(request, caller, (state, tx) => {
    player = state.join(tx, code, new.name)
    Created(squad_view(state, player)).respond()
  })
}

fn show(caller: SignedIn<Text>, request: Request, id: Str) -> SquadView {
  database.read(request, state => squad_reply(state, caller, id))
}

pub fn squad_reply(state: State, caller: SignedIn<Text>, id: Str) -> SquadView {
  squad_view(state, state.viewer(caller, id).as_player())
}

pub data RunnerLog is Json { number: Int, name: Text, sessions: List<SessionView> }

fn show_log(caller: SignedIn<Text>, request: Request, id: Str, number: Number) -> RunnerLog {
  database.read(request, state => log_reply(state, caller, id, number))
}

pub fn log_reply(state: State, caller: SignedIn<Text>, id: Str, number: Number) -> RunnerLog {
  player = state.viewer(caller, id).as_player()
  sessions = state.log_of(player, number).map(((date, session)) => session_view(date, session))
  RunnerLog { number, name: state.squad(player).runners[number - 1].name, sessions }
}

fn show_plan(caller: SignedIn<Text>, request: Request, id: Str) -> Plan {
  database.read(request, state => plan_reply(state, caller, id))
}

pub fn plan_reply(state: State, caller: SignedIn<Text>, id: Str) -> Plan {
  state.squad(state.viewer(caller, id).as_player()).plan
}

fn set_plan(caller: SignedIn<Text>, request: Request, id: Str, plan: Plan) -> Response {
  database.write(request, caller, (state, tx) => {
    state.set_plan(tx, state.writer(tx, id).as_player(), plan)
    http.json_of(200, plan)
  })
}

fn remove(caller: SignedIn<Text>, request: Request, id: Str, squad: Str) -> Response {
  database.write(request, caller, (state, tx) => {
    state.remove_squad(tx, state.writer(tx, id), squad)
    http.empty(204)
  })
}
