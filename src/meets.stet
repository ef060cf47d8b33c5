// The routes for meets.
import json { Json }
import time { Date }
import server/http { Created, Reply, Request, Response, SignedIn }
import server/verbs { Verbs }
import ./names { NewName }
import ./race { Course, Entries, Lineup }
import ./standings { Qualifiers }
import ./state { database, Meet, State }

pub fn add_routes(edit router: http.Router<Text>) {
  router.read("GET /seasons/:id/meets", list)
  router.write("POST /seasons/:id/meets", schedule)
  router.write("POST /seasons/:id/meets/:date/move", move_meet)
  router.write("DELETE /seasons/:id/meets/:date", cancel)
  router.read("GET /seasons/:id/meets/:date/lineup", show_lineup)
  router.write("PUT /seasons/:id/meets/:date/lineup", enter)
}

// ## The schedule

// `qualifiers` is null for an ordinary meet.
pub data MeetView { date: Date, name: Text, course: Course, qualifiers: Int? }
pub MeetView is Json { writes_null = true }

pub data MeetList is Json { meets: List<MeetView> }

fn meet_view(date: Date, meet: Meet) -> MeetView {
  MeetView { date, name: meet.name, course: meet.course, qualifiers: meet.qualifiers }
}

fn list(caller: SignedIn<Text>, request: Request, id: Str) -> MeetList {
  database.read(request, state => schedule_reply(state, caller, id))
}

pub fn schedule_reply(state: State, caller: SignedIn<Text>, id: Str) -> MeetList {
  meets = state.schedule_of(state.viewer(caller, id))
  MeetList { meets: meets.map(((date, meet)) => meet_view(date, meet)) }
}

data NewMeet is Json { date: Date, name: NewName, course: Course = :flat, qualifiers: Qualifiers? }

fn schedule(caller: SignedIn<Text>, request: Request, id: Str, new: NewMeet) -> Response {
  database.write(request, caller, (state, tx) => {
    meet = Meet { name: new.name, course: new.course, qualifiers: new.qualifiers }
    state.schedule(tx, state.writer(tx, id).as_coach(), new.date, meet)
    Created(meet_view(new.date, meet)).respond()
  })
}

data NewDate is Json { date: Date }

fn move_meet(
  caller: SignedIn<Text>,
  request: Request,
  id: Str,
  date: Date,
  new: NewDate,
) -> Response {
  database.write(request, caller, (state, tx) => {
    meet = state.move_meet(tx, state.writer(tx, id).as_coach(), date, new.date)
    http.json_of(200, meet_view(new.date, meet))
  })
}

fn cancel(caller: SignedIn<Text>, request: Request, id: Str, date: Date) -> Response {
  database.write(request, caller, (state, tx) => {
    state.cancel(tx, state.writer(tx, id).as_coach(), date)
    http.empty(204)
  })
}

// ## Lineups

pub data LineupBody is Json { runners: Entries }

fn show_lineup(caller: SignedIn<Text>, request: Request, id: Str, date: Date) -> LineupBody {
  database.read(request, state => lineup_reply(state, caller, id, date))
}

pub fn lineup_reply(state: State, caller: SignedIn<Text>, id: Str, date: Date) -> LineupBody {
  LineupBody { runners: state.lineup(state.viewer(caller, id).as_player(), date).runners }
}

fn enter(
  caller: SignedIn<Text>,
  request: Request,
  id: Str,
  date: Date,
  new: LineupBody,
) -> Response {
  database.write(request, caller, (state, tx) => {
    state.enter(tx, state.writer(tx, id).as_player(), date, Lineup { runners: new.runners })
    http.json_of(200, new)
  })
}
