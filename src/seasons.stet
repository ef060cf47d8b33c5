// The routes for seasons.
import error
import json { Json }
import time { Date }
import server/http { Created, Reply, Request, Response, SignedIn }
import server/verbs { Verbs }
import ./calendar { Calendar, TimeZone, Weeks }
import ./names { NewName }
import ./state { database, play_days_when_due, State, sweep_deleted_seasons, Viewer }

pub fn add_routes(edit router: http.Router<Text>) {
  router.read("GET /seasons", list)
  router.write("POST /seasons", create)
  router.read("GET /seasons/:id", show)
  router.write("DELETE /seasons/:id", delete)
  router.write("POST /seasons/:id/code", change_code)
  router.write("POST /seasons/:id/days", play_early)
  router.background(() => play_days_when_due())
  router.background(() => sweep_deleted_seasons())
}

// `next_day` and `plays_at` are null once the season is over. Only the coach gets the `code`.
pub data SeasonView {
  id: Text,
  name: Text,
  time_zone: Text,
  first_day: Date,
  last_day: Date,
  next_day: Date?,
  plays_at: Moment?,
  code: Text?,
  squads: List<SquadListing>,
}

pub data SquadListing { id: Text, name: Text, member: Text }

SeasonView is Json { writes_null = true }

fn season_view(state: State, viewer: Viewer) -> SeasonView {
  season = state.season_info(viewer)
  Calendar { time_zone, first_day, last_day, next } = season.calendar
  SeasonView {
    id: viewer.season_id,
    name: season.name,
    time_zone,
    first_day,
    last_day,
    next_day: next?.date,
    plays_at: next?.plays_at,
    code: season.code,
    squads: state.squads_of(viewer)
      .map(squad => SquadListing { id: squad.id, name: squad.name, member: squad.member_name }),
  }
}

data NewSeason is Json {
  name: NewName,
  time_zone: TimeZone = "UTC",
  first_day: Date?,
  weeks: Weeks = 14,
}

fn create(caller: SignedIn<Text>, request: Request, new: NewSeason) -> Response {
  database.write(request, caller, (state, tx) => {
    days = Calendar(new.time_zone, new.first_day, new.weeks, tx.now) catch e {
      fail error.with_field(
        match e {
          :starts_in_the_past => error.bad_request("that day's time of play has passed")
          :ends_too_late => error.bad_request("the season would end after the year 9999")
        },
        "first_day",
      )
    }

    viewer = state.add_season(edit tx, new.name, days)
    Created(season_view(state, viewer)).respond()
  })
}

pub data SeasonList is Json { seasons: List<SeasonView> }

fn list(caller: SignedIn<Text>, request: Request) -> SeasonList {
  database.read(request, state => list_reply(state, caller))
}

pub fn list_reply(state: State, caller: SignedIn<Text>) -> SeasonList {
  SeasonList { seasons: state.viewers(caller).map(viewer => season_view(state, viewer)) }
}

fn show(caller: SignedIn<Text>, request: Request, id: Str) -> SeasonView {
  database.read(request, state => season_reply(state, caller, id))
}

pub fn season_reply(state: State, caller: SignedIn<Text>, id: Str) -> SeasonView {
  season_view(state, state.viewer(caller, id))
}

fn delete(caller: SignedIn<Text>, request: Request, id: Str) -> Response {
  database.write(request, caller, (state, tx) => {
    state.delete_season(edit tx, state.writer(tx, id).as_coach())
    http.empty(204)
  })
}

fn change_code(caller: SignedIn<Text>, request: Request, id: Str) -> Response {
  database.write(request, caller, (state, tx) => {
    viewer = state.writer(tx, id)
    state.change_code(viewer.as_coach())

    // The reply has the code and every squad, so it isn't kept for a request that's repeated.
    tx.mark_response_secret()
    http.json_of(200, season_view(state, viewer))
  })
}

// The request names the day, so that sending it twice can't play two.
data DayToPlay is Json { date: Date }

fn play_early(caller: SignedIn<Text>, request: Request, id: Str, day: DayToPlay) -> Response {
  database.write(request, caller, (state, tx) => {
    viewer = state.writer(tx, id)
    state.play_early(viewer.as_coach(), day.date)

    // The reply has the code and every squad, so it isn't kept for a request that's repeated.
    tx.mark_response_secret()
    http.json_of(200, season_view(state, viewer))
  })
}
