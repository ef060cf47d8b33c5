// Proves that no GET depends on what its caller may not know, which `State.looks_like` spells out.
// Nothing calls this code. Add a lemma for each new GET route.
import error
import time { Date }
import server/http { SignedIn }
import ./meets
import ./reports
import ./roster { Number }
import ./seasons
import ./squads
import ./state { State, Viewer }

// The routes that have their lemmas here.
pub spec fn covers(route: Str) -> Bool {
  route is "GET /seasons" | "GET /seasons/:id" | "GET /seasons/:id/meets"
    | "GET /seasons/:id/meets/:date/lineup" | "GET /seasons/:id/meets/:date/results"
    | "GET /seasons/:id/meets/:date/review" | "GET /seasons/:id/squad"
    | "GET /seasons/:id/squad/plan" | "GET /seasons/:id/squad/runners/:number"
    | "GET /seasons/:id/standings"
}

// A refusal could give a secret away too, so those are compared as well.
type Outcome<T> = replied(T) | refused(error.Error)

fn outcome<T>(reply: fn() -> T fails error.Error) -> Outcome<T> {
  :replied(reply() catch refusal { return :refused(refusal) })
}

pub proof fn season_list_keeps_secrets(a: State, b: State, caller: SignedIn<Text>) {
  require a.looks_like(b, caller.id)
  claim if outcome(() => seasons.list_reply(a, caller)) returns one
      and outcome(() => seasons.list_reply(b, caller)) returns other {
    identical(one, other)
  }

  state.same_viewers(a, b, caller)
  prove every viewer: Viewer { a.squads_of(viewer) == b.squads_of(viewer) } by {
    state.same_squads_in(a, b, caller.id, viewer.season_id)
  }
}

pub proof fn season_keeps_secrets(a: State, b: State, caller: SignedIn<Text>, id: Str) {
  require a.looks_like(b, caller.id)
  claim if outcome(() => seasons.season_reply(a, caller, id)) returns one
      and outcome(() => seasons.season_reply(b, caller, id)) returns other {
    identical(one, other)
  }

  state.same_squads_in(a, b, caller.id, id)
}

pub proof fn schedule_keeps_secrets(a: State, b: State, caller: SignedIn<Text>, id: Str) {
  require a.looks_like(b, caller.id)
  claim if outcome(() => meets.schedule_reply(a, caller, id)) returns one
      and outcome(() => meets.schedule_reply(b, caller, id)) returns other {
    identical(one, other)
  }
}

pub proof fn results_keep_secrets(a: State, b: State, caller: SignedIn<Text>, id: Str, date: Date) {
  require a.looks_like(b, caller.id)
  claim if outcome(() => reports.results_reply(a, caller, id, date)) returns one
      and outcome(() => reports.results_reply(b, caller, id, date)) returns other {
    identical(one, other)
  }
}

pub proof fn standings_keep_secrets(a: State, b: State, caller: SignedIn<Text>, id: Str) {
  require a.looks_like(b, caller.id)
  claim if outcome(() => reports.standings_reply(a, caller, id)) returns one
      and outcome(() => reports.standings_reply(b, caller, id)) returns other {
    identical(one, other)
  }

  state.same_squads_in(a, b, caller.id, id)
}

pub proof fn squad_keeps_secrets(a: State, b: State, caller: SignedIn<Text>, id: Str) {
  require a.looks_like(b, caller.id)
  claim if outcome(() => squads.squad_reply(a, caller, id)) returns one
      and outcome(() => squads.squad_reply(b, caller, id)) returns other {
    identical(one, other)
  }

  if a.viewer(caller, id) returns viewer and viewer.as_player() returns player {
    state.same_latest_practice(a, b, player)
  }
}

pub proof fn log_keeps_secrets(
  a: State,
  b: State,
  caller: SignedIn<Text>,
  id: Str,
  number: Number,
) {
  require a.looks_like(b, caller.id)
  claim if outcome(() => squads.log_reply(a, caller, id, number)) returns one
      and outcome(() => squads.log_reply(b, caller, id, number)) returns other {
    identical(one, other)
  }

  if a.viewer(caller, id) returns viewer and viewer.as_player() returns player {
    state.same_log(a, b, player, number)
  }
}

pub proof fn plan_keeps_secrets(a: State, b: State, caller: SignedIn<Text>, id: Str) {
  require a.looks_like(b, caller.id)
  claim if outcome(() => squads.plan_reply(a, caller, id)) returns one
      and outcome(() => squads.plan_reply(b, caller, id)) returns other {
    identical(one, other)
  }
}

pub proof fn lineup_keeps_secrets(a: State, b: State, caller: SignedIn<Text>, id: Str, date: Date) {
  require a.looks_like(b, caller.id)
  claim if outcome(() => meets.lineup_reply(a, caller, id, date)) returns one
      and outcome(() => meets.lineup_reply(b, caller, id, date)) returns other {
    identical(one, other)
  }
}

pub proof fn review_keeps_secrets(a: State, b: State, caller: SignedIn<Text>, id: Str, date: Date) {
  require a.looks_like(b, caller.id)
  claim if outcome(() => reports.review_reply(a, caller, id, date)) returns one
      and outcome(() => reports.review_reply(b, caller, id, date)) returns other {
    identical(one, other)
  }
}

// ## Who is let in
// `looks_like` treats seasons, meets, results and standings as known, so these say who may read
// them. Everyone is an outsider to a deleted season, even while it has rows to be swept.

pub proof fn outsider_is_refused(
  a: State,
  caller: SignedIn<Text>,
  id: Str,
  date: Date,
  number: Number,
) {
  require not a.is_coached_by(id, caller.id), not a.has_squad_of(id, caller.id)
  claim not (seasons.season_reply(a, caller, id) returns _)
  claim not (meets.schedule_reply(a, caller, id) returns _)
  claim not (meets.lineup_reply(a, caller, id, date) returns _)
  claim not (reports.results_reply(a, caller, id, date) returns _)
  claim not (reports.review_reply(a, caller, id, date) returns _)
  claim not (reports.standings_reply(a, caller, id) returns _)
  claim not (squads.squad_reply(a, caller, id) returns _)
  claim not (squads.log_reply(a, caller, id, number) returns _)
  claim not (squads.plan_reply(a, caller, id) returns _)
}

pub proof fn list_has_only_own_seasons(a: State, caller: SignedIn<Text>) {
  claim if seasons.list_reply(a, caller) returns list {
    every season in list.seasons {
      a.is_coached_by(season.id, caller.id)
        or (a.has_squad_of(season.id, caller.id) and season.code is none)
    }
  }
}

pub proof fn only_coach_sees_code(a: State, caller: SignedIn<Text>, id: Str) {
  claim if seasons.season_reply(a, caller, id) returns season {
    (season.code is not none) == a.is_coached_by(id, caller.id)
  }
}
