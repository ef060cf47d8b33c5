// The routes for seasons.
import error
import json { Json }
import time { Date }
import server/http { Created, Reply, Request, Response, SignedIn }
import server/verbs { Verbs }
import ./calendar { Calendar, TimeZone, Weeks }
import ./state { database, Name, Season }

pub fn add_routes(edit router: http.Router<Text>) { router.write("POST /seasons", create) }

// `next_day` and `plays_at` are null once the season is over.
data SeasonView {
  id: Text,
  name: Text,
  time_zone: Text,
  first_day: Date,
  last_day: Date,
  next_day: Date?,
  plays_at: Moment?,
  code: Text?,
}

SeasonView is Json { writes_null = true }

fn season_view(id: Str, season: Season) -> SeasonView {
  Calendar { time_zone, first_day, last_day, next } = season.calendar
  SeasonView {
    id,
    name: season.name,
    time_zone,
    first_day,
    last_day,
    next_day: next?.date,
    plays_at: next?.plays_at,
    code: season.code,
  }
}

data NewSeason is Json {
  name: Name,
  time_zone: TimeZone = "UTC",
  first_day: Date?,
  weeks: Weeks = 14,
}

fn create(caller: SignedIn<Text>, request: Request, new: NewSeason) -> Response {
  database.write(request, caller, (state, tx) => {
    days = Calendar(new.time_zone, new.first_day, new.weeks, tx.now) catch e {
      fail error.with_field(
        match e {
          :starts_in_the_past => error.bad_request("that day's time of play has passed")
          :ends_too_late => error.bad_request("the season would end after the year 9999")
        },
        "first_day",
      )
    }

    (id, season) = state.add_season(edit tx, new.name, days)
    Created(season_view(id, season)).respond()
  })
}
