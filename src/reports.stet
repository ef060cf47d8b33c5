// The routes for what came of a meet, and of the season so far.
import json { Json }
import time { Date }
import server/http { Request, SignedIn }
import server/verbs { Verbs }
import ./results { Results, Starter }
import ./runner { Verdict }
import ./scoring { TeamScore }
import ./standings { Standing }
import ./state { database, Standings, State }
import ./stopwatch { Seconds }
import ./workout { Workout }

pub fn add_routes(edit router: http.Router<Text>) {
  router.read("GET /seasons/:id/meets/:date/results", show_results)
  router.read("GET /seasons/:id/meets/:date/review", show_review)
  router.read("GET /seasons/:id/standings", show_standings)
}

// ## Results, for everyone in the season

pub data ResultsView {
  teams: List<TeamView>,
  incomplete_teams: List<Text>,
  finishers: List<FinisherView>,
  dropouts: List<DropoutView>,
}

ResultsView is Json

// The `scorers` add up to the `score`, and the `displacers` are the sixth and seventh runners.
pub data TeamView {
  rank: Int,
  squad: Text,
  score: Int,
  scorers: List<Size>,
  displacers: List<Size>,
}

// `place` counts everyone. `scoring_place` leaves out the incomplete teams, and is null for them.
pub data FinisherView {
  place: Int,
  scoring_place: Int?,
  squad: Text,
  number: Int,
  name: Text,
  time: Text,
  seconds: Seconds,
  splits: List<Text>,
}

FinisherView is Json { writes_null = true }

pub data DropoutView { squad: Text, number: Int, name: Text, splits: List<Text> }

fn show_results(caller: SignedIn<Text>, request: Request, id: Str, date: Date) -> ResultsView {
  database.read(request, state => results_reply(state, caller, id, date))
}

pub fn results_reply(state: State, caller: SignedIn<Text>, id: Str, date: Date) -> ResultsView {
  results_view(state.results_of(state.viewer(caller, id), date))
}

fn results_view(meet: Results) -> ResultsView {
  // The reply has each finisher in order, with their own time and scoring place.
  claim result.finishers.size == meet.finishers.size
  claim every at, view in result.finishers {
    view.place == at + 1
      and view.squad == meet.finishers[at].team
      and view.number == meet.finishers[at].run.number
      and view.seconds == Seconds.units(meet.finishers[at].run.splits.sum())
      and if meet.is_fair() { meet.is_scoring_place(at, view.scoring_place) }
  }

  // It has each team's rank and card, and a score that adds up just the first five places.
  claim result.teams.size == meet.scores.size
  claim every at, view in result.teams {
    view.rank == meet.scores[at].rank
      and view.squad == meet.scores[at].card.team
      and view.scorers + view.displacers == meet.scores[at].card.places
      and view.scorers.size == 5
      and view.score == view.scorers.sum()
  }

  scoring_places = meet.scoring_places()
  ResultsView {
    teams: meet.scores.map(team_view),
    incomplete_teams: meet.incomplete_teams(),
    finishers: List.filled_by(
      meet.finishers.size,
      i => finisher_view(meet.finishers[i], i + 1, scoring_places[i]),
    ),
    dropouts: meet.dropouts.map(dropout_view),
  }
}

fn team_view(score: TeamScore) -> TeamView {
  TeamView {
    rank: score.rank,
    squad: score.card.team,
    score: score.card.total(),
    scorers: score.card.places[..5],
    displacers: score.card.places[5..],
  }
}

fn finisher_view(finisher: Starter, place: Int, scoring_place: Int?) -> FinisherView {
  tenths = finisher.run.tenths() else panic("a finisher has a time")
  FinisherView {
    place,
    scoring_place,
    squad: finisher.team,
    number: finisher.run.number,
    name: finisher.name,
    time: stopwatch.reading(tenths),
    seconds: stopwatch.seconds(tenths),
    splits: finisher.run.splits.map(stopwatch.reading),
  }
}

fn dropout_view(dropout: Starter) -> DropoutView {
  DropoutView {
    squad: dropout.team,
    number: dropout.run.number,
    name: dropout.name,
    splits: dropout.run.splits.map(stopwatch.reading),
  }
}

// ## The review, for a squad's own member

pub data ReviewView is Json { runners: List<VerdictView> }

pub data VerdictView {
  number: Int,
  name: Text,
  verdict: Text,
  advice: Text,
  peaked_on: Date? = none,
  seconds_lost: Seconds? = none,
}

fn show_review(caller: SignedIn<Text>, request: Request, id: Str, date: Date) -> ReviewView {
  database.read(request, state => review_reply(state, caller, id, date))
}

pub fn review_reply(state: State, caller: SignedIn<Text>, id: Str, date: Date) -> ReviewView {
  player = state.viewer(caller, id).as_player()
  runners = state.squad(player).runners
  verdicts = state.review(player, date).verdicts
  ReviewView {
    runners: verdicts.map(
      ((number, verdict)) => verdict_view(number, runners[number - 1].name, verdict, date)
    ),
  }
}

fn verdict_view(number: Int, name: Str, verdict: Verdict, meet_day: Date) -> VerdictView {
  (code, advice) = wording(verdict)
  var view = VerdictView { number, name, verdict: code, advice }
  if verdict is :peaked_too_soon(days_ago, _) {
    view.peaked_on = meet_day.plus_days(-days_ago) else panic("they peaked during the season")
  }

  if verdict is :peaked_too_soon(_, pace_lost) | :tired(pace_lost) {
    view.seconds_lost = stopwatch.seconds(pace_lost * Workout.race.km / 100)
  }

  view
}

// A verdict's name in a reply, and the advice that goes with it.
fn wording(verdict: Verdict) -> (Text, Text) {
  match verdict {
    :needed_rest => ("needed_rest", "Scratched. Leave more easy days between the hard ones.")
    :peaked_too_soon(_, _) =>
      ("peaked_too_soon", "Save the speed work, the frequent racing and the taper for later.")
    :stale => (
      "stale",
      "Worn down by weeks of speed work or racing. "
        + "Cut back on those, and keep to long runs and easy days.",
    )
    :tired(_) => ("tired", "Raced on heavy legs. Ease off before a meet that matters.")
    :undertrained => ("undertrained", "Fresh, but not yet fit. Keep building.")
    :ready => ("ready", "Fit and fresh on the day.")
    :not_qualified => ("not_qualified", "The squad didn't qualify. Earn points at earlier meets.")
  }
}

// ## Standings, for everyone in the season

pub data StandingsView is Json { final: Bool, champions: List<Text>, squads: List<StandingView> }

pub data StandingView {
  rank: Int,
  squad: Text,
  points: Int,
  qualified: Bool,
  meets: List<EarnedView>,
}

pub data EarnedView { date: Date, points: Int }

fn show_standings(caller: SignedIn<Text>, request: Request, id: Str) -> StandingsView {
  database.read(request, state => standings_reply(state, caller, id))
}

pub fn standings_reply(state: State, caller: SignedIn<Text>, id: Str) -> StandingsView {
  standings_view(state.standings_of(state.viewer(caller, id)))
}

fn standings_view(season: Standings) -> StandingsView {
  // The reply has each squad in order, with its own rank, total and meets.
  claim result.final == season.is_final and result.champions == season.champions
  claim result.squads.size == season.squads.size
  claim every at, view in result.squads {
    view.rank == season.squads[at].rank
      and view.squad == season.squads[at].squad
      and view.points == season.squads[at].total
      and view.qualified == season.squads[at].is_qualified
      and view.meets.map(meet => (meet.date, meet.points))
        == season.squads[at].meets.map(meet => (meet.date, meet.points))
  }

  StandingsView {
    final: season.is_final,
    champions: season.champions,
    squads: season.squads.map(standing_view),
  }
}

fn standing_view(standing: Standing) -> StandingView {
  StandingView {
    rank: standing.rank,
    squad: standing.squad,
    points: standing.total,
    qualified: standing.is_qualified,
    meets: standing.meets.map(meet => EarnedView { date: meet.date, points: meet.points }),
  }
}
