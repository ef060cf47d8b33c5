// The routes for what came of a meet.
import json { Json }
import time { Date }
import server/http { Request, SignedIn }
import server/verbs { Verbs }
import ./results { Results, Starter }
import ./scoring { TeamScore }
import ./state { database }
import ./stopwatch { Seconds }

pub fn add_routes(edit router: http.Router<Text>) {
  router.read("GET /seasons/:id/meets/:date/results", show_results)
}

data ResultsView {
  teams: List<TeamView>,
  incomplete_teams: List<Text>,
  finishers: List<FinisherView>,
  dropouts: List<DropoutView>,
}

ResultsView is Json { writes_null = true }

// The `scorers` add up to the `score`, and the `displacers` are the sixth and seventh runners.
data TeamView { rank: Int, squad: Text, score: Int, scorers: List<Size>, displacers: List<Size> }

// `place` counts everyone, and `scoring_place` leaves out the incomplete teams.
data FinisherView {
  place: Int,
  scoring_place: Int?,
  squad: Text,
  number: Int,
  name: Text,
  time: Text,
  seconds: Seconds,
  splits: List<Text>,
}

data DropoutView { squad: Text, number: Int, name: Text, splits: List<Text> }

fn show_results(caller: SignedIn<Text>, request: Request, id: Str, date: Date) -> ResultsView {
  database.read(request, state => results_view(state.results_of(state.viewer(caller, id), date)))
}

fn results_view(meet: Results) -> ResultsView {
  scoring_places = meet.scoring_places()
  ResultsView {
    teams: meet.scores.map(team_view),
    incomplete_teams: meet.incomplete_teams(),
    finishers: List.filled_by(
      meet.finishers.size,
      i => finisher_view(meet.finishers[i], i + 1, scoring_places[i]),
    ),
    dropouts: meet.dropouts.map(dropout_view),
  }
}

fn team_view(score: TeamScore) -> TeamView {
  TeamView {
    rank: score.rank,
    squad: score.card.team,
    score: score.card.total(),
    scorers: score.card.places[..5],
    displacers: score.card.places[5..],
  }
}

fn finisher_view(finisher: Starter, place: Int, scoring_place: Int?) -> FinisherView {
  tenths = finisher.run.tenths() else panic("a finisher has a time")
  FinisherView {
    place,
    scoring_place,
    squad: finisher.team,
    number: finisher.run.number,
    name: finisher.name,
    time: stopwatch.reading(tenths),
    seconds: stopwatch.seconds(tenths),
    splits: finisher.run.splits.map(stopwatch.reading),
  }
}

fn dropout_view(dropout: Starter) -> DropoutView {
  DropoutView {
    squad: dropout.team,
    number: dropout.run.number,
    name: dropout.name,
    splits: dropout.run.splits.map(stopwatch.reading),
  }
}
