// Who may race, and how a race goes.
import json { Json }
import random { Rng }
import ./roster { Number, Roster }
import ./runner { Legs, Runner }
import ./workout { Workout }

// `pace` is a percentage of the pace on the flat. A runner who thrives on hills takes `climb` off
// it, and one who struggles with them adds as much.
pub table Course | pace: Int | climb: Int {
  flat           | 100       | 0
  rolling        | 102       | 1
  hilly          | 105       | 2
}

pub Course is Json

pub type Entries = List<Number>
  where it.size <= 7 and Set.of(it).size == it.size, "must be at most 7 different runners"

// The runners that a squad has entered in one meet.
pub data Lineup { runners: Entries = [] }

// The entered runners who need rest. They can't be entered, and on the day they're scratched.
pub fn Lineup.resting(self, roster: Roster) -> List<Number> {
  @runners.filter(number => roster[number - 1].needs_rest)
}

// One runner's race. It has a split for each kilometer that they ran, in tenths of a second.
pub data Run { number: Number, splits: List<Int> }

pub fn Run.is_finished(self) -> Bool { @splits.size == Workout.race.km }

pub fn Run.tenths(self) -> Int? {
  if @is_finished() { @splits.sum() } else { none }
}

// Races the lineup's runners, as they are on the morning of the meet.
pub fn Lineup.race(self, roster: Roster, course: Course, edit rng: Rng) -> List<Run> {
  // Just those start who were entered and don't need rest.
  claim every run in result {
    @runners.has(run.number) and not roster[run.number - 1].needs_rest
  }

  claim every number in @runners {
    roster[number - 1].needs_rest or any run in result { run.number == number }
  }

  claim result.map(run => run.number)
    == @runners.filter(number => not roster[number - 1].needs_rest)

  // Nobody runs twice.
  claim result.all_distinct(run => run.number)

  var runs = List<Run>()
  for number in @runners {
    runner = roster[number - 1]
    if not runner.needs_rest {
      runs.push(Run { number, splits: splits_for(runner, course, edit rng) })
    }
  }

  runs
}

// Each kilometer's share of an even pace, in thousandths: a quick start, a lull and a kick.
const pacing = [975, 1_000, 1_010, 1_020, 995]

fn splits_for(runner: Runner, course: Course, edit rng: Rng) -> List<Int> {
  terrain = course.pace - course.climb * runner.response_to(:hills)
  pace = runner.race_pace() * terrain / 100 * rng.between(990, 1_010) / 1_000
  km_run = if rng.below(100) < dropout_percent(runner.legs()) {
    rng.between(1, 4)
  } else {
    Workout.race.km
  }

  List.filled_by(km_run, km => {
    // Heavy legs are already in the pace. This moves their cost to the end, where it shows.
    fade = runner.heaviness() * (km - 2) / 4
    (pace * (pacing[km] + rng.between(-5, 5)) / 1_000 + fade) / 100
  })
}

table dropout_percent(legs: Legs) -> Int {
  :fine  => 0
  :tight => 2
  :sore  => 15
}
