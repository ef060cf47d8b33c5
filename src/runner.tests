pub const average_traits = Traits {
  untrained_pace: 250_000,
  thrives_on: :tempo,
  struggles_with: :hills,
  recovery_days: 5,
  fragility: 100,
}

// A new runner after these days alone. Each letter is a workout's first, and `-` is rest.
pub fn after(days: Str) -> Runner {
  var runner = Runner("Ada", average_traits)
  for letter in days.chars { _ = runner.train(workout_for(letter), Company {}) }
  runner
}

fn workout_for(letter: Char) -> Workout {
  Workout.all.first_where(each => each is not :rest and each.name.starts_with("{letter}"))
    else :rest
}

// Each morning's verdict on runners of every hardiness, who repeat this week for the longest
// season.
pub fn verdicts_over_season(week: Str) -> List<Verdict> {
  var verdicts = List<Verdict>()
  for recovery_days in 4..=7 {
    for fragility in 80..=130 by 5 {
      var runner = Runner("Ada", Traits { ..average_traits, recovery_days, fragility })
      for letter in week.repeat(26).chars {
        verdicts.push(runner.verdict())
        _ = runner.train(workout_for(letter), Company {})
      }
    }
  }

  verdicts
}

test "a hard week makes a runner slower at first, and quicker once they've rested" {
  expect after("ietele").race_pace() > after("").race_pace()
  expect after("ietele------").race_pace() < after("").race_pace()
}

test "a runner who is run into the ground rests until they've recovered" {
  expect not after("iii").needs_rest and after("iii").legs() == :sore
  expect after("iiii").needs_rest
  expect after("iiiiiii") == after("iiii---") and after("iiii---").needs_rest
  expect not after("iiii----").needs_rest
}

// The scenes rely on this, since they can't choose a runner's traits.
test "after six days of intervals any runner needs rest, though the hardiest doesn't after five" {
  traits = Traits { ..average_traits, recovery_days: each(4..8), fragility: each(80, 100, 130) }
  var runner = Runner("Ada", traits)
  for _ in 0..5 { _ = runner.train(:intervals, Company {}) }
  if traits.fragility == 80 and traits.recovery_days == 4 { expect not runner.needs_rest }

  _ = runner.train(:intervals, Company {})
  expect runner.needs_rest
}

test "hard days build less back to back, or if they're always the same" {
  runner = after("ie")
  expect runner.fitness_from(:long, 0) == 1_000
  expect after("i").fitness_from(:long, 0) == 500
  expect after("le").fitness_from(:long, 0) == 750
}

test "a runner gains more from the workout that suits them, and runs it quicker" {
  runner = after("")
  expect runner.fitness_from(:tempo, 0) == 1_495 and runner.fitness_from(:hills, 0) == 910
  expect runner.pace_in(:tempo) == 253_761 and runner.pace_in(:hills) == 291_271
}

test "up to three partners help, and chasing one hurts" {
  expect [0, 1, 3, 9].map(partners => after("").fitness_from(:long, partners))
    == [1_000, 1_050, 1_150, 1_150]

  var chaser = after("")
  _ = chaser.train(:long, Company { partners: 1, is_chasing: true })
  expect chaser.tiredness == 3_250 and chaser.soreness == 1_875
}

// These seasons end on the eve of a championship, on the Saturday of week 14.
pub const patient_season = "eeteele".repeat(9) + "ieteele".repeat(4) + "ee-e-"
pub const eager_season = "ieteile".repeat(13) + "ee-e-"

test "a patient season beats an eager one in November, though not in September" {
  expect after(eager_season[..26] + "-------").race_pace()
    < after(patient_season[..26] + "-------").race_pace()
  expect after(patient_season).race_pace() + 5_000 < after(eager_season).race_pace()
}

test "no single workout, run every day, comes near a patient season" {
  for letter in "-elthi".chars {
    monotonous = "{letter}".repeat(91) + "ee-e-"
    expect after(patient_season).race_pace() + 5_000 < after(monotonous).race_pace()
  }
}

test "no half year of training gives a silly pace" (
  traits: Traits,
  week: [Workout; 7],
  company: Company,
) {
  var runner = Runner("Ada", traits)
  for day in 0..182 {
    _ = runner.train(week[day % 7], company)
    expect -50_000 < runner.race_pace() - traits.untrained_pace < 100_000
  }
}

test "a runner who sharpens in September, or tapers in October, peaks too soon" {
  expect after(eager_season).verdict() is :peaked_too_soon(_, _)
  expect after("ie".repeat(30)).verdict() is :peaked_too_soon(42, _)

  early_taper = "eeteele".repeat(5) + "ieteele".repeat(4) + "ee-e-e-".repeat(5)
  expect after(early_taper).verdict() is :peaked_too_soon(days_ago, pace_lost)
    and 21 <= days_ago <= 28
    and pace_lost
      == after(early_taper).race_pace() - after(early_taper[..98 - days_ago]).race_pace()
}

test "a runner who tapers in time is ready, and one who is back at work is only tired" {
  expect after(patient_season).verdict() == :ready
  expect after("eeteele".repeat(6) + "ee-e-e-" + "ietel").verdict() is :tired(_)
}

test "a runner who never got better hasn't peaked" {
  expect after("").verdict() == :undertrained and after("-".repeat(60)).verdict() == :undertrained
  expect after("iiii").verdict() == :needed_rest
}

test "a taper hides a decline from the stopwatch, but not from the review" {
  expect after("ieteile".repeat(7) + "ee-e-").verdict() == :stale
}
