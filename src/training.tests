import ./calendar { date }
import ./runner { after, average_traits, Traits }

pub fn week_of(workout: Planned) -> Week {
  Week {
    monday: workout,
    tuesday: workout,
    wednesday: workout,
    thursday: workout,
    friday: workout,
    saturday: workout,
    sunday: workout,
  }
}

fn group(take runners: Members, workout: Planned) -> Group {
  Group { name: "Group", runners, week: week_of(workout) }
}

fn with_pace(untrained_pace: Int) -> Runner {
  Runner("Bea", Traits { ..average_traits, untrained_pace })
}

test "a plan has each runner exactly once" {
  rest = group([4, 5, 6, 7, 8, 9, 10], :easy)
  expect has_everyone_once([rest, group([3, 1, 2], :long)])
  expect not has_everyone_once([rest, group([1, 2], :long)])
  expect not has_everyone_once([rest, group([1, 2, 2], :long)])
  expect not has_everyone_once([rest, group([1, 2, 3, 4], :long)])
  expect not has_everyone_once([])
}

test "each day of the week has its own workout" {
  week = Week {
    ..week_of(:easy),
    tuesday: :tempo,
    thursday: :hills,
    friday: :intervals,
    saturday: :long,
    sunday: :rest,
  }

  expect date("2027-08-23").through(date("2027-08-29")).map(day => week.on(day).name).join(" ")
    == "easy tempo easy hills intervals long rest"
}

test "runners do their own group's workout, unless they need rest" {
  var runners: Roster = List.filled(squad_size, after("")), rng = random.new(1)
  runners[9] = after("iiii")
  plan = Plan { groups: [group([2, 10], :long), group([1, 3, 4, 5, 6, 7, 8, 9], :easy)] }
  sessions = practice(edit runners, plan, date("2027-08-23"), edit rng)

  expect sessions[0].workout == :easy and sessions[1].workout == :long
  expect sessions[9] == Session { workout: :rest, tenths: none }

  // A partner who is resting is no company.
  expect runners[1] == after("l") and runners[9] == after("iiii-")
}

test "a race takes the place of a runner's workout" {
  var runners: Roster = List.filled(squad_size, after("")), rng = random.new(1)
  plan = Plan { groups: [group([1, 2], :long), group([3, 4, 5, 6, 7, 8, 9, 10], :easy)] }
  run = Run { number: 1, splits: List.filled(5, 2_400) }
  sessions = practice(edit runners, plan, date("2027-08-28"), edit rng, [run])

  expect sessions[0] == Session { workout: :race, tenths: 12_000 }
  expect runners[0] == after("r") and runners[1] == after("l")
}

test "a dropout logs the kilometers that they ran, and is built, tired and worn by the whole race" {
  var runners: Roster = List.filled(squad_size, after("")), rng = random.new(1)
  km = each(1..5)
  run = Run { number: 1, splits: List.filled(km, 2_400) }
  sessions = practice(edit runners, starting_plan(), date("2027-08-28"), edit rng, [run])

  expect sessions[0].workout == :race and sessions[0].km() == km and sessions[0].tenths is none
  expect runners[0] == after("r") and sessions[1].km() == 6
}

test "a runner chases a partner who is over 20 seconds a kilometer quicker, on hard days" {
  var runners: Roster = List.filled(squad_size, with_pace(250_000)), rng = random.new(1)
  runners[0] = with_pace(230_000)
  runners[1] = with_pace(250_001)
  for workout in [Workout.easy, Workout.tempo] {
    var squad: Roster = copy runners
    plan = Plan { groups: [group(everyone(), workout)] }
    sessions = practice(edit squad, plan, date("2027-08-23"), edit rng)
    expect sessions.count(each => each.was_chasing) == Int(workout is :tempo)
    expect sessions[1].was_chasing == (workout is :tempo)
  }
}

test "luck never hides which workouts suit a runner" (seed: u32) {
  var rng = random.new(seed)
  runner = after("")
  shares = [Workout.tempo, Workout.long, Workout.hills].map(workout => {
    tenths = practice_time(runner, workout, edit rng) else panic("they ran")
    tenths * 10_000 / (workout.km * workout.pace)
  })

  expect shares[0] < shares[1] < shares[2]
}
