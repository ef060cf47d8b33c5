import ./runner { after, patient_season }

fn runs_of(runner: Runner, course: Course) -> List<Run> {
  var rng = random.new(1)
  List.filled_by(500, _ => Run { number: 1, splits: splits_for(runner, course, edit rng) })
}

fn median_time(runner: Runner, course: Course) -> Int {
  times = runs_of(runner, course).filter_map(run => run.tenths()).sorted()
  times[times.size / 2]
}

test "an entered runner who has come to need rest doesn't start" {
  var roster: Roster = List.filled(10, after("")), rng = random.new(1)
  roster[2] = after("iiii")
  runs = Lineup { runners: [5, 3, 1] }.race(roster, :flat, edit rng)
  expect runs.map(run => run.number) == [5, 1]
}

test "a race goes by the runner's pace and the course" {
  expect (median_time(after(""), :flat) - 12_100).abs() < 20
  expect median_time(after(patient_season), :flat) < 11_500

  // This runner struggles with hills, which adds 2% to the course's 5%.
  expect (median_time(after(""), :hilly) - 12_947).abs() < 20
}

test "a tired runner fades late" {
  fades = [after(""), after("tltl")].map(runner => {
    runs = runs_of(runner, :flat).filter(run => run.is_finished())
    runs.sum(run => run.splits[4] - run.splits[0]) / runs.size
  })

  expect fades[1] > fades[0] + 50
}

test "sore runners sometimes drop out, and those whose legs are fine never do" {
  expect runs_of(after(""), :flat).all(run => run.is_finished())
  expect 50 < runs_of(after("iii"), :flat).count(run => run.tenths() is none) < 100
}
