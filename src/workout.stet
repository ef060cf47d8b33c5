// The kinds of workout, and what each does to an average runner.
import json { Json }

// `builds`, `tires`, `pounds` and `wears` add to a runner's fitness, tiredness, soreness and wear.
// `pace` is a percentage of the runner's race pace.
pub table Workout | km: Int | pace: Int | builds: Int | tires: Int | pounds: Int | wears: Int {
  rest            | 0       | 0         | 0           | 0          | 0           | 0
  easy            | 6       | 128       | 400         | 600        | 250         | 0
  long            | 12      | 125       | 1_000       | 2_600      | 1_500       | 100
  tempo           | 5       | 107       | 1_150       | 2_800      | 1_200       | 450
  hills           | 4       | 118       | 1_300       | 3_200      | 1_900       | 600
  intervals       | 4       | 96        | 1_800       | 3_800      | 2_200       | 1_300
  race            | 5       | 100       | 1_200       | 4_500      | 2_400       | 900
}

pub Workout is Json

pub fn Workout.is_hard(self) -> Bool { self is not (:rest | :easy) }
