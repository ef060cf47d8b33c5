// Who may race, and how a race goes.
import json { Json }
import ./roster { Number, Roster }

// `pace` is a percentage of the pace on the flat.
pub table Course | pace: Int {
  flat           | 100
  rolling        | 102
  hilly          | 105
}

pub Course is Json

pub type Entries = List<Number>
  where it.size <= 7 and Set.of(it).size == it.size, "must be at most 7 different runners"

// The runners that a squad has entered in one meet.
pub data Lineup { runners: Entries = [] }

// The entered runners who need rest. They can't be entered, and on the day they're scratched.
pub fn Lineup.resting(self, roster: Roster) -> List<Number> {
  @runners.filter(number => roster[number - 1].needs_rest)
}
