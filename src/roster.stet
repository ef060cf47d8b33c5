// Invents a squad's runners.
import random { Rng }
import ./runner { Fragility, Pace, RecoveryDays, Runner, Traits }
import ./workout { Workout }

pub const squad_size = 10

// A runner's number in their squad. Runner 1 is first in its list.
pub type Number = Int where 1 <= it <= squad_size

pub type Roster = List<Runner> where it.size == squad_size

// Every squad is dealt these same traits in a different order, so that none is born a winner.
// Talent drops off after the fourth runner, which leaves the fifth place to be won by coaching.
const paces: List<Pace> = [
  226_000, 231_000, 235_000, 238_000, 247_000, 249_000, 251_000, 253_000, 256_000, 260_000,
]

const recovery_times: List<RecoveryDays> = [4, 4, 5, 5, 5, 5, 6, 6, 7, 7]
const fragilities: List<Fragility> = [80, 85, 90, 95, 100, 100, 105, 110, 120, 130]

// The workout that a runner thrives on, and the one that they struggle with.
const responses: List<(Workout, Workout)> = [
  (:long, :intervals),
  (:long, :hills),
  (:long, :tempo),
  (:tempo, :hills),
  (:tempo, :long),
  (:tempo, :intervals),
  (:hills, :long),
  (:hills, :tempo),
  (:intervals, :long),
  (:intervals, :hills),
]

const first_names = """
  Ada Amir Bea Caleb Dara Diego Eli Esme Farah Finn Gus Hana Imani Ivan Jo Jonah Kai Lena
  Luis Mei Milo Nia Noor Omar Pia Quinn Rosa Sam Tariq Tess Uma Vic Wren Yara Yusuf Zoe
  """

const last_names = """
  Abara Becker Castillo Dang Ellis Fontaine Gill Haddad Ito Jensen Kowalski Lund Mbeki
  Novak Okafor Park Quist Reyes Sato Tran Ueda Varga Walsh Xiong Young Zamora
  """

pub fn invent(edit rng: Rng) -> Roster {
  firsts = shuffled(first_names.words().map(name => "{name}"), edit rng)
  lasts = shuffled(last_names.words().map(name => "{name}"), edit rng)
  dealt_paces = shuffled(paces, edit rng)
  dealt_recovery_times = shuffled(recovery_times, edit rng)
  dealt_fragilities = shuffled(fragilities, edit rng)
  dealt_responses = shuffled(responses, edit rng)

  List.filled_by(squad_size, i => {
    traits = Traits {
      untrained_pace: dealt_paces[i],
      thrives_on: dealt_responses[i].0,
      struggles_with: dealt_responses[i].1,
      recovery_days: dealt_recovery_times[i],
      fragility: dealt_fragilities[i],
    }

    Runner("{firsts[i]} {lasts[i]}", traits)
  })
}

fn shuffled<T>(take items: List<T>, edit rng: Rng) -> List<T> {
  rng.shuffle(edit items)
  items
}
