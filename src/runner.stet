// How one runner responds to training. What's private here is hidden from the players, who have to
// work it out from practice times.
import json { Json }
import server/store
import ./workout { Workout }

// Paces, and the levels that add to or take from them, are in milliseconds for each kilometer.
pub type Pace = Int where 200_000 <= it <= 400_000
type Fitness = Int where 0 <= it <= 150_000
type Level = Int where 0 <= it <= 1_000_000

pub type RecoveryDays = Int where 4 <= it <= 7
pub type Fragility = Int where 80 <= it <= 130  // a percentage of the usual soreness

pub data Traits {
  untrained_pace: Pace,
  thrives_on: Workout,
  struggles_with: Workout,
  recovery_days: RecoveryDays,
  fragility: Fragility,
}

// Each night a level loses one part in this many. Tiredness goes by the runner's `recovery_days`.
const fitness_days = 42
const soreness_days = 4
const wear_days = 120

const summer_fitness = 8_000

// A runner needs rest from when they're this sore until they're back under `rested_soreness`.
const soreness_limit = 7_000
const rested_soreness = 3_000

// Wear costs nothing up to here, which is about five weeks with two interval sessions in each. Past
// it a runner goes stale, and that's what punishes a squad that sharpens in September.
const free_wear = 12_000

// The morning on which a runner would have raced best so far, and their pace and shape then.
data Peak { days_ago: Int, pace: Int, shape: Int }

pub type Runner {
  pub readonly name: Text,
  pub readonly needs_rest: Bool = false,
  traits: Traits,
  fitness: Fitness = summer_fitness,
  tiredness: Level = 0,
  soreness: Level = 0,
  wear: Level = 0,
  yesterday: Workout = :rest,
  last_hard_workout: Workout? = none,
  peak: Peak? = none,
}
  claim if @soreness >= soreness_limit { @needs_rest }

pub Runner is store.Row

pub fn Runner.new(name: Str, traits: Traits) -> Runner { Runner { name, traits } }

// ## Training

// Who a runner trains with. One who `is_chasing` is straining to stay with a much quicker partner.
pub data Company { partners: Size = 0, is_chasing: Bool = false }

// Takes the runner through one day, and returns the workout that they did.
pub fn Runner.train(edit self, planned: Workout, company: Company) -> Workout {
  claim result == if old @needs_rest { Workout.rest } else { planned }

  // Fitness comes and goes slowly: by under 3 seconds a kilometer, and by under a fortieth.
  claim old @fitness - old @fitness / 40 <= @fitness < old @fitness + 3_000

  // A workout adds more tiredness than fitness, on top of what the night leaves of each.
  claim if result is not :rest {
    @tiredness - faded(old @tiredness, @traits.recovery_days)
      > @fitness - faded(old @fitness, fitness_days)
      > 0
  }

  // Rest takes at least a seventh off tiredness, and nobody is left needing it forever.
  claim if result is :rest { @tiredness <= old @tiredness - old @tiredness / 7 }
  claim if old @needs_rest and @needs_rest { @soreness < old @soreness }

  claim if result is :rest { @has_rested(old self) }

  @peak = @peak_by_tomorrow()
  workout = if @needs_rest { Workout.rest } else { planned }
  strain = if company.is_chasing and workout.is_hard() { 125 } else { 100 }

  // Tired legs get sore sooner.
  pounding = percent(percent(workout.pounds, @traits.fragility), 100 + @tiredness / 300)

  @fitness = faded(@fitness, fitness_days) + @fitness_from(workout, company.partners)
  @tiredness = faded(@tiredness, @traits.recovery_days) + percent(workout.tires, strain)
  @wear = faded(@wear, wear_days) + workout.wears
  @yesterday = workout
  if workout.is_hard() { @last_hard_workout = workout }

  @soreness = faded(@soreness, soreness_days) + percent(pounding, strain)
  @needs_rest = @soreness >= if @needs_rest { rested_soreness } else { soreness_limit }
  workout
}

// Whether the day did nothing to the runner but let every level fade.
pub fn Runner.has_rested(self, morning: Runner) -> Bool {
  @yesterday is :rest
    and @fitness <= morning.fitness
    and @tiredness <= morning.tiredness
    and @soreness <= morning.soreness
    and @wear <= morning.wear
}

fn Runner.peak_by_tomorrow(self) -> Peak? {
  // A runner who has yet to beat their first day hasn't peaked at all.
  best_pace = @peak?.pace else (@traits.untrained_pace - summer_fitness)
  if @race_pace() < best_pace {
    return Peak { days_ago: 1, pace: @race_pace(), shape: @shape() }
  }

  @peak.map(peak => Peak { ..peak, days_ago: peak.days_ago + 1 })
}

fn Runner.fitness_from(self, workout: Workout, partners: Size) -> Int {
  claim if workout is :rest { result == 0 } else { 0 < result < min(workout.tires, 3_000) }

  var gain = percent(workout.builds, 100 + 30 * @response_to(workout))
  gain = percent(gain, 100 + 5 * min(partners, 3))

  // Without these two, the best plan would be a runner's favorite workout every day.
  if workout.is_hard() and @yesterday.is_hard() { gain = percent(gain, 50) }
  if @last_hard_workout == workout { gain = percent(gain, 75) }
  gain
}

// 1 for the workout that suits the runner, -1 for the one that doesn't, and otherwise 0.
pub fn Runner.response_to(self, workout: Workout) -> Int {
  if not workout.is_hard() { return 0 }
  if workout == @traits.thrives_on { 1 } else if workout == @traits.struggles_with { -1 } else { 0 }
}

fn faded(level: Int, days: Int) -> Int { level - level / days }

fn percent(amount: Int, share: Int) -> Int { amount * share / 100 }

// ## Speed

// The pace that the runner could hold today, over 5 km on the flat.
pub fn Runner.race_pace(self) -> Int { @traits.untrained_pace - @shape() + @heaviness() }

// What training has made of the runner. A few days of rest hardly change it.
fn Runner.shape(self) -> Int { @fitness - @staleness() }

fn Runner.staleness(self) -> Int { max(@wear - free_wear, 0) }

// The part of today's pace that a few days of rest would cure.
pub fn Runner.heaviness(self) -> Int { @tiredness + @soreness / 3 }

// Today's pace in a workout. It's 2% quicker in the one that suits them, which is a player's clue.
pub fn Runner.pace_in(self, workout: Workout) -> Int {
  percent(percent(@race_pace(), workout.pace), 100 - 2 * @response_to(workout))
}

// ## What a runner tells their coach

pub type Energy = fresh | normal | tired | exhausted
pub type Legs = fine | tight | sore

pub Energy is Json
pub Legs is Json

pub fn Runner.energy(self) -> Energy {
  match @tiredness {
    0..3_500 => :fresh
    3_500..8_000 => :normal
    8_000..13_000 => :tired
    else => :exhausted
  }
}

pub fn Runner.legs(self) -> Legs {
  match @soreness {
    0..3_000 => :fine
    3_000..5_000 => :tight
    else => :sore
  }
}

// ## After a meet

// `pace_lost` is how much quicker the runner would have been at their peak, or with fresh legs.
pub type Verdict =
  | needed_rest
  | peaked_too_soon(days_ago: Int, pace_lost: Int)
  | stale
  | tired(pace_lost: Int)
  | undertrained
  | ready
  | not_qualified

// What most held the runner back, if they were entered in a meet today.
pub fn Runner.verdict(self) -> Verdict {
  if @needs_rest { return :needed_rest }

  // It takes both. A taper costs some shape but no pace, and a hard week does the opposite.
  if @peak is some(peak) and @race_pace() - peak.pace >= 2_000 and peak.shape - @shape() >= 1_000 {
    return :peaked_too_soon(peak.days_ago, @race_pace() - peak.pace)
  }

  if @heaviness() >= max(5_000, @staleness()) { return :tired(@heaviness()) }
  if @staleness() >= 2_500 { return :stale }
  if @fitness < 2 * summer_fitness { :undertrained } else { :ready }
}
