// A squad's weekly plan, and a day of practice under it.
import json { Json }
import random { Rng }
import time { Date }
import ./race { Run }
import ./roster { Number, Roster, squad_size }
import ./runner { Company, Runner }
import ./workout { Workout }

pub type Planned = Workout where it is not :race, "can't be a race, which takes a lineup"

pub data Week {
  monday: Planned,
  tuesday: Planned,
  wednesday: Planned,
  thursday: Planned,
  friday: Planned,
  saturday: Planned,
  sunday: Planned,
}

pub fn Week.on(self, date: Date) -> Workout {
  [@monday, @tuesday, @wednesday, @thursday, @friday, @saturday, @sunday][date.weekday() - 1]
}

pub type GroupName = Text
  where not it.is_blank() and it.char_count() <= 60, "must be 1 to 60 characters"

pub type Members = List<Number> where not it.is_empty(), "must have a runner"

pub data Group { name: GroupName, runners: Members, week: Week }

pub type Groups = List<Group>
  where has_everyone_once(it), "must have each runner in exactly one group"

fn has_everyone_once(groups: [Group]) -> Bool {
  groups.flat_map(group => group.runners).sorted() == everyone()
}

fn everyone() -> List<Number> { List.filled_by(squad_size, i => i + 1) }

// A plan repeats every week until it's replaced.
pub data Plan { groups: Groups }
pub Plan is Json

// What a new squad does. It's safe, and it's easy to beat.
pub fn starting_plan() -> Plan {
  week = Week {
    monday: :easy,
    tuesday: :tempo,
    wednesday: :easy,
    thursday: :easy,
    friday: :easy,
    saturday: :easy,
    sunday: :rest,
  }

  Plan { groups: [Group { name: "Everyone", runners: everyone(), week }] }
}

pub fn Plan.group_of(self, number: Number) -> read Group {
  @groups.first_where(group => group.runners.has(number)) else panic("every runner has a group")
}

// ## A day of practice

// What one runner did on one day. `tenths` is their time in tenths of a second. It's none if they
// rested, or didn't finish a race. `stopped_at_km` is how far they got in such a race, and is
// none in logs that were saved without it.
pub data Session {
  workout: Workout,
  tenths: Int?,
  was_chasing: Bool = false,
  stopped_at_km: u8? = none,
}

// How far the runner ran.
pub fn Session.km(self) -> Int { @stopped_at_km else @workout.km }

// A runner chases a partner whose race pace is this much quicker, in milliseconds a kilometer.
const chasing_gap = 20_000

// Takes each runner through the day, and returns their sessions in the roster's order. Those who
// have one of the `races` do that in place of their group's workout.
pub fn practice(
  edit runners: Roster,
  plan: Plan,
  date: Date,
  edit rng: Rng,
  races: [Run] = [],
) -> List<Session> {
  proved require every run in races { not runners[run.number - 1].needs_rest }
  proved require races.all_distinct(run => run.number)
  claim result.size == squad_size

  // A runner who needs rest does nothing else, whatever their plan says.
  claim every i in 0..squad_size { rests_if_needed((old runners)[i], runners[i], result[i]) }

  // Everyone else runs their race, or else does their group's workout.
  claim every i in 0..squad_size {
    (old runners)[i].needs_rest or result[i].workout == assigned(plan, date, races, i + 1)
  }

  // A race is logged as it was run.
  claim every run in races { result[run.number - 1].agrees_with(run) }

  morning = copy runners
  at_practice = everyone().filter(number => {
    not morning[number - 1].needs_rest and not races.any(run => run.number == number)
  })

  var sessions = List<Session>()
  for done, number in everyone() {
    invariant sessions.size == done
    invariant every i in done..squad_size { runners[i] == morning[i] }
    invariant every i in 0..done { rests_if_needed(morning[i], runners[i], sessions[i]) }
    invariant every i in 0..done {
      morning[i].needs_rest or sessions[i].workout == assigned(plan, date, races, i + 1)
    }

    invariant every run in races {
      run.number > done or sessions[run.number - 1].agrees_with(run)
    }

    edit runner = runners[number - 1]
    if races.first_where(run => run.number == number) is some(run) {
      sessions.push(Session {
        workout: runner.train(:race, Company {}),
        tenths: run.tenths(),
        stopped_at_km: if run.is_finished() { none } else { u8(run.splits.size) },
      })

      continue
    }

    group = plan.group_of(number)
    partners = group.runners.filter(other => other != number and at_practice.has(other))
    company = company_of(morning[number - 1], partners.map(other => morning[other - 1]))
    workout = runner.train(group.week.on(date), company)
    sessions.push(Session {
      workout,
      tenths: practice_time(morning[number - 1], workout, edit rng),
      was_chasing: company.is_chasing and workout.is_hard(),
    })
  }

  sessions
}

fn company_of(runner: Runner, partners: [Runner]) -> Company {
  is_chasing = partners.any(partner => runner.race_pace() - partner.race_pace() > chasing_gap)
  Company { partners: partners.size, is_chasing }
}

// Luck is up to 0.7% either way, so one session hints at a runner's traits, and a few show them.
fn practice_time(runner: Runner, workout: Workout, edit rng: Rng) -> Int? {
  if workout is :rest { return none }
  workout.km * runner.pace_in(workout) * rng.between(993, 1_007) / 1_000 / 100
}

// ## The rules, as the claims state them

// If a runner needed rest in the morning, their log shows a rest, and so does their body.
pub spec fn rests_if_needed(morning: Runner, evening: Runner, session: Session) -> Bool {
  if morning.needs_rest {
    session.workout is :rest and session.tenths is none and evening.has_rested(morning)
  }
}

// A race's log has a kilometer for each split, and a time only if there are all five.
pub spec fn Session.agrees_with(self, run: Run) -> Bool {
  @workout is :race
    and @km() == run.splits.size
    and if run.splits.size == 5 {
      @tenths is some(tenths) and tenths == run.splits.sum()
    } else {
      @tenths is none
    }
}

spec fn assigned(plan: Plan, date: Date, races: [Run], number: Number) -> Workout? {
  if races.any(run => run.number == number) { return Workout.race }
  group = try plan.groups.first_where(each => each.runners.has(number))
  group.week.on(date)
}
