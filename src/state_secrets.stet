// What's hidden from one user. privacy.stet proves that their replies don't depend on it.
part of state

import ./runner { Runner }

// Whether two states differ only in what `user` may not know: other squads' runners, plans,
// practices, lineups and reviews, the traits and levels of their own runners, and which deleted
// seasons are being swept.
pub spec fn State.looks_like(self, other: State, user: Str) -> Bool {
  identical(@seasons, other.seasons)
    and identical(@meets, other.meets)
    and identical(@results, other.results)
    and identical(@final_standings, other.final_standings)
    and (every key: SquadKey {
      squads_look_alike(@squads.row(key), other.squads.row(key), key.1 == user)
    })
    and (every key: SquadDay {
      if key.1 == user {
        @practices.row(key) == other.practices.row(key)
          and @lineups.row(key) == other.lineups.row(key)
          and @reviews.row(key) == other.reviews.row(key)
      }
    })
}

spec fn squads_look_alike(one: Squad?, other: Squad?, is_own: Bool) -> Bool {
  (some(a), some(b)) = (one, other) else return one is none and other is none
  a.name == b.name
    and a.member_name == b.member_name
    and if is_own {
      a.plan == b.plan and every i, runner in a.runners { runners_look_alike(runner, b.runners[i]) }
    }
}

// A member is told just this of a runner: one of four words for energy, and one of three for legs.
spec fn runners_look_alike(a: Runner, b: Runner) -> Bool {
  a.name == b.name
    and a.needs_rest == b.needs_rest
    and a.energy() == b.energy()
    and a.legs() == b.legs()
}

pub spec fn State.is_coached_by(self, season_id: Str, user: Str) -> Bool {
  @seasons.row(season_id)?.coach == user
}

// Nobody has a squad in a deleted season, whatever is left to sweep.
pub spec fn State.has_squad_of(self, season_id: Str, user: Str) -> Bool {
  @seasons.row(season_id) is not none and @squads.row((season_id, user)) is not none
}

// ## Walks
// The prover doesn't see by itself that a walk gives the same rows in two tables that differ
// elsewhere, so each walk that a reply makes has a lemma.

pub proof fn same_viewers(a: State, b: State, caller: SignedIn<Text>) {
  require a.looks_like(b, caller.id)
  claim if a.viewers(caller) returns one and b.viewers(caller) returns other { one == other }

  same_squads_joined(a, b, caller.id)
}

proof fn same_squads_joined(a: State, b: State, user: Str) {
  require a.looks_like(b, user)
  claim a.squads.all_with_key(it => it.member, user).keys()
    == b.squads.all_with_key(it => it.member, user).keys()

  same_keys(
    a.squads.all_with_key(it => it.member, user).keys(),
    b.squads.all_with_key(it => it.member, user).keys(),
  )
}

pub proof fn same_latest_practice(a: State, b: State, player: Player) {
  require a.looks_like(b, player.member)
  claim a.latest_practice(player) == b.latest_practice(player)
}

pub proof fn same_squads_in(a: State, b: State, user: Str, season_id: Str) {
  require a.looks_like(b, user)
  claim a.squads_in(season_id) == b.squads_in(season_id)

  ours = a.squads.all().under(season_id).to_list()
  theirs = b.squads.all().under(season_id).to_list()
  same_keys(ours.map(row => row.0), theirs.map(row => row.0))
  prove ours.size == theirs.size
  prove every i in 0..ours.size { ours[i].0 == theirs[i].0 }
  prove every i in 0..ours.size {
    a.squads.row(ours[i].0) == ours[i].1 and b.squads.row(ours[i].0) == theirs[i].1
  }

  prove every i in 0..ours.size {
    ours[i].1.name == theirs[i].1.name and ours[i].1.member_name == theirs[i].1.member_name
  }
}

pub proof fn same_log(a: State, b: State, player: Player, number: Number) {
  require a.looks_like(b, player.member)
  claim if a.log_of(player, number) returns one and b.log_of(player, number) returns other {
    one == other
  }

  ours = a.practices.all().under(player.key()).to_list()
  theirs = b.practices.all().under(player.key()).to_list()
  xs = ours.map(row => row.0)
  ys = theirs.map(row => row.0)
  prove every key: SquadDay {
    xs.has(key)
      == (key.0 == player.season_id and key.1 == player.member and a.practices.row(key) is not none)
  }

  prove every key: SquadDay {
    ys.has(key)
      == (key.0 == player.season_id and key.1 == player.member and b.practices.row(key) is not none)
  }

  same_keys(xs, ys)
  prove ours.size == theirs.size
  prove every i in 0..ours.size { ours[i].0 == theirs[i].0 }
  prove every i in 0..ours.size { ours[i].1 == theirs[i].1 }
  prove ours == theirs
}

// Two walks that go in order of key, and find the same keys, give the same list.
proof fn same_keys<K: Exact + Ordered>(xs: [K], ys: [K]) {
  require every j in 0..xs.size {
    every i in 0..j { xs[i] < xs[j] }
  }

  require every j in 0..ys.size {
    every i in 0..j { ys[i] < ys[j] }
  }

  require every x in xs { ys.has(x) }, every y in ys { xs.has(y) }
  claim xs == ys
}
