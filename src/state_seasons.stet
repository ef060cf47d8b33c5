// Creating and deleting seasons.
part of state

import codec
import error

const max_seasons_per_coach = 5

pub fn State.add_season(
  edit self,
  edit tx: Tx,
  take name: Name,
  take calendar: Calendar,
) -> Viewer {
  if @seasons.count_by(it => it.coach, tx.user_id) >= max_seasons_per_coach {
    fail error.conflict("a coach has at most {max_seasons_per_coach} seasons", code: "quota")
  }

  id = tx.new_id()
  @seasons.insert(id, Season { name, coach: tx.user_id, code: new_code(), calendar })
  @writer(tx, id)
}

fn Season.check_open(self, now: Moment) {
  if @calendar.next is none {
    fail error.conflict("the season is over", code: "season_over")
  }

  @check_not_due(now)
}

// The server may be late in playing a day, as after an outage, and nobody may gain by that.
fn Season.check_not_due(self, now: Moment) {
  if @calendar.is_due(now) {
    fail error.conflict("a day is being played, so try again in a moment", code: "day_in_play")
  }
}

fn new_code() -> Text { codec.hex(Random.bytes(8)) }

pub fn State.change_code(edit self, coach: Coach) {
  // Nothing changes but that season's code.
  claim identical(self, State { ..old self, seasons: @seasons })
  claim @seasons.differs_only_at(old @seasons, coach.season_id)
  claim if (old @seasons).row(coach.season_id) is some(was) {
    @seasons.row(coach.season_id) is some(now) and now == Season { ..was, code: now.code }
  }

  code = new_code()
  _ = @seasons.update(coach.season_id, season => { season.code = code })
}

pub fn State.delete_season(edit self, edit tx: Tx, coach: Coach) {
  @erase_season(edit tx, coach.season_id)
}

// Deletes one season or squad that a removed member had, and returns false if there's none left.
// The library calls this as that member.
pub fn State.clean_up_member(edit self, edit tx: Tx, _member_id: Str) -> Bool {
  if @seasons.all_with_key(it => it.coach, tx.user_id).keys().first() is some(id) {
    @erase_season(edit tx, id)
    return true
  }

  (id, member) = @squads.all_with_key(it => it.member, tx.user_id).keys().first() else return false
  if @seasons.get(id) is some(season) {
    season.check_not_due(tx.now)  // If this fails, the library tries again later.
  }

  @erase_squad(id, member)
  true
}

// A full season is 30,000 rows, and a full server may have only 128 KB for a change. So this
// removes just the season's own row, without which nobody is admitted, and `sweep` gets the rest.
fn State.erase_season(edit self, edit tx: Tx, id: Str) {
  claim @seasons.row(id) is none and @has_only_changed_season(old self, id)

  tx.allow_when_full()
  @seasons.remove(id)
  @deleted_seasons.insert(id, DeletedSeason { sweep_at: tx.now })
}

// Runs for as long as the server does. After a crash, it goes on from where it was.
pub fn sweep_deleted_seasons() {
  jobs.when_due(database, state => state.deleted_seasons.times(it => it.due), State.sweep)
}

fn State.sweep(edit self, edit tx: Tx, id: Str) {
  claim @has_only_changed_season(old self, id)

  if @seasons.has(id) { panic("a deleted season's id isn't used again") }

  tx.allow_when_full()
  @remove_a_few_rows_of(id)
  if @has_rows_of(id) {
    _ = @deleted_seasons.update(id, deleted => { deleted.sweep_at += 1ms })
  } else {
    @deleted_seasons.remove(id)
  }
}

// Squads go first, since the rules keep their logs until then. A meet's results take the most
// memory to remove, so they wait until the other rows have made room.
fn State.remove_a_few_rows_of(edit self, id: Str) {
  if @squads.remove_range(:under(id), limit: 5).size > 0 { return }
  if @practices.remove_range(:under(id), limit: 100).size > 0 { return }
  if @lineups.remove_range(:under(id), limit: 100).size > 0 { return }
  if @reviews.remove_range(:under(id), limit: 100).size > 0 { return }
  if @meets.remove_range(:under(id), limit: 100).size > 0 { return }
  if @results.remove_range(:under(id), limit: 1).size > 0 { return }
  @final_standings.remove(id)
}

fn State.has_rows_of(self, id: Str) -> Bool {
  // A new table won't compile until it's listed here.
  State {
    seasons: _,
    squads: _,
    practices: _,
    meets: _,
    lineups: _,
    results: _,
    reviews: _,
    final_standings: _,
    deleted_seasons: _,
  } = self

  @squads.count_under(id) > 0
    or @practices.count_under(id) > 0
    or @lineups.count_under(id) > 0
    or @reviews.count_under(id) > 0
    or @meets.count_under(id) > 0
    or @results.count_under(id) > 0
    or @final_standings.has(id)
}

// Whether every other season has just the rows that it had before.
spec fn State.has_only_changed_season(self, before: State, id: Str) -> Bool {
  (every key: Text {
    key == id
      or (@seasons.row(key) == before.seasons.row(key)
        and @final_standings.row(key) == before.final_standings.row(key))
  })
    and (every key: SquadKey { key.0 == id or @squads.row(key) == before.squads.row(key) })
    and (every key: (Text, Date) {
      key.0 == id
        or (@meets.row(key) == before.meets.row(key)
          and @results.row(key) == before.results.row(key))
    })
    and (every key: SquadDay {
      key.0 == id
        or (@practices.row(key) == before.practices.row(key)
          and @lineups.row(key) == before.lineups.row(key)
          and @reviews.row(key) == before.reviews.row(key))
    })
}
