// Creating and deleting seasons.
part of state

import codec
import error

const max_seasons_per_coach = 5

pub fn State.add_season(
  edit self,
  edit tx: Tx,
  take name: Name,
  take calendar: Calendar,
) -> Viewer {
  if @seasons.count_by(it => it.coach, tx.user_id) >= max_seasons_per_coach {
    fail error.conflict("a coach has at most {max_seasons_per_coach} seasons", code: "quota")
  }

  id = tx.new_id()
  @seasons.insert(id, Season { name, coach: tx.user_id, code: new_code(), calendar })
  @writer(tx, id)
}

fn Season.check_open(self, now: Moment) {
  if @calendar.next is none {
    fail error.conflict("the season is over", code: "season_over")
  }

  @check_not_due(now)
}

// The server may be late in playing a day, as after an outage, and nobody may gain by that.
fn Season.check_not_due(self, now: Moment) {
  if @calendar.is_due(now) {
    fail error.conflict("a day is being played, so try again in a moment", code: "day_in_play")
  }
}

fn new_code() -> Text { codec.hex(Random.bytes(8)) }

pub fn State.change_code(edit self, coach: Coach) {
  // Nothing changes but that season's code.
  claim identical(self, State { ..old self, seasons: @seasons })
  claim @seasons.differs_only_at(old @seasons, coach.season_id)
  claim if (old @seasons).row(coach.season_id) is some(was) {
    @seasons.row(coach.season_id) is some(now) and now == Season { ..was, code: now.code }
  }

  code = new_code()
  _ = @seasons.update(coach.season_id, season => { season.code = code })
}

pub fn State.delete_season(edit self, coach: Coach) { @erase_season(coach.season_id) }

// Deletes one season or squad that a removed member had, and returns false if there's none left. A
// full season is 30,000 rows, which is enough for one change. The library calls this as that
// member.
pub fn State.clean_up_member(edit self, edit tx: Tx, _member_id: Str) -> Bool {
  if @seasons.all_with_key(it => it.coach, tx.user_id).keys().first() is some(id) {
    @erase_season(id)
    return true
  }

  (id, member) = @squads.all_with_key(it => it.member, tx.user_id).keys().first() else return false
  @season(id).check_not_due(tx.now)  // If this fails, the library tries again later.
  @erase_squad(id, member)
  true
}

fn State.erase_season(edit self, id: Str) {
  // A new table won't compile until it's listed here.
  State {
    seasons: _,
    squads: _,
    practices: _,
    meets: _,
    lineups: _,
    results: _,
    reviews: _,
    final_standings: _,
  } = self

  @seasons.remove(id)
  _ = @squads.remove_range(:under(id))
  _ = @practices.remove_range(:under(id))
  _ = @meets.remove_range(:under(id))
  _ = @lineups.remove_range(:under(id))
  _ = @results.remove_range(:under(id))
  _ = @reviews.remove_range(:under(id))
  @final_standings.remove(id)
}
