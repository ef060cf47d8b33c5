// Creating and deleting seasons.
part of state

import error

const max_seasons_per_coach = 5

pub fn State.add_season(
  edit self,
  edit tx: Tx,
  take name: Name,
  take calendar: Calendar,
) -> Viewer {
  if @seasons.count_by(it => it.coach, tx.user_id) >= max_seasons_per_coach {
    fail error.conflict("a coach has at most {max_seasons_per_coach} seasons", code: "quota")
  }

  id = tx.new_id()
  @seasons.insert(id, Season { name, coach: tx.user_id, code: new_code(), calendar })
  @writer(tx, id)
}

pub fn State.delete_season(edit self, edit tx: Tx, coach: Coach) {
  @erase_season(edit tx, coach.season_id)
}

// A full season is 30,000 rows, and a full server may have only 128 KB for a change. So this
// removes just the season's own row, without which nobody is admitted, and `sweep` gets the rest.
fn State.erase_season(edit self, edit tx: Tx, id: Str) {
  claim @seasons.row(id) is none and @has_only_changed_season(old self, id)

  tx.allow_when_full()
  @seasons.remove(id)
  @deleted_seasons.insert(id, DeletedSeason { sweep_at: tx.now })
}
