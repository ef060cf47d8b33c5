// The code that members join a season with.
part of state

import codec

fn new_code() -> Text { codec.hex(Random.bytes(8)) }

pub fn State.change_code(edit self, coach: Coach) {
  // Nothing changes but that season's code.
  claim identical(self, State { ..old self, seasons: @seasons })
  claim @seasons.differs_only_at(old @seasons, coach.season_id)
  claim if (old @seasons).row(coach.season_id) is some(was) {
    @seasons.row(coach.season_id) is some(now) and now == Season { ..was, code: now.code }
  }

  code = new_code()
  _ = @seasons.update(coach.season_id, season => { season.code = code })
}
