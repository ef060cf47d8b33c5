// Joining a season with a squad, planning its training, and leaving.
part of state

import random
import ./roster
import ./training

const max_squads_per_season = 100
const max_squads_per_member = 20

pub fn State.join(edit self, tx: Tx, code: Str, take name: Name) -> Player {
  // A squad is added only to the season whose code this is now, so an old code lets nobody in.
  claim every key: SquadKey {
    if (old @squads).row(key) is none and @squads.row(key) is not none {
      (old @seasons).row(key.0)?.code == code
    }
  }

  (id, season) =
    @seasons.find(it => it.code, code) else fail error.not_found("no season has that code")
  if season.coach == tx.user_id or @squads.has((id, tx.user_id)) {
    fail error.conflict("you're already in that season", code: "already_joined")
  }

  season.check_open(tx.now)
  if @squads.count_under(id) >= max_squads_per_season {
    fail error.conflict("a season has at most {max_squads_per_season} squads", code: "quota")
  }

  if @seasons_joined_by(tx.user_id).size >= max_squads_per_member {
    fail error.conflict("a member has at most {max_squads_per_member} squads", code: "quota")
  }

  if @squads_called(id, name) > 0 {
    fail error.conflict("another squad has that name", code: "name_taken")
  }

  if @has_raced_as(id, name) {
    fail error.conflict("a squad has already raced under that name", code: "name_taken")
  }

  var rng = fresh_luck()
  member = tx.members.get(tx.user_id) else panic("a caller who is signed in has an account")
  squad = Squad {
    name,
    member_name: member.name,
    runners: roster.invent(edit rng),
    plan: training.starting_plan(),
  }

  @squads.insert((id, tx.user_id), squad)
  @writer(tx, id).as_player()
}

fn fresh_luck() -> random.Rng { random.new(Random.bytes(8).load_le64(0)) }

pub fn State.set_plan(edit self, tx: Tx, player: Player, plan: Plan) {
  @season(player.season_id).check_open(tx.now)
  _ = @squads.update(player.key(), squad => { squad.plan = plan })
}

// A member may remove their own squad, and the coach anyone's.
pub fn State.remove_squad(edit self, tx: Tx, viewer: Viewer, member: Str) {
  if not @squads.has((viewer.season_id, member)) { fail error.not_found() }
  if member != viewer.user_id {
    // With the old code, they could come straight back.
    @change_code(viewer.as_coach())
  }

  @season(viewer.season_id).check_not_due(tx.now)
  @erase_squad(viewer.season_id, member)
}

fn State.erase_squad(edit self, season_id: Str, member: Str) {
  @squads.remove((season_id, member))
  _ = @practices.remove_range(:under((season_id, member)))
  _ = @lineups.remove_range(:under((season_id, member)))
  _ = @reviews.remove_range(:under((season_id, member)))
}
