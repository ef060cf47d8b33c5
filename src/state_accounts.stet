// Cleaning up after an account that has been deleted.
part of state

// Deletes one season or squad that a removed member had, and returns false if there's none left.
// The library calls this as that member.
pub fn State.clean_up_member(edit self, edit tx: Tx, _member_id: Str) -> Bool {
  if @seasons.all_with_key(it => it.coach, tx.user_id).keys().first() is some(id) {
    @erase_season(edit tx, id)
    return true
  }

  (id, member) = @squads.all_with_key(it => it.member, tx.user_id).keys().first() else return false
  if @seasons.get(id) is some(season) {
    season.check_not_due(tx.now)  // If this fails, the library tries again later.
  }

  @erase_squad(id, member)
  true
}
