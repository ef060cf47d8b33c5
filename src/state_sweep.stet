// The job that removes what a deleted season has left, a few rows at a time.
part of state

// How many rows one step removes. A squad holds ten runners and a plan, and a meet's results up to
// 700 runs, so fewer of those fit in a full server.
const small_rows_per_step = 100
const squads_per_step = 5
const results_per_step = 1

// A step is one change. It removes from one table, and the last also removes the DeletedSeason.
claim max(small_rows_per_step, max(squads_per_step, results_per_step)) + 1 <= max_rows_removed

// Runs for as long as the server does. After a crash, it goes on from where it was.
pub fn sweep_deleted_seasons() {
  jobs.when_due(database, state => state.deleted_seasons.times(it => it.due), State.sweep)
}

fn State.sweep(edit self, edit tx: Tx, id: Str) {
  claim @has_only_changed_season(old self, id)

  if @seasons.has(id) { panic("a deleted season's id isn't used again") }

  tx.allow_when_full()
  @remove_a_few_rows_of(id)
  if @has_rows_of(id) {
    // `when_due` saves a step only if its row goes or gets another time. This is the least that the
    // time can move on, so the next step follows at once.
    _ = @deleted_seasons.update(id, deleted => { deleted.sweep_at += 1ms })
  } else {
    @deleted_seasons.remove(id)
  }
}

// Squads go first, since the rules keep their logs until then. A meet's results take the most
// memory to remove, so they wait until the other rows have made room.
fn State.remove_a_few_rows_of(edit self, id: Str) {
  if @squads.remove_range(:under(id), limit: squads_per_step).size > 0 { return }
  if @practices.remove_range(:under(id), limit: small_rows_per_step).size > 0 { return }
  if @lineups.remove_range(:under(id), limit: small_rows_per_step).size > 0 { return }
  if @reviews.remove_range(:under(id), limit: small_rows_per_step).size > 0 { return }
  if @meets.remove_range(:under(id), limit: small_rows_per_step).size > 0 { return }
  if @results.remove_range(:under(id), limit: results_per_step).size > 0 { return }
  @final_standings.remove(id)
}

fn State.has_rows_of(self, id: Str) -> Bool {
  @squads.count_under(id) > 0
    or @practices.count_under(id) > 0
    or @lineups.count_under(id) > 0
    or @reviews.count_under(id) > 0
    or @meets.count_under(id) > 0
    or @results.count_under(id) > 0
    or @final_standings.has(id)
}

// Whether every other season has just the rows that it had before.
spec fn State.has_only_changed_season(self, before: State, id: Str) -> Bool {
  (every key: Text {
    key == id
      or (@seasons.row(key) == before.seasons.row(key)
        and @final_standings.row(key) == before.final_standings.row(key))
  })
    and (every key: SquadKey { key.0 == id or @squads.row(key) == before.squads.row(key) })
    and (every key: (Text, Date) {
      key.0 == id
        or (@meets.row(key) == before.meets.row(key)
          and @results.row(key) == before.results.row(key))
    })
    and (every key: SquadDay {
      key.0 == id
        or (@practices.row(key) == before.practices.row(key)
          and @lineups.row(key) == before.lineups.row(key)
          and @reviews.row(key) == before.reviews.row(key))
    })
}
