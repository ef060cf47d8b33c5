# Reviews

## 2027-01-08, of ad1ee6e

One small bug, in names. None was found in scoring, standings, moves, access or saved data.

### What was tried, on the built server

- 60 random seasons, checked against a separate model of the rules: 822 meets, 1,718 moves, 28
  championships, ties, dropouts, scratches, squads that come and go, refusals, and 46 kills.
- The largest season, with 100 squads and 52 meets. Eight callers moved meets at once through eight
  kills, and every lineup stayed with its meet. No day took over 30 ms to play.
- A real 18:00, once with moves arriving throughout, and once with the server down.
- Strangers, repeats with and without a key, malformed bodies, odd names and time zones, and the
  year 9999.
- A second server on the same data is refused. With its journal cut in half, the server logs that
  and starts from what's left, which is the library's way.

### Bug: a squad can take a rival's name by adding a character that isn't drawn

- **Input:** a season has a squad "Owls". Another member sends `POST /squads` with the `name`
  `"Owls\ud834\udd59"`, which ends in U+1D159, the null notehead, or `"Owls\ud81b\udfe4"`, which ends
  in U+16FE4, the Khitan filler. Both are meant to be blank, though a font that lacks them shows a box.
- **Right answer:** 409 `name_taken`, as `"Owls\u200b"` gets. NOTES.md says that a squad's name is its
  own "whatever its case, spacing or invisible characters".
- **What it did:** 201. It's also 201 once Owls has raced and left, against rule 11. Either character
  alone gets 201 too, though a name must have "something to see". The newcomer gets none of Owls'
  points.

### For the owner to decide

1. **Public splits give away much of a private review.** From the results alone, the coach or a rival
   can estimate a `tired` runner's `seconds_lost`, by how their splits fade. For 129 runners who lost
   27 to 74 seconds, the estimate was 4 seconds off on average. Is that fair scouting, under rules 6
   and 9?
2. **A deleted account's squad can take a place in the championship, and win it.** NOTES.md allows
   that for one that was already due. It also happens if the coach plays the day early within about
   12 ms of the deletion. With three squads and `qualifiers` 2, the leader's member deleted their
   account. That squad became champion, and the third was left out.
3. **A move to an earlier day can cost a squad its score, and nobody is told.** A meet was moved from
   09-15 to 08-18, the next day to be played. Six of one squad's seven runners were scratched, and it
   earned nothing. Should a move need some days' notice?
4. **A championship can be run before anyone has a point.** A season's only meet, the championship of
   11-10, was moved to 08-11 and played. The standings were then final and empty, and no meet could be
   scheduled in the 13 weeks that were left.
5. **Some other look-alikes count as different names:** "Owls" with a hair space (U+200A) inside it,
   "NightOwls" beside "Night Owls", which a test asks for, and Turkish "IŞIK" beside "Işık". NOTES.md's
   "whatever its case, spacing" reads as if they'd be refused.

## 2027-01-08, a second review, of 6a4aa2b

One bug, on a server whose memory is full. None was found in training, verdicts, upgrades, accounts
or catching up. The first review's bug is still open.

### What was tried, on the built server

- 30 squads with random groups and plans for 26 weeks, through 12 kills. All 50,560 log entries and
  2,775 verdicts fitted a model. It has the code's formulas, so it checks how they're applied, saved
  and shown, and not the formulas themselves. It leaves out race times.
- Ten of the largest seasons, played wholly by the clock after an outage, each with a moved
  championship, through six kills and an account's deletion. A scratch build that reads the date as
  400 days earlier set them up, and the committed one played them.
- Data from the first release (73bd923), with names that are now refused. It read the same, and
  played on to a championship.
- `plays_at` in 598 time zones on nine dates, against Python's. In 13 zones it's an hour off, mostly
  in Canada. Python's zone data is older (2025b against 2026f), so those couldn't be judged.
- Writes that race an account's deletion, a sign-in name used again, logging out, malformed plans,
  300,000 idempotency keys, and full memory.

### Bug: once memory is full, a large season can't be deleted to make room

- **Input:** run with `STET_MEMORY=256M`. Create a season of 26 weeks with 52 meets and 100 squads,
  named with 57 emoji and three digits, which enter seven runners in every meet. Play it out by
  `POST /days`. Repeat until a day gets 507, in the ninth season. The first season's coach then sends
  `DELETE /seasons/:id`.
- **Right answer:** 204, and room for the others to play on. README.md says that this "deletes
  everything in it", and nothing else clears a finished season away. `stet doc STORE.limits` refuses
  writes that add data, and keeps a reserve for removals.
- **What it did:** 507 `memory`, four times over 45 seconds and again after a restart. So it did with
  128M and with 512M. It worked once the coach had removed 91 squads one by one (45 with 512M), and
  with 128M not even after all 100.
- **When the clock fills it,** as the ten seasons above did with 128M, all ten stop. Deleting one gets
  507, and leaving or cancelling a meet gets 409 `day_in_play`. A coach's `DELETE /me` gets 204, but
  members could still read that coach's five seasons three minutes and a restart later, though
  NOTES.md says that they're deleted. With more memory it recovered, and no day was lost.

### For the owner to decide

1. **A member can earn points with spare accounts.** Owls trailed Wrens by 3 points to 6. Twenty new
   accounts joined with the season's code, raced in a meet that Wrens sat out, and were deleted. Owls
   then led by 22 to 6. The coach can prevent that by changing the code, but can't undo it.
2. **A review blames speed work for the wear of racing.** A squad planned only `easy` days, and raced
   every Saturday and Sunday. In November some of its runners got "Worn down by weeks of speed work.
   Go back to long runs and easy days", and most "Save the speed work and the taper for later".
   Neither says to race less, and README.md's table of workouts has no row for a race.
3. **`DELETE /me` ignores a wrong password in the ten minutes after signing in.** A coach who sent one
   got 204, and their season went with its squads. README.md doesn't say that the route ever needs a
   password.
4. **Quotas don't bound what a stranger stores,** since anyone may sign up. One caller with 104
   accounts filled a 512M server in 141 seconds.
