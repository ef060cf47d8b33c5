# Reviews

## 2027-01-08, of ad1ee6e

One small bug, in names. None was found in scoring, standings, moves, access or saved data.

### What was tried, on the built server

- 60 random seasons, checked against a separate model of the rules: 822 meets, 1,718 moves, 28
  championships, ties, dropouts, scratches, squads that come and go, refusals, and 46 kills.
- The largest season, with 100 squads and 52 meets. Eight callers moved meets at once through eight
  kills, and every lineup stayed with its meet. No day took over 30 ms to play.
- A real 18:00, once with moves arriving throughout, and once with the server down.
- Strangers, repeats with and without a key, malformed bodies, odd names and time zones, and the
  year 9999.
- A second server on the same data is refused. With its journal cut in half, the server logs that
  and starts from what's left, which is the library's way.

### Bug: a squad can take a rival's name by adding a character that isn't drawn

- **Input:** a season has a squad "Owls". Another member sends `POST /squads` with the `name`
  `"Owls\ud834\udd59"`, which ends in U+1D159, the null notehead, or `"Owls\ud81b\udfe4"`, which ends
  in U+16FE4, the Khitan filler. Both are meant to be blank, though a font that lacks them shows a box.
- **Right answer:** 409 `name_taken`, as `"Owls\u200b"` gets. NOTES.md says that a squad's name is its
  own "whatever its case, spacing or invisible characters".
- **What it did:** 201. It's also 201 once Owls has raced and left, against rule 11. Either character
  alone gets 201 too, though a name must have "something to see". The newcomer gets none of Owls'
  points.

### For the owner to decide

1. **Public splits give away much of a private review.** From the results alone, the coach or a rival
   can estimate a `tired` runner's `seconds_lost`, by how their splits fade. For 129 runners who lost
   27 to 74 seconds, the estimate was 4 seconds off on average. Is that fair scouting, under rules 6
   and 9?
2. **A deleted account's squad can take a place in the championship, and win it.** NOTES.md allows
   that for one that was already due. It also happens if the coach plays the day early within about
   12 ms of the deletion. With three squads and `qualifiers` 2, the leader's member deleted their
   account. That squad became champion, and the third was left out.
3. **A move to an earlier day can cost a squad its score, and nobody is told.** A meet was moved from
   09-15 to 08-18, the next day to be played. Six of one squad's seven runners were scratched, and it
   earned nothing. Should a move need some days' notice?
4. **A championship can be run before anyone has a point.** A season's only meet, the championship of
   11-10, was moved to 08-11 and played. The standings were then final and empty, and no meet could be
   scheduled in the 13 weeks that were left.
5. **Some other look-alikes count as different names:** "Owls" with a hair space (U+200A) inside it,
   "NightOwls" beside "Night Owls", which a test asks for, and Turkish "IŞIK" beside "Işık". NOTES.md's
   "whatever its case, spacing" reads as if they'd be refused.
