# Notes

## Open questions about the spec

- Should guessing at `DELETE /me` stay limited? The ticket says that a wrong password always gets 403.
  The sign-in library's limit is kept, so after five wrong ones a further try waits or gets 429. It
  deletes nothing either way.

## Rules that must always hold

1. My team's score is the sum of its first five places, and the lowest score wins. Our sixth and
   seventh runners push rivals down and add nothing, and our sixth breaks a tie. A team with a
   sixth finisher wins a tie against one without. If neither has one, they share the rank.
2. A team with fewer than five finishers gets no score, and costs nobody else a place.
3. A runner who needs rest is never entered, never starts a race and never trains.
4. A workout tires a runner more than it builds them, and tiredness fades faster than fitness.
5. Every day is played once, in order, even if the server was down. Once a day is due nobody can
   change a plan, a lineup, a meet or the list of squads until it's been played, and a result never
   changes.
6. Only I can see or change my squad's plan and lineups, or see its practice times and reviews.
   When the coach moves a meet, my lineup goes with it, unseen and unchanged.
7. Only the real coach schedules meets, and only on weekends.
8. Each of my entered runners who doesn't need rest is in the results once, and finishers go by time.
   The one exception is a championship that my squad hasn't qualified for.
9. Nobody is shown a runner's traits or levels. I get only how mine feel, their times and reviews.
   Working out my own runners from those is the game, so a review's `seconds_lost` is exact.
10. Only a season's coach and members see anything of it, and only the coach sees or changes its
    code. A code that's been replaced lets nobody in.
11. No squad joins under a name that's already in its season's results, with a finisher or only a
    dropout. That holds however the squad that raced has gone, and for its own member too.
12. My runner's log of a race agrees with its results. A dropout's `km` is the number of their
    splits, and they have no time. Days that were logged before this rule keep their 5.
13. Only squads that qualified start the championship, and each of their entered runners who doesn't
    need rest does. What decides is the standings at the moment that it's run.
14. The standings agree with the meets' results. They're final once the championship has been run,
    and then never change, whoever joins or goes, until the season is deleted.
15. Only a season's coach and members see its standings, which give away nothing that a squad keeps
    private.
16. The championship is its season's last meet, even once it's been run, so there's at most one.
    A move that would break that gets 409 `championship_is_last`, after the other refusals.
17. A meet and all of its lineups move together, or nothing moves.
18. A moved meet is run once, on its new date.
19. Only the coach moves a meet.
20. A coach can always delete their season, however full memory is, and while days are due. Even
    after a crash it's either whole or gone, and other seasons lose nothing.
21. A wrong password never deletes anything.
22. No squad joins under a name that differs only in case, spaces or invisible characters from one
    that's in its season or has raced there.

## Other rules

- Anyone with an account may create a season, and is then its real coach. They have no squad in it,
  and see no more of a squad than its rivals do.
- Days are real days. Each is played at 18:00 in the season's time zone, or early by the coach, which
  closes its lineups.
- Every squad is dealt the same talent, in a different order. One that joins late starts untrained.
- A new squad has a gentle plan, but no lineups. A squad that enters nobody doesn't race.
- A squad enters at most seven runners. It may enter fewer than five, who race for their own times.
- An entered runner who comes to need rest is scratched on the day, and isn't replaced.
- Moving a meet enters nobody. A runner who has come to need rest stays in the lineup that moves, and
  starts if they've recovered by the new date.
- A move whose body has no valid `date` gets 400 even from a member or an outsider, as in scheduling.
- The invisible characters are those that Unicode calls ignorable, and the blanks U+2800, U+13441,
  U+13442, U+16FE4 and U+1D159.
- The name of a squad that went without ever starting a race is free again. A squad that was saved
  under a name that's now refused keeps it, and plays on.
- The name of a season, a squad or a meet has something to see, and no control characters, line
  breaks or marks that change the direction of text.
- Everyone in a season sees each squad's name, and the name that its member signs in with.
- There's at most one meet a day. A race takes the place of that day's workout, and those who weren't
  entered train as planned.
- A runner who drops out isn't a finisher. The whole race still builds, tires and wears them, so that
  dropping out is never a rest.
- A dead heat, to the tenth of a second, is settled by lot.
- Points go to squads by exact name, also for meets that were run before there were standings. So a
  squad that took a name from the results before rule 11 has that name's points.
- Names in the standings and in `champions` are sorted by code point, so "Wrens" is before "owls".
- Any squad may set a lineup for the championship. If it hasn't qualified on the day, its runners
  train as planned, and each entered one gets `not_qualified`, even one who needed rest.
- A deleted account's squad is in the standings until it goes, and takes part in any day that's
  played before then, even a championship.
- A move needs no notice, and a championship may be run before anyone has a point.
- Judging a rival from the splits in the results is fair scouting.
- A qualified squad that enters nobody in the championship isn't replaced.
- The days after the championship are still played, and a squad may still join or go in them.
- While a day is due but not yet played, joining, removing a squad and changes to plans, lineups and
  meets get 409 `day_in_play`. A member can still delete their account, and their squad goes once it
  has taken part in the days that are due. If a full disk holds those up, that waits too.
- Once the season is over it can still be read, until its coach deletes it.
- A day that the coach plays early isn't played again, so the season then waits for the calendar.
- A write that's repeated within a day under the same `idempotency-key` gets its first reply, even if
  the squad or season has since gone. But a repeat of `POST /days` or `POST /code` gets 409
  `already_done`.
- A squad that leaves, or is removed, loses its runners, logs and reviews. Its name and times stay in
  past results, even if its member deletes their account. It drops out of the standings unless
  they're final, and others keep the points that they earned by beating it.
- When the coach removes a squad, the season gets a new code, so that its member can't just rejoin.
  Leaving doesn't change the code. The coach may also change it at any time, even while a day is due
  or once the season is over, and every squad stays.
- A coach who deletes their account deletes their seasons, with everyone's squads in them.
- In `DELETE /me`, a `password` of `null` counts as none. One that's empty, or isn't text, is wrong.
- Quotas: a season has up to 26 weeks and 100 squads, a coach 5 seasons, and a member 20 squads. A
  name has up to 60 characters.
