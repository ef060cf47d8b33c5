# Notes

## Rules that must always hold

1. My team's score is the sum of its first five places, and the lowest score wins. Our sixth and
   seventh runners push rivals down and add nothing, and our sixth breaks a tie. A team with a
   sixth finisher wins a tie against one without. If neither has one, they share the rank.
2. A team with fewer than five finishers gets no score, and costs nobody else a place.
3. A runner who needs rest can't be entered, never starts a race and never trains.
4. A workout tires a runner more than it builds them, and tiredness fades faster than fitness.
5. Every day is played once, in order, even if the server was down. Once a day is due nobody can
   change a plan, a lineup, a meet or the list of squads until it's been played, and a result never
   changes.
6. Only the real coach schedules or moves a meet, and meets are only on weekends.
7. A meet and all of its lineups move together, unseen and unchanged, or nothing moves. A moved meet
   is run once, on its new date.
8. The championship is its season's last meet, even once it's been run, so there's at most one.
9. Each of my entered runners who doesn't need rest is in the results once, and finishers go by time.
   But only the squads that are qualified at the moment that the championship is run start it.
10. My runner's log of a race agrees with its results. A dropout's `km` is the number of their
    splits, and they have no time.
11. The standings agree with the meets' results. They're final once the championship has been run,
    and then never change, whoever joins or goes, until the season is deleted.
12. No squad joins under a name that's in its season or has raced there, even with only a dropout,
    or under one that differs from it only in case, spaces or invisible characters. That holds
    however the squad that raced has gone, and for its own member too.
13. Only a season's coach and members see anything of it, and only the coach sees or changes its
    code. A code that's been replaced lets nobody in.
14. Only I can see or change my squad's plan and lineups, or see its practice times and reviews. The
    standings give none of that away, but judging a rival from the splits is fair scouting.
15. Nobody is shown a runner's traits or levels. I get only how mine feel, their times and reviews.
    Working out my own runners from those is the game, so a review's `seconds_lost` is exact.
16. A coach can always delete their season, however full memory is, and while days are due. Even
    after a crash it's either whole or gone, and other seasons lose nothing.
17. A wrong password never deletes anything.

## Other rules

### Seasons and days

- The real coach has no squad in their season, and sees no more of a squad than its rivals do.
- A day that the coach plays early isn't played again, so the season then waits for the calendar.
- A change that has to wait for a day that's due gets 409 `day_in_play`.
- The days after the championship are still played, and a squad may still join or go in them.
- Once the season is over it can still be read, until its coach deletes it.
- When the coach removes a squad, the season gets a new code, so that its member can't just rejoin.
  Leaving doesn't change the code. The coach may also change it at any time, even while a day is due
  or once the season is over, and every squad stays.
- Quotas: a season has up to 26 weeks and 100 squads, a coach 5 seasons, and a member 20 squads.

### Squads

- Every squad is dealt the same talent, in a different order. One that joins late starts untrained.
- A new squad has a gentle plan, but no lineups.
- Everyone in a season sees each squad's name, and the name that its member signs in with.
- A squad that leaves, or is removed, loses its runners, logs and reviews. Its name and times stay in
  past results, even if its member deletes their account. It drops out of the standings unless
  they're final, and others keep the points that they earned by beating it.

### Meets

- There's at most one meet a day. A race takes the place of that day's workout, and those who weren't
  entered train as planned.
- A squad may enter fewer than five runners, who race for their own times. One that enters nobody
  doesn't race, and if it has qualified for the championship it isn't replaced.
- An entered runner who comes to need rest stays in the lineup, even if its meet is moved. Unless
  they've recovered by the day, they're scratched, and aren't replaced.
- A runner who drops out isn't a finisher, though the whole race still builds, tires and wears them.
- A dead heat, to the tenth of a second, is settled by lot.
- If a squad hasn't qualified on the day of the championship, its runners train as planned, and each
  entered one gets `not_qualified`, even one who needed rest.
- In scheduling or moving a meet, a body with no valid `date` gets 400 even from a member or an
  outsider, and `championship_is_last` comes after the other refusals.

### Names

- A name has up to 60 characters. That of a season, a squad or a meet has something to see, and no
  control characters, line breaks or marks that change the direction of text. A group's name just
  can't be blank.
- The invisible characters are those that Unicode calls ignorable, and the blanks U+2800, U+13441,
  U+13442, U+16FE4 and U+1D159.
- The name of a squad that went without ever starting a race is free again.
- Names in the standings and in `champions` are sorted by code point, so "Wrens" is before "owls".

### Accounts and repeated requests

- A coach who deletes their account deletes their seasons, with everyone's squads in them.
- A member can delete their account while days are due. Their squad goes once those have been played,
  however long a full disk holds them up. Until it goes it's in the standings, and takes part in any
  day that's played, even a championship.
- In `DELETE /me`, a `password` of `null` counts as none. One that's empty, or isn't text, is wrong.
- A write that's repeated within a day under the same `idempotency-key` gets its first reply, even if
  the squad or season has since gone. But a repeat of `POST /days` or `POST /code` gets 409
  `already_done`.

### Data that an older version saved

- A squad that was saved under a name that's now refused keeps it, and plays on.
- Points go to squads by exact name, also for meets that were run before there were standings. So a
  squad that was allowed to take a name from the results has that name's points.
- A dropout's log that was saved with a `km` of 5 keeps it.
