# Peak in November

A cross-country coaching game, as an HTTP service. The real coach creates a season and schedules its
weekend meets. Each member of the team joins with a squad of ten invented runners, puts them in
training groups, and learns from their practice times what suits each one. The service plays a day
every evening. A team's score is the sum of its first five places, and the lowest wins. Meets earn
points, and the squads with the most qualify for a championship that ends the season.

## Running it

`stet build` writes the server to tmp/main. It listens on `HOST` and `PORT` (127.0.0.1:8080), and
keeps its data in the folder `DATA` (data). With it running, this plays a first meet:

```sh
api=http://127.0.0.1:8080
join() { curl -s $api/join --json "{\"name\": \"$1\", \"password\": \"a long password\"}" | jq -r .token; }
as() { token=$1 path=$2; shift 2; curl -s -H "Authorization: Bearer $token" "$api$path" "$@"; }
coach=$(join coach) ann=$(join ann)

made=$(as $coach /seasons --json '{"name": "Fall", "time_zone": "America/Chicago", "first_day": "2035-08-10"}')
season=/seasons/$(echo "$made" | jq -r .id)
as $coach $season/meets --json '{"date": "2035-08-11", "name": "Opener", "course": "rolling"}'

as $ann /squads --json "$(echo "$made" | jq '{code, name: "Owls"}')"
as $ann $season/squad/plan -X PUT --json '{"groups": [{
  "name": "Everyone", "runners": [1, 2, 3, 4, 5, 6, 7, 8, 9, 10],
  "week": {"monday": "easy", "tuesday": "tempo", "wednesday": "easy", "thursday": "hills",
           "friday": "easy", "saturday": "long", "sunday": "rest"}}]}'
as $ann $season/meets/2035-08-11/lineup -X PUT --json '{"runners": [1, 2, 3, 4, 5, 6, 7]}'

# Days play by themselves at 18:00, but the coach needn't wait.
as $coach $season/days --json '{"date": "2035-08-10"}'
as $coach $season/days --json '{"date": "2035-08-11"}'
as $ann $season/meets/2035-08-11/results | jq
as $ann $season/meets/2035-08-11/review | jq
as $ann $season/standings | jq
```

## Routes

`POST /join` and `POST /login` take a `name` and a `password`, and return the `token` that the other
routes need. There are also `POST /logout`, `DELETE /me` and `GET /healthz`. An error is
`{"error": code, "message": …}`, and someone who isn't in a season gets 404 for all of it.

`DELETE /me` deletes your account, and takes your `password`. A wrong one gets 403 `bad_password`, and
deletes nothing, and after five of those a further try waits or gets 429. You may send none for ten
minutes after signing in, and no longer.

| Route | Who | What |
|-|-|-|
| `POST /seasons` | Anyone, who is then its coach | `name`, and optionally `time_zone` (UTC), `first_day` (the next 18:00) and `weeks` (14). Returns the `code` for members to join with |
| `POST /squads` | A member | Joins a season, with its `code` and a squad `name` that no squad there has, or has raced under. The code's case, and space at its ends, don't matter |
| `GET /seasons`, `GET /seasons/:id` | Both | The dates and the squads |
| `DELETE /seasons/:id` | Coach | Deletes everything in it, for everyone at once |
| **Under `/seasons/:id`** | | |
| `POST /days` | Coach | Plays the next day now. Send its `date` |
| `POST /code` | Coach | Gives the season a new `code`, and returns the season. The old code then gets 404 |
| `DELETE /squads/:squad` | Coach, or its member | Removes a squad |
| `GET /squad` | Member | How each runner feels, and their latest time |
| `GET /squad/runners/:number` | Member | One runner's times, all season |
| `GET`, `PUT /squad/plan` | Member | The `groups`, which have each runner once. A plan repeats every week |
| `GET /standings` | Both | Each squad that has a point, with its `rank`, its total `points`, the `meets` where it earned them, and whether it's `qualified`. After the championship they're `final`, and have its `champions` |
| `GET /meets` | Both | The schedule |
| `POST /meets` | Coach | `date`, `name`, and a `course` that's `flat`, `rolling` or `hilly`. With `qualifiers`, from 2 to 100, it's the championship, which no meet may follow |
| `POST /meets/:date/move` | Coach | Moves a meet that hasn't been run to the `date` that's sent, which is a remaining Saturday or Sunday with no meet. Every lineup goes with it, unchanged. Returns the meet |
| `DELETE /meets/:date` | Coach | Cancels a meet that hasn't been run |
| `GET`, `PUT /meets/:date/lineup` | Member | Up to seven `runners`. An empty list withdraws |
| `GET /meets/:date/results` | Both | Team scores, places, and the kilometer splits of the 5 km |
| `GET /meets/:date/review` | Member | Each entered runner's verdict: `peaked_too_soon`, `stale`, `tired`, `undertrained`, `needed_rest`, `ready` or `not_qualified` |

In the results, a finisher's `place` counts everyone. Their `scoring_place` counts just the runners
of complete teams, and is `null` if their own team had fewer than five finishers. In a review, only
`peaked_too_soon` has a `peaked_on`, and only it and `tired` have `seconds_lost`, over the whole 5 km.
The other verdicts leave those fields out.

## Limits

- Once memory is full (three quarters of `STET_MEMORY`), writes that add data get 507, the largest
  reads may get 503, and days that are due wait. A coach can still delete a season. Within a minute
  other seasons can use its room, and the days that were waiting are then played, in order. A deleted
  coach's seasons go within a minute too. Give the server at least 112M, or it may be unable to check
  passwords once it's full.
- Anyone may sign up, so the quotas in NOTES.md don't bound what a stranger stores.
- A member can earn points by beating their own spare accounts. It's for the coach to keep those out
  of a season, by removing them or changing its code.
- Squads' names are compared without their case, spaces and invisible characters, and are shown as
  they were typed. One language's own rules of case aren't followed, so "Işık" and "IŞIK" are
  different names, and so are look-alikes from different scripts. Those are left to the coach.

## Standings and the championship

- At an ordinary meet, a scored team earns one point, and one more for each scored team that ranks
  below it. An incomplete team earns nothing, and gives nobody a point.
- A squad's total is its best five meets, and its sixth best breaks a tie. Squads that are still
  level share a rank. The standings list those that are in the season and have a point.
- A squad is `qualified` while its rank is at most the championship's `qualifiers`. Any squad may
  set a lineup for it, but only those that are qualified when it's run will start.
- Scheduling or moving a meet after the championship, or a championship before another meet, gets 409
  `championship_is_last`. The schedule shows `qualifiers`, which is `null` for an ordinary meet.
- The championship earns no points. The teams that rank 1 in it are the `champions`, and the
  standings are then `final`. A season without one never has final standings.

## How to coach

| Workout | Distance | Time, against race pace | Builds | Tires | Wears |
|-|-|-|-|-|-|
| `rest` | | | nothing | nothing | nothing |
| `easy` | 6 km | 128% | a little | a little | nothing |
| `long` | 12 km | 125% | well | a lot | hardly |
| `tempo` | 5 km | 107% | well | a lot | some |
| `hills` | 4 km | 118% | better | more | some |
| `intervals` | 4 km | 96% | best | more still | most |
| `race`, which takes a lineup | 5 km | 100% | well | most | a lot |

- Fitness takes six weeks to come or go, and tiredness under one. Ease off before a meet that matters.
- Wear lasts all season. Past a point it makes a runner stale, so save the intervals for October,
  and don't race everyone in every meet.
- Each runner thrives on one of the four hard workouts, and struggles with another. They gain more
  from the first, and run it 2% quicker than the table says. Some also recover or get sore sooner.
- A hard day builds less if it follows another, or is the same workout as the last hard one.
- Up to three partners in a group help. But a runner who is chasing a much quicker one gets more
  tired and sore, and their log says `was_chasing`.
- Sore runners may drop out of a race. Their log then has the `km` that they ran, though it takes as
  much out of them as finishing. Too sore, and they need rest until they've recovered.

## What's proved, and what's only tested

The proofs trust the library's sign-in and store. They don't rule out a panic, which saves nothing.
They cover what this version saves, and not what an older one did. Where a reply is proved to match
what's saved, it's only tested that the route picks the right meet or runner, and writes it as JSON.

**Proved about a meet**
- A saved result lists each entered runner who didn't need rest that morning just once, as a finisher
  or a dropout, and nobody else. At the championship, that's only the runners of the squads that
  qualified. The finishers ran all 5 km, and are in order of time.
- Just the teams with five finishers are scored, and the others cost nobody a place. A score is the
  sum of the first five places, counting rivals' sixth and seventh runners.
- Each team is listed once, best first. A lower score ranks higher, and then a better sixth runner.
  Tied teams with no sixth runner share a rank, which is one more than the number of teams ahead.
- The reply has those places, times in `seconds`, ranks and scores. A finisher's `scoring_place` is
  the matching one on their team's card, or is none if their team is incomplete. The runners' names,
  the `time` and `splits` texts and the reply's list of dropouts are only tested.
- Each starter's own log is saved with a race that day, which has a kilometer for each split, and
  the result's time, or none for a dropout. A log's entry is shown with that `km`.

**Proved about the standings**
- Until they're final, they list just the season's squads that were scored in a saved result, by
  rank and then by name. Each has the meets, points, total, rank and `qualified` that the rules above
  give. No squad is left out of the championship while one with a lower total is qualified. That no
  squad is listed twice rests on the store's refusing two squads of one name.
- The final standings are those from just before the championship, with its winners as the champions.
  Only the squads that are `qualified` in them start it. The practice and the review of a squad that
  didn't qualify are only tested.
- The reply has those ranks, points and meets, and is the final standings once there are any.

**Proved about moving a meet**
- A move is either refused and changes nothing, or leaves the same meet on its new date and none on
  the old. Each squad's lineup is then at the new date, as it was, and nothing else has changed. That
  those are the dates that the coach sent is only tested, and so are the reply and which refusal is
  given.
- Neither date has been played. Since a day is played once, and gets results just if it has a meet,
  a moved meet is run once, on its new date.

**Proved about training**
- No route enters a runner who needs rest, though one who was entered earlier stays in a lineup that
  moves with its meet. No day that's saved has them start a race or train: their log shows a rest,
  and their fitness, tiredness, soreness and wear don't rise.
- In the step that takes a runner through a day, a workout adds more tiredness than fitness. Fitness
  gains under 3 seconds a kilometer and loses at most a fortieth, while rest takes a seventh or more
  off tiredness. A runner who needs rest gets less sore until they've recovered. That a saved day
  takes each runner through just one such step is only tested, and so is when they need rest.

**Proved of every route and job,** and checked again on every change
- Only its coach creates or deletes a season, changes its code or schedules or moves its meets, and
  those are on weekends. Only its member adds a squad or sets its plan or lineups. Nobody edits a
  plan, a lineup or the schedule while a day is due, or a meet or its lineups once it's been run. No
  squad joins or goes while a day is due, unless its whole season is deleted.
- A meet that moves takes every squad's lineup with it, unchanged, and leaves none behind. That's the
  only way that anyone but its member saves a lineup.
- No new squad takes a name that has raced in its season, or one that looks like it. Which names look
  alike is only tested.
- A season moves on one day at a time, when that's due or its coach says. Every squad then gets that
  day's practice, and a meet on that day gets its results. Runners change only then, and practices,
  reviews and results are saved only then.
- No meet is scheduled or moved after a championship, nor a championship before another meet.
- Final standings are saved when the championship is run and at no other time, and never change until
  their season is deleted.
- A result never changes until its season is deleted, nor a practice or a review until its squad is.

**Proved about deleting a season**
- One change removes the season. From then on every GET of it is refused, and it's in nobody's list.
- That change leaves its other rows to a job, which keeps it listed until none is left. Neither of
  them changes a row of another season. That the job finishes, and that both fit in a full server, is
  only tested.

**Proved about the `code` that members join with**
- The function that joins a season adds a squad only if it's given the code that the season has now.
- The one that changes a code changes nothing else. That the new code is different rests on its 64
  random bits, and is only tested, as is that the routes call those two functions, and that a code
  which is sent is first trimmed and put in lower case.

**Proved about secrets,** in src/privacy.stet
- Someone who is neither a season's coach nor one of its members is refused every GET of it, and it
  isn't in their list. In the list and the season's own GET, `code` is filled in only for its coach.
- Beyond what's in a meet's results, no reply to a GET, and no refusal of one, depends on another
  squad's runners, plan, lineups, practices or reviews. That holds for the real coach too. What the
  results give away isn't proved: they show who started, and their splits hint at how tired each was.
- No GET depends on the caller's own runners either, beyond each one's name, `energy`, `legs` and
  `needs_rest`. The times and verdicts that playing a day saves are clues to the rest, on purpose.
- This covers the ten GET routes that read the game's data, and the proofs fail if another is added
  without being listed beside them. It trusts each handler to call the proved function with the real
  caller, and says nothing of how long a reply takes. That writes give nothing away, and that a day
  doesn't carry one squad's secrets into another's log, is only tested. package.stet stops any route
  from asking a runner for their pace or their traits.

**Checked as the server runs, and not proved:** a lineup has at most seven different runners, a plan
has each runner once, a new squad's name can be read and doesn't look like another in its season, and
no change shrinks the game's tables by more than 300 rows.

**Only tested:** race and practice times, who drops out, the lot for a dead heat, that a saved day
follows the plan for those who don't need rest, the review's verdicts and `seconds_lost`, that
patience beats haste, that fair requests are accepted, quotas, that an outsider's refusal is a 404, that a day
is due at 18:00 and is then played, that a wrong password deletes nothing, and getting through crashes
and outages. test/run.stet plays the largest season, with 100 squads and 52 meets, of which one is
moved and the last is a championship. test/full_server.stet fills memory with seasons of that size,
and deletes them. slow/full_server.stet, which is run by hand, does that for more sizes, and with the
limit lowered below what's saved. Deleting while days are due is tested only with memory to spare.
