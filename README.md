# Peak in November

Peak in November is a coaching game for a high school cross-country team, and runs as an HTTP
service. The real coach creates a season and schedules its weekend meets. Each member of the team
joins with a squad of ten invented runners, plans their training, and learns from their practice
times what suits each one. The service plays a day at 18:00 every evening, in the season's time zone.

At a meet, a team's score is the sum of its first five places, and the lowest score wins. Meets earn
points, and the squads with the most qualify for a championship, which is the season's last meet.

## Running it

Build the server and start it. It listens on `HOST` and `PORT`, which default to 127.0.0.1 and 8080,
and keeps its data in the folder that `DATA` names, which defaults to data.

```sh
stet build
tmp/main
```

In another terminal, this plays a first meet between Ann's Owls and Bo's Wrens. It needs `jq`, and
`curl` 7.82 or later. To run it a second time, start the server on an empty folder.

```sh
api=http://127.0.0.1:8080
sign_up() { curl -s $api/join --json "{\"name\": \"$1\", \"password\": \"a long password\"}" | jq -r .token; }
call() { token=$1 route=$2; shift 2; curl -s -w '\n' -H "Authorization: Bearer $token" "$api$route" "$@"; }
coach=$(sign_up coach) ann=$(sign_up ann) bo=$(sign_up bo)

# The coach creates a season, and schedules a meet for its second day.
made=$(call $coach /seasons --json '{"name": "Fall", "time_zone": "America/Chicago", "first_day": "2035-08-10"}')
season=/seasons/$(echo "$made" | jq -r .id)
meet=$season/meets/2035-08-11
call $coach $season/meets --json '{"date": "2035-08-11", "name": "Opener", "course": "rolling"}'

# Ann and Bo join with the season's code, and enter seven runners each.
call $ann /squads --json "$(echo "$made" | jq '{code, name: "Owls"}')" | jq -c '[.runners[].name]'
call $bo /squads --json "$(echo "$made" | jq '{code, name: "Wrens"}')" | jq -c '[.runners[].name]'
call $ann $meet/lineup -X PUT --json '{"runners": [1, 2, 3, 4, 5, 6, 7]}'
call $bo $meet/lineup -X PUT --json '{"runners": [1, 2, 3, 4, 5, 6, 7]}'

# Ann plans her squad's week. Bo keeps the gentle plan that a squad starts with.
call $ann $season/squad/plan -X PUT --json '{"groups": [{
  "name": "Everyone", "runners": [1, 2, 3, 4, 5, 6, 7, 8, 9, 10],
  "week": {"monday": "easy", "tuesday": "tempo", "wednesday": "easy", "thursday": "hills",
           "friday": "rest", "saturday": "long", "sunday": "easy"}}]}'

# The coach plays both days now, instead of waiting for their evenings.
call $coach $season/days --json '{"date": "2035-08-10"}' | jq -c '{next_day}'
call $coach $season/days --json '{"date": "2035-08-11"}' | jq -c '{next_day}'

# Ann reads the review of her runners, the standings, and who won.
call $ann $meet/review | jq -c '.runners[]'
call $ann $season/standings | jq -c '.squads[]'
call $ann $meet/results | jq -c '.teams[]'
```

Runners and races are partly luck, so either squad may win. The last two lines look like these:

```text
{"rank":1,"squad":"Wrens","score":24,"scorers":[1,3,5,7,8],"displacers":[11,13]}
{"rank":2,"squad":"Owls","score":31,"scorers":[2,4,6,9,10],"displacers":[12,14]}
```

## Routes

`POST /join` and `POST /login` take a `name` and a `password`, and return the `token` that the other
routes need. There are also `POST /logout`, `DELETE /me` and `GET /healthz`. An error is
`{"error": code, "message": …}`, and someone who isn't in a season gets 404 for all of it.

`DELETE /me` deletes your account, and takes your `password`. A wrong one gets 403 `bad_password`, and
deletes nothing, and after five of those a further try waits or gets 429. You may send none for ten
minutes after signing in, and no longer.

| Route | Who | What |
|-|-|-|
| `POST /seasons` | Anyone, who is then its coach | `name`, and optionally `time_zone` (UTC), `first_day` (the next 18:00) and `weeks` (14). Returns the `code` for members to join with |
| `POST /squads` | A member | Joins a season, with its `code` and a squad `name` that no squad there has, or has raced under. The code's case, and space at its ends, don't matter |
| `GET /seasons`, `GET /seasons/:id` | Both | The dates and the squads |
| `DELETE /seasons/:id` | Coach | Deletes everything in it, for everyone at once |
| **Under `/seasons/:id`** | | |
| `POST /days` | Coach | Plays the next day now. Send its `date` |
| `POST /code` | Coach | Gives the season a new `code`, and returns the season. The old code then gets 404 |
| `DELETE /squads/:squad` | Coach, or its member | Removes a squad |
| `GET /squad` | Member | How each runner feels, and their latest time |
| `GET /squad/runners/:number` | Member | One runner's times, all season |
| `GET`, `PUT /squad/plan` | Member | The `groups`, which have each runner once. A plan repeats every week |
| `GET /standings` | Both | Each squad that has a point, with its `rank`, its total `points`, the `meets` where it earned them, and whether it's `qualified`. After the championship they're `final`, and have its `champions` |
| `GET /meets` | Both | The schedule |
| `POST /meets` | Coach | `date`, `name`, and a `course` that's `flat`, `rolling` or `hilly`. With `qualifiers`, from 2 to 100, it's the championship, which no meet may follow |
| `POST /meets/:date/move` | Coach | Moves a meet that hasn't been run to the `date` that's sent, which is a remaining Saturday or Sunday with no meet. Every lineup goes with it, unchanged. Returns the meet |
| `DELETE /meets/:date` | Coach | Cancels a meet that hasn't been run |
| `GET`, `PUT /meets/:date/lineup` | Member | Up to seven `runners`. An empty list withdraws |
| `GET /meets/:date/results` | Both | Team scores, places, and the kilometer splits of the 5 km |
| `GET /meets/:date/review` | Member | Each entered runner's verdict: `peaked_too_soon`, `stale`, `tired`, `undertrained`, `needed_rest`, `ready` or `not_qualified` |

In the results, a finisher's `place` counts everyone. Their `scoring_place` counts just the runners
of complete teams, and is `null` if their own team had fewer than five finishers. In a review, only
`peaked_too_soon` has a `peaked_on`, and only it and `tired` have `seconds_lost`, over the whole 5 km.
The other verdicts leave those fields out.

## Limits

- Once memory is full (three quarters of `STET_MEMORY`), writes that add data get 507, the largest
  reads may get 503, and days that are due wait. A coach can still delete a season. Within a minute
  other seasons can use its room, and the days that were waiting are then played, in order. A deleted
  coach's seasons go within a minute too. Give the server at least 112M, or it may be unable to check
  passwords once it's full.
- Anyone may sign up, so the quotas in NOTES.md don't bound what a stranger stores.
- A member can earn points by beating their own spare accounts. It's for the coach to keep those out
  of a season, by removing them or changing its code.
- Squads' names are compared without their case, spaces and invisible characters, and are shown as
  they were typed. One language's own rules of case aren't followed, so "Işık" and "IŞIK" are
  different names, and so are look-alikes from different scripts. Those are left to the coach.

## Standings and the championship

- At an ordinary meet, a scored team earns one point, and one more for each scored team that ranks
  below it. An incomplete team earns nothing, and gives nobody a point.
- A squad's total is its best five meets, and its sixth best breaks a tie. Squads that are still
  level share a rank. The standings list those that are in the season and have a point.
- A squad is `qualified` while its rank is at most the championship's `qualifiers`. Any squad may
  set a lineup for it, but only those that are qualified when it's run will start.
- Scheduling or moving a meet after the championship, or a championship before another meet, gets 409
  `championship_is_last`. The schedule shows `qualifiers`, which is `null` for an ordinary meet.
- The championship earns no points. The teams that rank 1 in it are the `champions`, and the
  standings are then `final`. A season without one never has final standings.

## How to coach

| Workout | Distance | Time, against race pace | Builds | Tires | Wears |
|-|-|-|-|-|-|
| `rest` | | | nothing | nothing | nothing |
| `easy` | 6 km | 128% | a little | a little | nothing |
| `long` | 12 km | 125% | well | a lot | hardly |
| `tempo` | 5 km | 107% | well | a lot | some |
| `hills` | 4 km | 118% | better | more | some |
| `intervals` | 4 km | 96% | best | more still | most |
| `race`, which takes a lineup | 5 km | 100% | well | most | a lot |

- Fitness takes six weeks to come or go, and tiredness under one. Ease off before a meet that matters.
- Wear lasts all season. Past a point it makes a runner stale, so save the intervals for October,
  and don't race everyone in every meet.
- Each runner thrives on one of the four hard workouts, and struggles with another. They gain more
  from the first, and run it 2% quicker than the table says. Some also recover or get sore sooner.
- A hard day builds less if it follows another, or is the same workout as the last hard one.
- Up to three partners in a group help. But a runner who is chasing a much quicker one gets more
  tired and sore, and their log says `was_chasing`.
- Sore runners may drop out of a race. Their log then has the `km` that they ran, though it takes as
  much out of them as finishing. Too sore, and they need rest until they've recovered.

## What's proved

`stet prove --thorough` proves what follows, for every input. The proofs trust the library's sign-in
and store, cover only what this version saves, and don't rule out a panic, which saves nothing.

**The rules in SPEC.md**

- A team's score is the sum of its first five places, and a lower score ranks higher.
- Teams with fewer than five finishers are removed before places are counted, and all others are
  scored.
- Sixth and seventh runners push rivals down without adding to their own team's score, and the sixth
  breaks a tie. Tied teams with no sixth runner share a rank.
- A runner who needs rest can't be entered, though one who was entered earlier may stay in the lineup,
  even as its meet moves. Such a runner neither starts a race nor trains.
- A workout adds more tiredness than fitness. In one day's training, a runner's fitness gains under 3
  seconds a kilometer and loses at most a fortieth, while rest takes a seventh or more off tiredness.
- Only the real coach schedules or moves meets, and only on weekends.

**The rest of the game**

- A season moves on one day at a time, and only when that's due or its coach says. Every squad then
  gets that day's practice, and a meet on that day gets its results. While a day is due, nobody can
  edit a plan, a lineup, the schedule or the list of squads. Once a meet has been run, nobody can edit
  it, its lineups or its results.
- The results have just the entered runners who didn't need rest, once each, with the finishers in
  order of time. At the championship, those are only the qualified squads' runners. Each starter's
  own log has the same distance and time.
- The standings have the points, ranks, qualified squads and champions that the rules above give for
  the saved results. No meet is put after the championship. The standings become final when it's run,
  and then never change.
- A meet moves with all of its lineups, unchanged, or nothing changes. Neither date has been played.
- Only its coach deletes a season or changes its code. Only its member adds a squad, or sets its plan
  or lineups. Joining takes the season's current code, and a name unlike any that has raced there.
- Every GET of a season is refused to outsiders, and to everyone once it's deleted. Deleting it
  changes no other season. Its `code` field is filled in only for its coach.
- Beyond what's in the results, no GET depends on another squad's runners, plan, lineups, practices or
  reviews, even for the coach. Of the caller's own runners, a GET depends only on each one's name,
  `energy`, `legs` and `needs_rest`, and their saved practices and reviews.

## What's only tested

`stet test --thorough --scripts` runs the tests. Anything that isn't listed above isn't proved, and
that includes the following.

- **The simulation.** Tests check the times, who drops out or needs rest, the lot for a dead heat, the
  reviews, and that patience beats haste. They also check that a day falls due at 18:00 and is then
  played, and that it trains each runner once, by their plan.
- **Requests and replies.** Tests check that each route passes the right caller, date and code to the
  proved functions, and writes their answers as JSON. They also cover that fair requests are accepted,
  which refusal is given, quotas, passwords, and which names look alike.
- **Secrets outside a GET.** Tests check that writes give nothing away, and that a day doesn't carry
  one squad's secrets into another's log. Nothing checks what the results' splits, or the time that a
  reply takes, may hint at.
- **Failures and size.** Tests cover crashes, outages and a full disk, and that a deleted season's
  room comes back. The scripts in test/ play the largest season, of 100 squads and 52 meets, and
  delete seasons once memory is full. slow/full_server.stet, which is run by hand, tries more sizes.
  Deleting while days are due is tested only with memory to spare.

A few rules aren't proved, but are checked on every change as the server runs. A lineup has at most
seven different runners, a plan has each runner once, a new squad's name can be read and doesn't look
like another in its season, and no change shrinks the game's tables by more than 300 rows.
