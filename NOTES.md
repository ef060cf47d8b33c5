# Notes

## Open questions about the spec

- **What if the sixth runner can't break a tie?** A team that has a sixth finisher beats one that
  has none. If neither has one, they share the rank.
- **How many may a team enter?** The spec names no runner after the seventh, so at most seven. It
  may enter fewer than five, who race for their own times.
- **What if a runner comes to need rest after being entered?** They're scratched on the day, and
  nobody replaces them unless their squad changes its lineup in time.
- **Who is the real coach?** Whoever creates a season. Anyone with an account may create one.
- **Is a day a real day?** Yes. Each is played at 18:00 in the season's time zone. The coach may
  also play the next day early, which closes its lineups.

## Rules that must always hold

1. My team's score is the sum of its first five places, and the lowest score wins. Our sixth and
   seventh runners push rivals down and add nothing, and our sixth breaks a tie.
2. A team with fewer than five finishers gets no score, and costs nobody else a place.
3. A runner who needs rest is never entered, never starts a race and never trains.
4. A workout tires a runner more than it builds them, and tiredness fades faster than fitness.
5. Every day is played once, in order, even if the server was down. Once a day is due nobody can
   change what happens in it, and a result never changes.
6. Only I can see or change my squad's plan and lineups, or see its practice times and reviews.
7. Only the real coach schedules meets, and only on weekends.
