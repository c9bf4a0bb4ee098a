# Notes

## Open questions
The spec is a short brief. These are the readings that the owner should confirm.

- **Does "from a date onward" cut a trip that is under way?** Here it doesn't. The edit reaches the
  trips that the pattern starts on or after the date. If it would still change an earlier day, as a
  shift backward can, it's refused and not trimmed.
- **Does a trip with its own dates move when the pattern shifts?** Here it keeps them, since someone
  chose them for a reason. If that squeezes a rest, the report shows it.
- **Which trip did an exception mean, once the rhythm changes?** Here it's the new trip that shares
  at least half of its own days, and half of the old trip's. With no such trip, the exception goes
  back to its author. So a worker may be at sea on days that a canceled trip had left free.
- **How short is a short rest?** Each job says. No legal minimum is built in.
- **Who is a coordinator?** One server is one company. Its admin appoints coordinators, and each of
  them may edit every job. Anyone may sign up as a worker under a free name, so a coordinator should
  ask a worker for their account's name before giving them a rotation.

## Rules that must always hold
1. An edit from a given date onward never changes an earlier day.
2. A canceled trip stays canceled when its pattern shifts.
3. Splitting a pattern without changing it yields exactly the same days at sea.
4. My exception is never lost to an edit of the pattern. It's on the trip that I meant, or it comes
   back to me. Nobody replaces it without having seen it.
5. The report misses no gap, double coverage or short rest, and invents none.
6. As a worker, I'm told of exactly those of my days that changed.
7. Only coordinators edit rotations, and a worker sees nobody's dates but their own.
