# Notes

## Rules that must always hold
1. An edit from a given date onward never changes an earlier day.
2. A canceled trip stays canceled when its pattern shifts.
3. Splitting a pattern without changing it yields exactly the same days at sea.
4. My exception is never lost to an edit of the pattern, or to anyone else's edit of any kind. It's on
   the trip that I meant, or it's returned, and then I or the admin can read it until it's dismissed.
   Nobody replaces it from a `base` that doesn't have it, and while I'm a coordinator only I dismiss it.
5. A report misses no gap, double coverage, short rest or double booking, and invents none.
6. As a worker, I'm told of exactly those of my days that changed.
7. Only coordinators edit rotations, and a worker sees nobody's dates but their own.
8. A valid edit that collides with no other is accepted, within the limits below.
9. No trip of an ended rotation leaves on or after that end's date, moved or not, unless someone who
   has seen the end then moves or shifts its trips, as they may.
10. An edit of a job, with any move that `until_relieved` adds, is saved whole or not at all, even
    across a crash, and nobody reads it half done.
11. A preview changes nothing, and shows exactly what the whole edit would do if sent next, or how it
    would be refused.
12. After a job's rhythm, its planned trips leave no day uncovered, from the first partner's start
    until one of those patterns ends.
13. Where partners were back to back with no exceptions, a shift of them all with `until_relieved`
    leaves no gap and no double coverage at the crew change.
14. Whoever signs up can be given a rotation or a role, by the name in their reply.

## Other rules
Editing a pattern
- An edit from a date cuts no trip that's under way. If it would still change an earlier day, it's
  refused. A shift backward can do that, and so can dropping a trip that was moved to before the date.
- An edit of the entire pattern changes past trips too. Dates in the past may be edited.
- A shift or a job's rhythm is refused if a trip would start before the pattern's previous trip ends,
  even if that one is canceled or moved, or if a part that it moves would start outside the calendar.
- A new rhythm starts with the first trip that it reaches, and replaces all later shifts and rhythms.
  If those trips already have that rhythm, nothing changes, unless it's a job's rhythm.
- Trips keep their numbers through a shift or a split, and a new rhythm may renumber those it reaches.
- After a new rhythm, an exception is on the new trip that shares at least half of its own days, and
  half of the old trip's. With no such trip it goes back to its author, so a worker may be at sea on
  days that a canceled trip had left free.
- If two exceptions mean the same new trip, one keeps it, and the other goes back to its author.

A pattern's end
- A pattern that was created with a number of `trips` ends after the last of those. After an `end`, it
  ends on that date, or on its old end if that's earlier.
- A shift moves it along with the trips. A new rhythm doesn't move it, and has the trips that start
  before it, so a partner whose turn would start on or after it loses the trips that the edit reaches.
  For more trips, add a new rotation.
- The message of `trip_after_end` has the lowest such trip, by its number in the latest revision. Any
  other refusal comes first, even that of a rotation's 5,001st revision.

Editing from an old revision
- A trip's number is read as of `base`, and followed through the edits since. If the trip is gone, a
  cancel or a move is returned at once, and a restore is refused (`trip_gone`).
- If someone has since given that trip another exception, the edit is refused (`trip_edited`),
  unless it asks for the same thing.
- Edits apply in the order they arrive. But these collide with an unseen edit, and are refused
  (`pattern_edited`) even if they would change nothing:
  - After a shift: a shift or a job's rhythm from the same trip, any rhythm from an earlier trip, and
    any edit of the pattern but a split if the shift took a trip across its date.
  - After a rhythm: a rhythm from the same trip or an earlier one. So does an end or a shift, if the
    last trip that starts before its date has other planned dates just after that rhythm than the last
    such trip had just before it. If no trip starts before its date, it doesn't.
  - After a job's rhythm: those, and a rhythm if the rotation's first turn was taken from before its
    date to that date or later.
  - After an end: an edit that would take the pattern's last trip to or past the end's date. So does a
    move of a trip that's still there to start on or after that date, even if it repeats the trip's
    exception. That move's other refusals and the limits come first.
- A pattern that ends on the date of an unseen end still does after a shift, forward or backward. If it
  ends before that date, its end moves with the trips, but not past the earliest such date.

Editing a job
- Each chosen rotation takes the action as it would alone. If all are skipped, the answer is
  `no_trips`. If several refuse, or would pass their limits, the oldest one's error is the answer, and
  its message has that rotation's id and its worker.
- Edited rotations get consecutive revisions, oldest first. The reply has the last of those, and all
  of the returned exceptions.
- `base` is a revision of any of the job's rotations, chosen or not, and each one's edits after that
  number are unseen. A chosen rotation that was created after it refuses (`pattern_edited`), even if
  the edit reaches none of its trips. So does one with an unseen edit that collides.
- The partners in a job's rhythm are the chosen rotations in which it reaches a trip, in order of that
  trip's planned start, and then oldest first. The first keeps its start, and each next one starts a
  step later: the days at sea and at home, divided by the number of partners.
- The step must be whole, and a trip must last one step or up to two days more. Otherwise the answer
  is `uneven_turns`, ahead of any rotation's refusal. A lone partner always gets that.
- A job's rhythm lays the trips out afresh, and counts as one new rhythm on each rotation. An exception
  goes by its trip's old dates and the final ones.
- A preview neither uses nor uses up an `Idempotency-Key`.

Shifting a job with `until_relieved`
- Of the chosen rotations' trips that leave before `from`, as workers see them, the outgoing one is the
  last to come home. A tie goes to the oldest rotation, and then the lowest trip. A rotation that the
  shift skips counts too. It goes by today's trips, however old `base` is.
- Its move has the edit's author and note. With no outgoing trip, or 0 days, there's no move.
- If the move replaces an earlier one that's returned, `planned` has the trip's dates after the shift.
- The shift's refusals come first. Then the move refuses the whole edit, naming its rotation and
  worker, for the first of these: `trip_length`; the trip has an unseen exception (`trip_edited`); a day
  of it before `from` would be added or removed (`changes_earlier_day`); the rotation's limits, counting
  both the shift and the move; it starts on or after the date of an unseen end (`pattern_edited`).

Reports
- No edit is refused for a gap, double coverage, a short rest or a double booking.
- Every day that's asked about needs one person at sea, even before a job's first trip. A handover
  day with both partners aboard is double coverage. One worker in two rotations is one person.
- A stretch of double coverage ends only when someone joins or leaves. Its workers are sorted by name.
- A rest is the days at home between a worker's trips, in any job. Trips that touch or overlap have 0.
- Each job sets its own minimum rest, and no legal minimum is built in. A rest is short if the worker
  leaves too soon after any earlier trip, and either trip is in this job, even with another job's trip
  between them. It's reported if they leave within the dates asked for, by worker and then by that day.
- A worker who is at sea in two jobs covers both. An entry of `double_booked` is a longest stretch with
  one other job, cut to the dates asked for. Entries are sorted by the worker's name, then first day,
  then `other_job`. Two rotations in one job make none.

Returned exceptions
- A cancel or a move that repeats a trip's exception adds an author to it, with their own note. Each
  of those edits is returned separately, and only someone who has seen them all may replace it.
- An exception that a cancel, a move or a restore replaces or removes goes back to each of its authors
  but the sender, with the trip's planned dates then. A repeat returns nothing.
- While its author is only a worker, the admin alone lists and dismisses a returned exception. If
  they're appointed again, it's theirs alone once more.
- Returned exceptions are listed by `id`, which is the revision that made each. `lost_at` is the edit
  that dropped its trip, replaced it or removed it, or its own revision if the trip was already gone.

Workers and accounts
- One server is one company, and each of its coordinators may edit every job.
- A worker's changes are the net difference for each rotation, and only within the dates asked for.
  So to look at new dates, leave out `since`. A `since` later than their last revision is refused.
- Accounts, jobs and rotations are never renamed or deleted, and a job's minimum rest is fixed.

Limits
- Dates are from 2000 to 2199, and a request lists at most 731 days. A trip, a rest or a shift is at
  most 365 days. A job's name is at most 200 bytes, and a note 1,000.
- A job or a worker has at most 200 rotations. A rotation has at most 500 exceptions, 100 parts (each
  edit from a date may add one) and 5,000 revisions, after which it can't be edited or ended. A
  repeat counts as an exception. A change that would pass one of these gets 409 `conflict`.
- A report that needs over 256 MiB gets 507, as one with a million double bookings does. Ask for
  fewer days. An edit of a job, or a preview with its report, may use 1 GiB.
