# Notes

## Open questions
None.

## Rules that must always hold
1. An edit from a given date onward never changes an earlier day.
2. A canceled trip stays canceled when its pattern shifts.
3. Splitting a pattern without changing it yields exactly the same days at sea.
4. My exception is never lost to an edit of the pattern, or to anyone else's edit of any kind. It's on
   the trip that I meant, or it comes back to me. Nobody replaces it from a `base` that doesn't have it.
5. The report misses no gap, double coverage or short rest, and invents none.
6. As a worker, I'm told of exactly those of my days that changed.
7. Only coordinators edit rotations, and a worker sees nobody's dates but their own.
8. A valid edit that collides with no other is accepted, within the limits below.
9. No trip of an ended rotation leaves on or after that end's date, moved or not, unless someone who
   has seen the end then moves or shifts its trips.
10. The report shows every day asked about on which a worker is at sea in this job and another, and
    invents none.
11. Every returned exception can be read by its author or by the admin until it's dismissed, and
    nobody dismisses a serving coordinator's but that coordinator.
12. An edit of a job is saved for all of its rotations or for none, even across a crash, and nobody
    reads it half done.
13. After a job's rhythm, its planned trips leave no day uncovered, from the first partner's start
    until one of those patterns ends.
14. A preview changes nothing, and shows exactly what the edit would do if sent next.
15. Where partners were back to back with no exceptions, a shift of them all with `until_relieved`
    leaves no gap and no double coverage at the crew change.
16. Such a shift and its move are saved together or not at all, and the preview shows both.
17. Whoever signs up can be given a rotation or a role, by the name in their reply.

## Other rules
Editing a pattern
- An edit from a date reaches the trips that the pattern starts on or after it, and cuts none that's
  under way. If it would still change an earlier day, as a shift backward can, it's refused.
- A moved trip keeps its own dates when the pattern shifts.
- An edit of the entire pattern changes past trips too. Dates in the past may be edited.
- A shift is refused if a trip would start before the pattern's previous trip ends, even if that one
  is canceled or moved. A short rest, a gap or double coverage is only reported, and never refused.
- A shift is refused if a part of the pattern that it moves would start outside the calendar.
- A new rhythm starts with the first trip that it reaches, and replaces all later shifts and rhythms.
  If those trips already have that rhythm, nothing changes, unless it's a job's rhythm.
- A pattern that was created with a number of `trips` ends after the last of those. An end is saved
  even with no trips to drop, and the pattern then ends on its date, or on its old end if that's earlier.
- A new rhythm has the trips that start before the pattern's end, and doesn't move it. A shift moves
  it along with the trips. For more trips, add a new rotation.
- An end is refused (`trip_after_end`) if it would keep a trip that was moved to start on or after its
  date. The message has the lowest such trip, by its number in the latest revision. Any other refusal
  comes first, even that of a rotation's 5,001st revision.
- Whoever has seen an end may still move or shift trips past its date.
- An edit is refused if it would drop a trip that was moved to before the edit's date.
- Trips keep their numbers through a shift or a split, and a new rhythm may renumber those it reaches.
- After a new rhythm, an exception is on the new trip that shares at least half of its own days, and
  half of the old trip's. With no such trip it goes back to its author, so a worker may be at sea on
  days that a canceled trip had left free.
- If two exceptions mean the same new trip, one keeps it, and the other goes back to its author.

Editing from an old revision
- A trip's number is read as of `base`, and followed through the edits since. If the trip is gone, a
  cancel or a move is returned at once, and a restore is refused (`trip_gone`).
- If someone has since given that trip another exception, the edit is refused (`trip_edited`),
  unless it asks for the same thing.
- A move is refused (`pattern_edited`) if its trip is still there, and would start on or after the
  date of an unseen end, even if it repeats the trip's exception. Other refusals and limits come first.
- An edit of the pattern is refused (`pattern_edited`) if it shifts from the same trip as an unseen
  shift. A rhythm is refused if it starts before an unseen shift, or no later than an unseen rhythm,
  even if it would change nothing. Unless it's a split, an edit is also refused if an unseen shift
  took a trip across its date, or if it would take the pattern's last trip to or past the date of an
  unseen end.
- A pattern that ends on the date of an unseen end still does after a shift, forward or backward. If it
  ends before that date, its end moves with the trips, but not past the earliest such date.
- A rhythm is also refused (`pattern_edited`) if a job's unseen rhythm took the rotation's first turn
  from before its date to that date or later.
- An end or a shift is also refused (`pattern_edited`) if the last trip that starts before its date
  has other planned dates just after an unseen rhythm than the last such trip had just before it. If
  no trip starts before its date, there's no such clash. Other edits apply in the order they arrive.

Editing a job
- Each chosen rotation takes the action as it would alone, and one that would answer `no_trips` is
  skipped, so an end skips none. If all are, that's the answer. Any other refusal, or a rotation's limit,
  refuses the whole edit with the oldest such rotation's error, whose message has its id and its worker.
- Edited rotations get consecutive revisions, oldest first. The reply has the last of those, and all
  of the returned exceptions, by id.
- `base` is a revision of any of the job's rotations, chosen or not, and each one's edits after that
  number are unseen. A chosen rotation that was created after it refuses (`pattern_edited`), even if
  the edit reaches none of its trips. So does one with an unseen edit that collides.
- A job's rhythm makes partners take turns. They're the chosen rotations in which it reaches a trip,
  in order of that trip's planned start, and then oldest first. The first keeps its start, and each
  next one starts a step later: the days at sea and at home, divided by the number of partners.
- The step must be whole, and a trip must last one step or up to two days more. Otherwise the answer
  is `uneven_turns`, ahead of any rotation's refusal. A lone partner always gets that.
- It lays the trips out afresh, and counts as one new rhythm on each rotation. An exception goes by
  its trip's old dates and the final ones. No end moves, so a partner whose turn would start on or
  after their end loses the trips that the edit reaches.
- A start during the pattern's previous trip, or outside the calendar, is refused as a shift's is.
- A job's rhythm also collides with an unseen shift from a partner's same trip.
- A preview is refused just as its edit would be. It neither uses nor uses up an `Idempotency-Key`.

Shifting a job with `until_relieved`
- Of the chosen rotations' trips that leave before `from`, as workers see them, the outgoing one is the
  last to come home. A tie goes to the oldest rotation, and then the lowest trip. A rotation that the
  shift skips counts too. It goes by today's trips, however old `base` is.
- Its last day moves by the shift's days. That's saved as a move, with the edit's author and note,
  under one more revision, which the reply has. With no outgoing trip, or 0 days, there's no move.
- Like any move, it replaces an earlier move of that trip that its author has seen. If that's returned,
  `planned` has the trip's planned dates after the shift.
- The shift's refusals come first. Then the move refuses the whole edit, naming its rotation and
  worker, for the first of these: the trip would have no days or over 365, or end outside the calendar
  (`trip_length`); it has an unseen exception (`trip_edited`); a day of it before `from` would be added
  or removed (`changes_earlier_day`); the rotation's limits, counting both the shift and the move; it
  starts on or after the date of an unseen end (`pattern_edited`).

Reports
- Every day that's asked about needs one person at sea, even before a job's first trip. A handover
  day with both partners aboard is double coverage. One worker in two rotations is one person.
- A stretch of double coverage ends only when someone joins or leaves. Its workers are sorted by name.
- A rest is the days at home between a worker's trips, in any job. Trips that touch or overlap have 0.
- Each job sets its own minimum rest. No legal minimum is built in.
- A job's report has the rests before and after its own trips that are under its own minimum, if the
  worker leaves again within the dates asked for. They're listed by worker, and then by that day.
- A worker who is at sea in two jobs covers both, and no edit is refused for it. An entry of
  `double_booked` is a longest stretch with one other job, cut to the dates asked for. Entries are
  sorted by the worker's name, then first day, then `other_job`. Two rotations in one job make none.

Workers and authors
- One server is one company. Its admin appoints coordinators, and each of them may edit every job.
  Anyone may sign up as a worker under a free name with no `@`, even one that looks like another's.
- A worker's changes are the net difference for each rotation, and only within the dates asked for.
  So to look at new dates, leave out `since`. A `since` later than their last revision is refused.
- Revisions are numbered in one series for all rotations, so a rotation's own numbers may skip.
  The jumps show a worker how many edits were made elsewhere, but not whose, or any dates.
- A cancel or a move that repeats a trip's exception adds an author to it, with their own note. Each
  of those edits is returned separately, and only someone who has seen them all may replace it.
- An exception that a cancel, a move or a restore replaces or removes goes back to each of its authors
  but the sender, with the trip's planned dates then. A repeat returns nothing.
- A returned exception waits until it's dismissed. While its author is only a worker, the admin alone
  lists and dismisses it. If they're appointed again, it's theirs alone once more.
- Returned exceptions are listed by `id`, which is the revision that made each. `lost_at` is the edit
  that dropped its trip, replaced it or removed it, or its own revision if the trip was already gone.
- Accounts, jobs and rotations are never renamed or deleted, and a job's minimum rest is fixed.

Limits
- Dates are from 2000 to 2199, and a request lists at most 731 days. A trip, a rest or a shift is at
  most 365 days. A job's name is at most 200 bytes, and a note 1,000.
- A job or a worker has at most 200 rotations. A rotation has at most 500 exceptions, 100 parts (each
  edit from a date may add one) and 5,000 revisions, after which it can't be edited or ended. A
  repeat counts as an exception.
- A report that needs over 256 MiB gets 507, as one with a million double bookings does. Ask for
  fewer days. An edit of a job, or a preview with its report, may use 1 GiB.
