# Offshore Rotation Pattern Editor

An HTTP service where coordinators edit repeating crew rotations: one trip, every trip from a date
onward, or the entire pattern. It merges their edits, keeps each exception on the trip that it meant
or returns it to its author, and reports gaps, double coverage, short rests and workers who are in two
jobs at once. A job's partners can be edited together, with a preview. Workers fetch their own changed
dates. NOTES.md has the finer rules.

## Running it
    stet build
    ADMIN_NAME=admin ADMIN_PASSWORD='a long password' tmp/main

It listens on `HOST` and `PORT` (127.0.0.1:8080), and saves its data in `DATA` (data/). Every
revision stays in memory too: a rotation that's at all of its limits takes about 300 MB. Once a
job's rhythm has been saved, a build that doesn't have edits of jobs can't open the data.

**Beware of look-alike names.** Anyone may sign up under a free name, and "аnn" with a Cyrillic "а" is
another account than "ann". Whoever holds an account sees its dates, so ask a worker for their
account's exact name before you give them a rotation or appoint them.

This cancels Ann's second trip. Then someone who hasn't seen that shifts her pattern by two days.

    api() { curl -s "127.0.0.1:8080$1" -H "Authorization: Bearer $2" ${3:+--json "$3"}; echo; }
    field() { python3 -c "import json, sys; print(json.load(sys.stdin)['$1'])"; }

    ADMIN=$(api /login '' '{"name": "admin", "password": "a long password"}' | field token)
    ANN=$(api /join '' '{"name": "ann", "password": "another password"}' | field token)
    JOB=$(api /jobs $ADMIN '{"name": "Medic", "min_rest_days": 7}' | field id)
    ROTATION=$(api /jobs/$JOB/rotations $ADMIN \
      '{"worker": "ann", "first_day": "2027-01-01", "days_at_sea": 14, "days_at_home": 14}' | field id)

    api /rotations/$ROTATION/edits $ADMIN '{"base": 1, "action": {"type": "cancel", "trip": 2}}'
    api /rotations/$ROTATION/edits $ADMIN '{"base": 1, "action": {"type": "shift", "days": 2}}'
    api "/jobs/$JOB/report?from=2027-01-01&to=2027-03-31" $ADMIN
    api "/me/changes?since=1&from=2027-01-01&to=2027-03-31" $ANN

## Routes
| Who | Route | What it takes or gives |
|-|-|-|
| Anyone | `POST /join`, `POST /login` | `name` and `password`, for a `token`. Joining under a name with an `@` gets 400 `bad_name` |
| | `GET /healthz` | |
| Signed in | `GET /me/trips?from&to` | Your trips, and their `revision` |
| | `GET /me/changes?since&from&to` | Your days at sea that were `added` or `removed` after that revision |
| | `POST /logout` | |
| Coordinators | `POST /jobs`, `GET /jobs` | `name` and `min_rest_days` |
| | `POST /jobs/:id/rotations`, `GET` the same | `worker`, `first_day`, `days_at_sea`, `days_at_home`, and `trips` if it ends. The list has the job's latest `revision`, or 0 |
| | `POST /jobs/:id/edits` | `base`, `action`, and optionally `note`, `rotations` and `until_relieved`, for the last `revision` and what's `returned` |
| | `POST /jobs/:id/preview?from&to` | The same, for `returned`, `report`, and `changes`, whose entries have `rotation`, `worker`, `added` and `removed`. It saves nothing |
| | `GET /jobs/:id/report?from&to` | `gaps`, `double_coverage`, `short_rests`, and `double_booked`, whose entries have `worker`, `other_job`, `first_day` and `last_day` |
| | `GET /rotations/:id` | Its pattern and `revision` |
| | `GET /rotations/:id/trips?from&to` | Its numbered trips, with exceptions applied |
| | `GET /rotations/:id/exceptions` | Its canceled and moved trips, each `made_by` one edit and `also_made_by` any that repeated it |
| | `POST /rotations/:id/edits`, `GET` the same | `base`, `action`, and an optional `note` |
| | `GET /me/returned`, `DELETE /me/returned/:id` | Your exceptions that lost their trips, or that someone else replaced or removed |
| The admin | `POST /roles` | `name`, and a `role` of `coordinator` or `worker` |
| | `GET /returned`, `DELETE /returned/:id` | The returned exceptions of everyone who is now only a worker |

Ranges of dates include both ends. Jobs, edits and returned exceptions come in pages, by `limit` and
`cursor`. Send an `Idempotency-Key` header to make an edit safe to retry.

An edit's `base` is the revision that you were looking at, and its `action` is one of these:

| `type` | Fields | Edits |
|-|-|-|
| `cancel`, `restore` | `trip` | One trip |
| `move` | `trip`, `first_day`, `last_day` | One trip |
| `shift` | `days`, and maybe `from` | The trips from that date, or else the entire pattern |
| `rhythm` | `days_at_sea`, `days_at_home`, and maybe `from` | The same |
| `split`, `end` | `from` | The trips from that date |

`from` goes by the day that the pattern starts a trip, even if that trip has been moved. So an end is
refused (`trip_after_end`) while it would keep a trip that was moved to its date or later. Cancel or
move that trip first. An end is saved even where it has no trips to drop, and never answers `no_trips`.

An edit of a job is a `shift`, `rhythm`, `split` or `end` of all of its rotations, or of those whose ids
are in `rotations`. One that would answer `no_trips` is skipped. If any other refuses, nothing is
saved, and the message names it. A job's rhythm makes the partners take turns, so with 21/21 the second
leaves 21 days after the first. A rhythm that they can't share evenly gets `uneven_turns`.

A job's `shift` that has a `from` may be sent with `"until_relieved": true`, beside `base`. Whoever is
aboard then comes home that many days later or earlier too. That's saved as an ordinary move of their
trip, under one more revision. The edit gets `trip_length` if the trip would have no days or over 365,
or end outside the calendar. It gets `changes_earlier_day` if the move would change a day before `from`,
so choose a date no later than the worker's first day at home, old or new.

## Limits to know of
- No password can be changed, and no admin demoted.
- An `until_relieved` move keeps its dates through later edits, and is made even if the relief's trip
  doesn't shift. Check the preview for gaps.
- A job's rhythm counts every rotation that it reaches as a partner, and may start one before its first
  day. Leave reliefs out by `rotations`.
- An upgrade changes nothing that's saved. If an older build skipped a rotation in a job's end, or let a
  late shift delay an end, send that end again. An account that already has an `@` in its name can log
  in, but its owner has to sign up again to be given work.

## What's proved
The proofs start after a request is read, and stop before its reply is written. They take the store's
word for how its tables behave. They're about calls that return: applying an edit of the pattern is
proved not to panic, and the rest isn't. The rules about a pattern's end leave out one that runs out of
its 100,000 trip numbers first, which happens only far past the calendar.

**An edit of the pattern** (src/pattern.stet, src/schedule.stet)
- An edit from a given date onward never changes whether the worker is at sea on an earlier day.
- A canceled trip stays canceled when its pattern shifts, and a moved trip keeps its dates. Every
  other trip that the shift reaches moves by just that much.
- A split leaves exactly the same days at sea. An end drops the trips that it reaches, and a new
  rhythm gives them the dates that NOTES.md describes.
- Just after an end, no trip leaves on or after its date, moved or not. The pattern ends on that date,
  or on its old end if that's earlier.
- A new rhythm starts no trip on or after a pattern's end, and leaves that end where it was. That a
  rotation created with `trips` ends after the last of them is only tested.
- Each exception ends up on the trip that its own became, or is set aside for its author. It's set
  aside only if that trip is gone, or another exception that meant it is there. A trip whose dates
  didn't change keeps its exception.
- It's refused only for one of these reasons:
  - It reaches no trip, and isn't an end.
  - A shift or a job's rhythm would start a trip before the edit's date, during the previous trip or
    outside the calendar.
  - A trip that was moved to before that date would be dropped, or would become the same trip as one
    with another exception.
  - An end would keep a trip that was moved to its date or later. The refusal has the lowest such trip.

**Merging** (src/edits.stet), given the revision that the author saw and the edits since

An *unseen* edit is one that was saved in this rotation after the author's `base`.
- An edit of a trip lands on the trip that its author's became, or is set aside for them if there's
  none. It changes no other trip, and replaces no exception but the one that they saw there. If it
  repeats that trip's exception, the earlier authors stay and this one is added. Otherwise that
  exception is set aside, with the trip's planned dates.
- It's accepted unless the trip wasn't in their revision or is past the calendar, it restores a trip
  that's gone, it disagrees with an exception that they hadn't seen, or it moves a surviving trip to
  the date of an unseen end or later.
- An edit of the pattern is accepted exactly if it's valid today and collides with no unseen edit,
  by the rule in NOTES.md. A new rhythm that's accepted straight after an unseen shift or rhythm
  leaves that edit's first trip starting on the day that it was given.
- An end or a shift is refused if an unseen rhythm changed how far an earlier trip is planned to run
  past the edit's date.
- If a pattern's trips all start before the date of an unseen end, they still do after the edit.
  If no moved trip leaves on or after that date either, then no trip at all does afterward.
- If a pattern ends by some date and no trip leaves on or after it, both are still so after any edit but
  a move or a shift. They're still so after those too, if an end from that date is unseen.
- A shift moves the pattern's end with the trips, but neither off nor past the date of an unseen end.

**An edit of a job** (src/job_edits.stet, src/turns.stet, src/relief.stet, src/state.stet)
- If it's accepted, it edits the pattern of every chosen rotation in which it reaches a trip, from that
  date. An end ends every chosen rotation, and no other rotation is edited. A shift, a split or an end is
  just the one that was sent.
- Those edits are saved under consecutive revisions, in the order of the rotations' ids, and then any
  move of the outgoing trip, all with their author and note. No other revision is added or changed.
- It changes no day before its date, even by that move.
- The turns worked out for a job's rhythm are evenly spaced, in the order that NOTES.md gives, and a
  rhythm is found uneven exactly by the rule there. That each partner then gets their own turn, in the
  rhythm that was sent, is only tested.
- After a job's rhythm, its planned trips leave no day of the calendar uncovered, from the first
  partner's start until one of those patterns ends or reaches its trip 100,000. A canceled or moved
  trip can still leave a gap.
- An accepted edit has a move exactly if it has `until_relieved`, shifts by some days, and has an
  outgoing trip, by the rule in NOTES.md. The move changes that trip's last day by just those days,
  and no other trip. The trip keeps 1 to 365 days and ends within the calendar.
- Given the revision that its author saw, that move replaces no exception that they hadn't seen.
- Partners who were back to back still are after a shift with `until_relieved`. Whoever was aboard on
  the day before `from` stays until the new crew change, and the later trips all move together. This is
  proved only if the outgoing trip has no handover days, and the chosen rotations have no exceptions
  at all, even in the past. The move from an earlier `until_relieved` is an exception, so a second such
  shift is only tested, and one from an earlier date can leave a gap.

That a job's edit is refused when it collides with an unseen edit of a pattern is only tested, and so is
that its shift leaves an unseen end in place.

**The saved data** (src/state.stet), for every route. These are also checked at each change.
- An exception that leaves its rotation is saved for each of its authors in the same change. The one
  author who may be left out is the sender of an edit of a trip, which replaces at most one exception.
  The move that `until_relieved` makes is such an edit. That its sender is left out is only tested.
- A cancel or a move that's accepted is on a trip in its author's name, or is returned to them.
- Only coordinators change jobs, rotations and returned exceptions. No revision is ever edited or
  removed. A returned exception is dismissed only by its author, or by the admin if its author is
  only a worker.

**The answers,** within the dates asked for
- The lookups find exactly a job's or a worker's rotations, at the right revisions.
- A schedule's trips are listed once each, whole and in order. Their days are exactly the days at sea
  that the rules above speak of.
- The gaps are exactly the days with nobody at sea, and the double coverage is exactly the days with
  two or more people. Each stretch names just those people, and ends only when one joins or leaves.
- Given a worker's rotations, no short rest before a departure on those dates is missed or invented,
  and each has its true length. A rest counts as short if the worker leaves too soon after any earlier
  trip, and either trip is in this job, even with another job's trip between them.
- Given a worker's rotations, their double bookings have exactly the days on which they're at sea in
  this job and the other that's named. No stretch is cut in two. Their order is only tested.
- Given a rotation's old and new schedules, the changed days are exactly those that differ.
- The exceptions that an edit or a preview returns are in order of id.

**Privacy** (src/privacy.stet)
- No answer or refusal from `/me/trips` or `/me/changes` depends on anything in the history of
  another worker's rotations, which is where their dates are. That trusts the two handlers to pass
  the real caller. The numbers of a worker's own revisions do show how many edits were made elsewhere.

## What's only checked as it runs
A change that would pass a limit on rotations, revisions, exceptions or parts is refused as it's saved.
An edit of a job, and its preview, check each rotation's limits before that.

## What's only tested
- Against a plain log, on random edits from old revisions: finding the revision that an author saw
  and the edits since, that a merged edit is then saved and not refused, and the dates that are saved
  with a returned exception. A plain model of the trips also checks the proved rules independently.
- On random histories of late edits to a job and its rotations: that an end holds until someone who has
  seen it moves or shifts trips, and that a replaced exception waits with the right dates and `lost_at`.
- On the whole server, with random names: that whoever signs up can be given a rotation and a role.
- On the whole server: reading requests, passing the right values to the proved code, turning its
  results into replies, and which error a refused edit gets. So are edits at the same time, crashes,
  bad disks, and that a worker can't read a coordinator's routes.
- On the whole server, with random cases: that each returned exception is in its author's list or the
  admin's as roles change, and that a report has each worker's double bookings, in order.
- That a valid edit of a job is accepted, which edits its `base` leaves unseen, and that a refusal names
  the oldest rotation. A job's rhythm is compared with trips that are dealt out to random partners.
  A shift with `until_relieved` is compared with the plain shift, on random crews with exceptions. That
  it's accepted when it should be, and the order of its move's refusals, are only tested.
- On the whole server: that an edit of a job is saved whole or not at all, through crashes and bad
  disks, and is never read half done. With random edits, that a preview changes nothing and agrees with
  the edit that follows. It runs the edit's own code on a copy, in a route that isn't allowed to save.
- In two worlds, with and without a shift of one worker's pattern: that no route tells their partner
  anything different.
- On the built program, in test/limits.py: the limits, and restarting after a kill.
