# Offshore Rotation Pattern Editor

Offshore crews work repeating stretches at sea and at home, usually taking turns with a partner. This
HTTP service lets coordinators plan those stretches and change them, even at the same time, without
losing each other's work. It reports the days that are left uncovered, and workers fetch their own
changed dates from it. NOTES.md has the finer rules.

## Its terms
- A **job** is a position, such as a rig's medic, that needs exactly one person at sea each day.
- A **trip** is one stretch of days at sea.
- A **rotation** is one worker's trips in one job. The workers who share a job are **partners**.
- A **rhythm** is a number of days at sea and then at home. 14/14 is two weeks of each.
- A **pattern** plans a rotation's numbered trips, by repeating a rhythm from a first day. An edit from
  a date may cut it into **parts**, each with its own first day and rhythm.
- An **exception** cancels one trip, or moves it to dates of its own. It stays with that trip when the
  pattern changes. If the trip goes, or someone else replaces the exception, it's **returned** to a list
  that its author reads.
- A **revision** is a rotation as it was created, or as an edit left it. All rotations share one series
  of revision numbers, so a rotation's own numbers may skip.
- An edit's **base** is the revision that its author was looking at. The rotation's later edits are
  **unseen**, and the service merges the new edit with them.
- A job's **report** lists its **gaps**, when nobody is at sea, and its **double coverage**, when two or
  more are. It also has **short rests**, which are under the job's minimum of days at home, and **double
  bookings**, when a worker is at sea in another job too.

## Running it
    stet build
    ADMIN_NAME=admin ADMIN_PASSWORD='a long password' tmp/main

It listens on `HOST` and `PORT` (127.0.0.1:8080), and saves its data in `DATA` (data/). Whoever signs up
is a worker. The admin appoints coordinators, and can do all that they can.

**Beware of look-alike names.** Anyone may sign up under a free name, and "аnn" with a Cyrillic "а" is
another account than "ann". Whoever holds an account sees its dates, so ask a worker for their
account's exact name before you give them a rotation or appoint them.

### An example
Run this in bash, against a server that has no data yet. Each `#` line is the reply to the command
above it, and `…` stands for an id. First, Ann and Bob share a job, two weeks each:

    api() {
      curl -s "127.0.0.1:8080$1" -H "Authorization: Bearer $2" -H 'Content-Type: application/json' \
        ${3:+-d} ${3:+"$3"}
      echo
    }
    field() { python3 -c "import json, sys; print(json.load(sys.stdin)['$1'])"; }

    ADMIN=$(api /login '' '{"name": "admin", "password": "a long password"}' | field token)
    ANN=$(api /join '' '{"name": "ann", "password": "another password"}' | field token)
    BOB=$(api /join '' '{"name": "bob", "password": "a third password"}' | field token)
    JOB=$(api /jobs $ADMIN '{"name": "Medic", "min_rest_days": 7}' | field id)
    ANNS=$(api /jobs/$JOB/rotations $ADMIN \
      '{"worker": "ann", "first_day": "2027-01-05", "days_at_sea": 14, "days_at_home": 14}' | field id)
    BOBS=$(api /jobs/$JOB/rotations $ADMIN \
      '{"worker": "bob", "first_day": "2027-01-19", "days_at_sea": 14, "days_at_home": 14}' | field id)

    MARCH='from=2027-03-01&to=2027-03-31'
    api "/jobs/$JOB/report?$MARCH" $ADMIN
    # {"gaps":[],"double_coverage":[],"short_rests":[],"double_booked":[]}

Those rotations are revisions 1 and 2. Now cancel Ann's third trip, which is March 2–15:

    api /rotations/$ANNS/edits $ADMIN '{"base": 1, "action": {"type": "cancel", "trip": 3}}'
    # {"revision":3,"returned":[]}

Someone who hasn't seen that delays both partners by two days from March 1, and keeps Bob aboard for
those two days:

    api /jobs/$JOB/edits $ADMIN \
      '{"base": 2, "action": {"type": "shift", "from": "2027-03-01", "days": 2}, "until_relieved": true}'
    # {"revision":6,"returned":[]}

Ann's trip is still canceled, so its new dates are a gap. Bob sees just the days that changed for him:

    api "/jobs/$JOB/report?$MARCH" $ADMIN
    # {"gaps":[{"first_day":"2027-03-04","last_day":"2027-03-17"}],"double_coverage":[],"short_rests":[],"double_booked":[]}
    api "/me/changes?since=2&$MARCH" $BOB
    # {"revision":6,"items":[{"rotation":"…","job":"Medic","added":[{"first_day":"2027-03-02","last_day":"2027-03-03"},{"first_day":"2027-03-30","last_day":"2027-03-31"}],"removed":[{"first_day":"2027-03-16","last_day":"2027-03-17"}]}]}

## Routes
| Who | Route | What it takes or gives |
|-|-|-|
| Anyone | `POST /join`, `POST /login` | `name` and `password`, for a `token`. Joining under a name with an `@` gets 400 `bad_name` |
| | `GET /healthz` | |
| Signed in | `GET /me/trips?from&to` | Your trips, and their `revision` |
| | `GET /me/changes?since&from&to` | Your days at sea that were `added` or `removed` after that revision |
| | `POST /logout` | |
| Coordinators | `POST /jobs`, `GET /jobs` | `name` and `min_rest_days` |
| | `POST /jobs/:id/rotations`, `GET` the same | `worker`, `first_day`, `days_at_sea`, `days_at_home`, and `trips` if it ends. The list has the job's latest `revision`, or 0 |
| | `POST /jobs/:id/edits` | `base`, `action`, and optionally `note`, `rotations` and `until_relieved`, for the last `revision` and what's `returned` |
| | `POST /jobs/:id/preview?from&to` | The same, for `returned`, `report`, and `changes`, whose entries have `rotation`, `worker`, `added` and `removed`. It saves nothing |
| | `GET /jobs/:id/report?from&to` | `gaps`, `double_coverage`, `short_rests`, and `double_booked`, whose entries have `worker`, `other_job`, `first_day` and `last_day` |
| | `GET /rotations/:id` | Its pattern and `revision` |
| | `GET /rotations/:id/trips?from&to` | Its numbered trips, with exceptions applied |
| | `GET /rotations/:id/exceptions` | Its canceled and moved trips, each `made_by` one edit and `also_made_by` any that repeated it |
| | `POST /rotations/:id/edits`, `GET` the same | `base`, `action`, and an optional `note` |
| | `GET /me/returned`, `DELETE /me/returned/:id` | Your exceptions that lost their trips, or that someone else replaced or removed |
| The admin | `POST /roles` | `name`, and a `role` of `coordinator` or `worker` |
| | `GET /returned`, `DELETE /returned/:id` | The returned exceptions of everyone who is now only a worker |

Ranges of dates include both ends. Jobs, edits and returned exceptions come in pages, by `limit` and
`cursor`. Send an `Idempotency-Key` header to make an edit safe to retry.

### Edits
An edit's `base` is the revision that you were looking at, and its `action` is one of these:

| `type` | Fields | Edits |
|-|-|-|
| `cancel`, `restore` | `trip` | One trip |
| `move` | `trip`, `first_day`, `last_day` | One trip |
| `shift` | `days`, and maybe `from` | The trips from that date, or else the entire pattern |
| `rhythm` | `days_at_sea`, `days_at_home`, and maybe `from` | The same |
| `split`, `end` | `from` | The trips from that date |

`from` goes by the day that the pattern starts a trip, even if that trip has been moved. So an end is
refused (`trip_after_end`) while it would keep a trip that was moved to its date or later. Cancel or
move that trip first. An end is saved even where it has no trips to drop, and never answers `no_trips`.

An edit of a job is a `shift`, `rhythm`, `split` or `end` of all of its rotations, or of those whose ids
are in `rotations`. One that would answer `no_trips`, because the edit reaches none of its trips, is
skipped. If any other refuses, nothing is saved, and the message names it. A job's rhythm makes the
partners take turns, so with 21/21 the second leaves 21 days after the first. A rhythm that they can't
share evenly gets `uneven_turns`.

A job's `shift` that has a `from` may be sent with `"until_relieved": true`, beside `base`. Whoever is
aboard then comes home that many days later or earlier too. That's saved as an ordinary move of their
trip, under one more revision. The edit gets `trip_length` if the trip would have no days or over 365,
or end outside the calendar. It gets `changes_earlier_day` if the move would change a day before `from`,
so choose a date no later than the worker's first day at home, old or new.

## Limits to know of
- NOTES.md has the limits on dates and sizes. Every revision stays in memory, so a rotation that's at
  all of its limits takes about 300 MB.
- No password can be changed, and no admin demoted.
- An `until_relieved` move keeps its dates through later edits, and is made even if the relief's trip
  doesn't shift. Check the preview for gaps.
- A job's rhythm counts every rotation that it reaches as a partner, and may start one before its first
  day. Leave reliefs out by `rotations`.
- An upgrade changes nothing that's saved. If an older build skipped a rotation in a job's end, or let a
  late shift delay an end, send that end again. An account that already has an `@` in its name can log
  in, but its owner has to sign up again to be given work.
- Once a job's rhythm has been saved, a build that doesn't have edits of jobs can't open the data.

## What's proved
`stet prove --thorough` checks the proofs. They start after a request is read, stop before its reply is
written, and take the store's word for how its tables behave. They're about calls that return, and only
applying an edit of the pattern is proved not to panic. Those about a pattern's end leave out one that
runs out of its 100,000 trip numbers first, which happens only far past the calendar.

**An edit of the pattern** (src/pattern.stet, src/schedule.stet)
- An edit from a date never changes whether the worker is at sea on an earlier day.
- A shift leaves canceled trips canceled and moved trips on their dates, and moves the others that it
  reaches by just that much. A split leaves exactly the same days at sea.
- Just after an end, no trip leaves on or after its date. A new rhythm gives trips the dates that
  NOTES.md describes, and neither passes nor moves the pattern's end.
- Each exception stays on the trip that its own became. It's set aside for its author only if that trip
  is gone, or another exception that meant it is there.
- It's refused only if it reaches no trip and isn't an end, or would start a trip too early or outside
  the calendar, or for the sake of a trip that was moved to before its date or past its end.

**Merging** (src/edits.stet), given the revision that the author saw and the edits since
- An edit is merged exactly if it's valid and collides with no unseen edit, by the rules in NOTES.md.
- An edit of a trip lands on the trip that its author meant, or is set aside for them if that's gone. It
  changes no other trip, and replaces no exception that they haven't seen.
- An end that holds still does after any edit, except a move or a shift by someone who has seen it. A
  shift takes the pattern's end neither off nor past the date of an unseen end.

**An edit of a job that's accepted** (src/job_edits.stet, src/turns.stet, src/state/saving.stet)
- It edits every chosen rotation in which it reaches a trip, and none that wasn't chosen. An end ends
  every chosen one. It's saved under consecutive revisions, and changes no day before its date.
- The turns worked out for a rhythm are evenly spaced, in the order that NOTES.md gives. Its planned
  trips leave no day of the calendar uncovered, from the first partner's start until one of those
  patterns ends or reaches trip 100,000. A canceled or moved trip can still leave a gap.
- `until_relieved` moves the outgoing trip's last day by just the shift's days, and no other trip.
- Partners who were back to back still are after such a shift, if the outgoing trip has no handover days
  and the chosen rotations have no exceptions at all. An earlier `until_relieved` move counts as one.

**The saved data** (src/state/rules.stet), on every route
- An exception that leaves its rotation is returned to each of its authors in the same change, except
  perhaps the one whose edit of a trip, or `until_relieved` move, replaced or removed it.
- A cancel or a move that's accepted is on a trip in its author's name, or is returned to them.
- Only coordinators change jobs, rotations and returned exceptions, and no revision is edited or removed.
  A returned exception is dismissed only by its author, or by the admin if its author is only a worker.

**The answers,** within the dates asked for
- The lookups find exactly a job's or a worker's rotations, at the right revisions.
- Given those, no trip, gap, double coverage, short rest, double booking or changed day is missed or
  invented. The exceptions that an edit or a preview returns are in order of id.

**Privacy** (src/privacy.stet)
- No answer or refusal from `/me/trips` or `/me/changes` depends on another worker's dates. That trusts
  the two handlers to pass the real caller. A worker's revision numbers do show how many edits were made
  elsewhere.

## What's only checked as it runs
A change that would pass a limit on rotations, revisions, exceptions or parts is refused as it's saved.
An edit of a job, and its preview, check each rotation's limits before that.

## What's only tested
`stet test --thorough --scripts` runs the tests.

Tests of the code, many of them on random edits and against plain models, check these:
- The revision that an author saw and the edits since are found, and a merged edit is then saved.
- A returned exception has the right dates and `lost_at`, and the sender's own isn't returned when they
  replace it.
- A rotation created with `trips` ends after the last of them, and an end holds over a job's whole
  history, through its late shifts too.
- A valid edit of a job is accepted, and each partner gets their own turn in the rhythm that was sent.

Tests of the whole server, in src/scenes/ and src/main.tests, check these:
- Requests are read, the proved code is given the right values, and its results become the right replies.
  A refused edit gets the right error, which for a job names the oldest rotation that refused.
- A job's edit is refused if it collides with an edit after its `base`.
- A second shift with `until_relieved` keeps partners back to back, though one from an earlier date than
  the first can leave a gap.
- A preview changes nothing, and agrees with the edit that follows.
- Edits at the same time lose no work. Each is saved whole or not at all, through crashes and bad disks,
  and is never read half done.
- Each returned exception is in its author's list or the admin's as roles change.
- A report has each worker's double bookings, in order.
- Whoever signs up can be given a rotation and a role. A worker can't use a coordinator's routes, and no
  route tells them anything different when their partner's pattern shifts.

test/limits.py tries the built program at its limits, and restarts it after a kill.
