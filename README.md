# Offshore Rotation Pattern Editor

An HTTP service where coordinators edit repeating crew rotations: one trip, every trip from a date
onward, or the entire pattern. It merges their edits, keeps each exception on the trip that it meant
or returns it to its author, and reports gaps, double coverage and short rests. Workers fetch their
own changed dates. NOTES.md has the open questions and the finer rules.

## Running it
    stet build
    ADMIN_NAME=admin ADMIN_PASSWORD='a long password' tmp/main

It listens on `HOST` and `PORT` (127.0.0.1:8080), and saves its data in `DATA` (data/). Every
revision stays in memory too: a rotation that's at all of its limits takes about 200 MB.

This cancels Ann's second trip. Then someone who hasn't seen that shifts her pattern by two days.

    api() { curl -s "127.0.0.1:8080$1" -H "Authorization: Bearer $2" ${3:+--json "$3"}; echo; }
    field() { python3 -c "import json, sys; print(json.load(sys.stdin)['$1'])"; }

    ADMIN=$(api /login '' '{"name": "admin", "password": "a long password"}' | field token)
    ANN=$(api /join '' '{"name": "ann", "password": "another password"}' | field token)
    JOB=$(api /jobs $ADMIN '{"name": "Medic", "min_rest_days": 7}' | field id)
    ROTATION=$(api /jobs/$JOB/rotations $ADMIN \
      '{"worker": "ann", "first_day": "2027-01-01", "days_at_sea": 14, "days_at_home": 14}' | field id)

    api /rotations/$ROTATION/edits $ADMIN '{"base": 1, "action": {"type": "cancel", "trip": 2}}'
    api /rotations/$ROTATION/edits $ADMIN '{"base": 1, "action": {"type": "shift", "days": 2}}'
    api "/jobs/$JOB/report?from=2027-01-01&to=2027-03-31" $ADMIN
    api "/me/changes?since=1&from=2027-01-01&to=2027-03-31" $ANN

## Routes
| Who | Route | What it takes or gives |
|-|-|-|
| Anyone | `POST /join`, `POST /login` | `name` and `password`, for a `token` |
| | `GET /healthz` | |
| Signed in | `GET /me/trips?from&to` | Your trips, and their `revision` |
| | `GET /me/changes?since&from&to` | Your days at sea that were `added` or `removed` after that revision |
| | `POST /logout` | |
| Coordinators | `POST /jobs`, `GET /jobs` | `name` and `min_rest_days` |
| | `POST /jobs/:id/rotations`, `GET` the same | `worker`, `first_day`, `days_at_sea`, `days_at_home`, and `trips` if it ends |
| | `GET /jobs/:id/report?from&to` | `gaps`, `double_coverage` and `short_rests` |
| | `GET /rotations/:id` | Its pattern and `revision` |
| | `GET /rotations/:id/trips?from&to` | Its numbered trips, with exceptions applied |
| | `GET /rotations/:id/exceptions` | Its canceled and moved trips |
| | `POST /rotations/:id/edits`, `GET` the same | `base`, `action`, and an optional `note` |
| | `GET /me/returned`, `DELETE /me/returned/:id` | Your exceptions that lost their trips |
| The admin | `POST /roles` | `name`, and a `role` of `coordinator` or `worker` |

Ranges of dates include both ends. Jobs, edits and returned exceptions come in pages, by `limit` and
`cursor`. Send an `Idempotency-Key` header to make an edit safe to retry.

An edit's `base` is the revision that you were looking at, and its `action` is one of these:

| `type` | Fields | Edits |
|-|-|-|
| `cancel`, `restore` | `trip` | One trip |
| `move` | `trip`, `first_day`, `last_day` | One trip |
| `shift` | `days`, and maybe `from` | The trips from that date, or else the entire pattern |
| `rhythm` | `days_at_sea`, `days_at_home`, and maybe `from` | The same |
| `split`, `end` | `from` | The trips from that date |

## What's proved
Of every edit that's accepted:
- An edit from a given date onward never changes whether the worker is at sea on an earlier day.
- A canceled trip stays canceled when its pattern shifts, and a moved trip keeps its dates.
- A split leaves exactly the same days at sea.
- An edit of the pattern loses no exception. Each ends up on the trip that its own became, or is set
  aside for its author.
- An edit of a trip replaces no exception but the one that its author saw on it.

Of the answers:
- Given a job's rotations, the gaps are exactly the days with nobody at sea, and the double coverage
  is exactly the days with two or more people.
- Given a worker's trips in order, no departure after a short rest is missed, and none is invented.
- Given a rotation's old and new schedules, the changed days are exactly those that differ.

## What's only tested
- Against a plain model, on random series of edits: which edits are refused, the dates that a new
  rhythm gives and which trip an old one becomes in it, the trips that are listed, following a trip
  through unseen edits, and finding the trips and lengths of short rests.
- By examples: which edits from an old revision collide, and who is named in double coverage.
- On the whole server: finding the rotations and revisions that the proved code is given, saving its
  results, delivering returned exceptions, and reading and writing dates. So are edits at the same
  time, crashes, bad disks, and that a worker sees only their own dates.
- On the built program, in test/limits.py: the limits, and restarting after a kill.

Every change is checked as it's saved: only coordinators change jobs and rotations, history is never
rewritten, only its author dismisses a returned exception, and the limits hold.
