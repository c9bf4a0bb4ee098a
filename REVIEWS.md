# Reviews

## 2027-01-08, at c414770
Three bugs, the last of them minor. None is in `until_relieved`.

Each case starts afresh, in 2027, and was seen on the built program. The job's minimum rest is 7 days.
Ann has 14/14 from January 5 (revision 1), and Bob from January 19 (revision 2). Cora and Dev are
coordinators. An edit is Cora's, of the whole job and from the latest revision, unless it says otherwise.

### Bugs
**1. A worker is sent to sea after the job's end, if that end skipped their rotation.** Every edit
below gets 200, and no reply says that a rotation was skipped.
- End the job from March 30, and then bring that forward by an end from March 10. Give the job a
  rhythm of 7/7 from February 1.
  - Right: nobody leaves on or after March 10. NOTES.md says "A pattern ends on the date that it was
    ended from", and "A new rhythm has the trips that start before the end". That's what happens if
    the end from March 30 is left out.
  - Seen: Ann gets a new trip, March 16–22, and `/me/trips` shows it to her.
- After the same two ends, Dev shifts the job 10 days from February 10, with `base` 4. So he has seen
  only the first end.
  - Right: 409 `pattern_edited`, since it takes "the pattern's last trip to or past the date of an
    unseen end". That's the answer, from `base` 2, if the end from March 10 is the only one.
  - Seen: Ann sails March 12–25.
- Cancel Bob's trip 4, give Cyd a one-trip rotation for April 13–26 (revision 4), and end the job from
  May 1. With `base` 4, Dev moves Cyd's trip to May 3–16, or else shifts her rotation by 20 days.
  - Right: 409 `pattern_edited`, for the unseen end. That's the answer if her rotation has two trips.
  - Seen: Cyd sails May 3–16.

NOTES.md does allow the skip. But it lets only someone who "has seen an end" take a trip past it, and
only by a move or a shift.

**2. A worker who signs up with an email address can never get a rotation, or be appointed.**
`POST /join` with the name `dee@example.com` (or `dee@rig4`) gets 200, and so does her login. Then give
her a rotation, or a role, by that exact name.
- Right: 201 and 204, since anyone may sign up as a worker under a free name, and README.md says to use
  their account's exact name. If such a name can't be used, she should be told so as she signs up.
- Seen: 400 "worker: isn't anyone's name", and 400 "name: isn't anyone's name". The reply to her
  sign-up has `"unconfirmed": true`, and no route confirms or renames an account.

**3. The reply to an edit of one rotation has `returned` out of order.** In Ann's rotation, Cora cancels
trips 3 and 4, and Dev cancels trip 3 too (revisions 3, 4 and 5). Cora ends it from March 1.
- Right: ids 3, 4, 5. NOTES.md says "Returned exceptions are listed by `id`", as a job's edit does.
- Seen: 3, 5, 4. Nothing is lost.

### For the owner to decide
These follow NOTES.md or a claim, but could hurt a user.
- **An `until_relieved` move stays behind when the pattern changes again.** Shift 2 days from March 29,
  and then 3 days from March 1, both with `until_relieved`. Bob's trip 3 stays on March 16–31, so there's
  double coverage on March 16–18 and nobody aboard on April 1–3. The second shift also gets 200 from
  `base` 2, whose author saw no exceptions. And after such a shift of 2 days from March 1, a rhythm of
  21/21 from February 10 leaves March 4–8 uncovered. The report shows these, but the replies don't.
  Should that move follow the pattern, or go back to its author?
- **A crew change can't be brought forward from its own date.** With `until_relieved`, a shift of −2
  days from March 2 or March 1 gets `changes_earlier_day`, as rule 1 requires. So does one of 2 days
  from March 1 if Bob's trip 2 is canceled, which is the open question in NOTES.md. The message says
  "choose another date", but not which, nor whether the shift or its move was at fault.
- **A job's shift can take over someone's move without telling them.** Dev moves Bob's trip 2 to
  February 17–March 1, with the note "must be home Mar 2". Cora shifts 2 days from March 1 with
  `until_relieved`. Bob now stays until March 3, the exception has lost Dev's name and note, and nothing
  is returned to him. Cora never named that trip, and counts as having seen his move only by her `base`.
  Is that what rule 4 means?
- **A job's report can list a rest between two trips of another job.** Eve sails January 1–14 in this
  job, and 1/1 from January 16 in another, whose minimum is 1 day. This job's report has her departures
  on January 16, 18 and 20, each with 1 day at home. All are within 7 days of its trip, but only the
  first ends a rest that is next to that trip.
- **A new rhythm can put a worker to sea on canceled days.** Dev cancels Bob's March 16–29. After 21/21
  from March 1, Bob sails from March 23, and the cancel is returned. The owner has accepted this before.

### What else was tried, with no fault found
- 42,575 random edits of trips, rotations and jobs, many from old revisions, against a separate model in
  Python. It compared refusals, trips, exceptions, returned ids, gaps, double coverage, previews and
  workers' changes. The only difference was bug 3. The model skips rotations as the program does.
- Strangers and workers on coordinators' routes, the admin demoting themself, odd names, bad fields,
  bases and cursors, and `until_relieved` at the calendar's ends and with a one-day trip.
- Eight copies of one shift at once, with and without an `Idempotency-Key`, and a retry after a kill.
  Each was made once. Fifteen kills amid racing shifts lost no answered edit and left none half done.
- A journal cut short, and a second server on the same data: neither starts. Data behind a link works.
- A job of 200 rotations with 300 exceptions each. No report, preview or edit took over 2 s, even an end
  that returned them all, and a restart took 4 s. A retry of that end gets 409 `already_done`.

## 2027-01-08, a second review, at 67614e0
One new bug, and only in data that an early build saved. None was found in fresh data. The code hasn't
changed, so the three above are still open. Each case starts as those do, and was seen on the built
program.

### Bugs
**4. A worker is sent to sea after an end that an early build saved.** With the build of f1cd5fd, end
Ann's rotation from March 5. Start today's build on that data, and give her rotation 10/8 from February 1.
- Right: her last trip is February 20–March 1. Her history still lists the end from March 5, and NOTES.md
  says "A new rhythm has the trips that start before the end". That's the answer if 8930458 or today's
  build saved the end.
- Seen: 200, and `/me/trips` shows her a new trip on March 10–19.
- Such data also breaks rule 4. If Dev and then Cora canceled Bob's trip 5 under f1cd5fd, today's end of
  his rotation from May 1 returns Cora's cancel and not Dev's. With fresh data it returns both.

The message of 85a78af accepts the old ends, but README.md and NOTES.md warn of neither. If no build
older than 9a00016 ever held real data, there's nothing to mend.

### For the owner to decide
These follow NOTES.md or a claim, but could hurt a user.
- **A late shift moves an end that its author hasn't seen.** Cora ends the job from March 30. With `base`
  2, Dev shifts it 10 days from March 1. Cora then gives it 7/7 from March 1. All get 200, and Bob sails
  April 2–8. He doesn't if the shift arrives before the end. Unlike in bug 1, no rotation is skipped. No
  route shows that the end is now April 9. Should an unseen end stay where it is?
- **A job's rhythm can start a worker weeks before their rotation did.** Cancel Bob's trip 4, and give Cyd
  a one-trip rotation for April 13–26. After 7/14 from March 1, she has two trips, March 16–22 and April
  6–12, and none of the days that she was hired for. An earlier ticket asked for that of an endless
  rotation. One worker's two rotations also count as two partners: end Bob's from June 8 and give him a
  new one from that day, as NOTES.md advises, and 21/21 from March 1 gets `uneven_turns`.
- **`until_relieved` can send a worker home before their relief arrives.** Move Ann's trip 3 to March 2–12,
  which changes only its last day. A shift of −2 days from February 25 with `until_relieved` ends Bob's
  trip on February 27, but Ann still leaves on March 2. The report shows the gap, which the plain shift
  doesn't leave. Should the outgoing trip move when the relief's doesn't?
- **A late edit's reply isn't a safe `base`.** Dev cancels Ann's trip 3, with the note "surgery". With
  `base` 1, Cora cancels trip 5, and the reply has revision 4 and no sign of a merge. With `base` 4 she
  moves trip 3. Ann sails, and nothing is returned to Dev. Should the reply say that there were unseen
  edits, or README.md say to read the rotation again?
- **A lost or stolen password can't be replaced.** No route changes one, and a restart ignores a new
  `ADMIN_PASSWORD`, so the old one still works. A new `ADMIN_NAME` adds a second admin, who gets 403
  `outranked` on demoting the first. README.md says none of this.
- **The order of two exceptions can decide whether a rhythm is refused.** In Ann's rotation, shift −14 days
  from January 19, move trip 1 to January 2–18, and cancel trip 2. Then 28/28 from January 5 gets 200. If
  the cancel came before the move, it gets `changes_earlier_day`.

### What else was tried, with no fault found
- Data from each of the four saved layouts, after a clean stop and after a kill. Trips, histories,
  returned exceptions, sessions and idempotency keys all carried over. An old build that can't read newer
  data doesn't start, and does it no harm.
- 22,500 random edits at both ends of the calendar and around a leap day, with lengths up to 365 and
  trip numbers up to 100,000. None got a 500, and 45 restarts changed nothing. In 2,250 reports, the short
  rests and double bookings matched those worked out separately from the listed trips.
- A worker polling `/me/changes` while four callers edited, an author's role flipped, and he and the admin
  both dismissed. Her changes added up to her trips, and each cancel was attached, waiting or dismissed once.
- Writes refused by a limit on file size: 507, nothing half saved, and the retry worked after a restart.
- Misspelled, misplaced and repeated fields, accented and non-Latin names, odd notes, one key from two
  callers or after a demotion, dismissing while paging, and a logout followed by a kill.
- 200 workers in a job, each with 500 moves that have 1,000-byte notes. No report, preview or job's edit
  took a second, even an end that returned them all. It used 2.7 GB, and restarted in 5 s.
- A one-day delay at every crew change. The 199th, in 2035, is refused for the limit of 100 parts. So is
  a rhythm from that date, but the job can still be ended.
