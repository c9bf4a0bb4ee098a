// Giving exceptions back to their authors.
part of state

// Sends back the exceptions that an edit by `sender` set aside. `lost_at` is that edit's revision.
fn State.give_back(
  edit self,
  rotation: Str,
  changed: Changed,
  sender: Str,
  lost_at: Int,
) -> List<(Int, Returned)> {
  claim every orphan in changed.orphans { @is_given_back(rotation, orphan.exception) }
  claim if changed.replaced is some(orphan) {
    @is_given_back(rotation, orphan.exception, left_out: sender)
  }

  claim @only_returned_more(old self)

  var sent = List<(Int, Returned)>()
  for orphan in changed.orphans { sent += @give_to_authors(rotation, orphan, lost_at) }
  if changed.replaced is some(orphan) {
    sent += @give_to_authors(rotation, orphan, lost_at, left_out: sender)
  }

  sent
}

fn State.give_to_authors(
  edit self,
  rotation: Str,
  orphan: Orphan,
  lost_at: Int,
  left_out: Str? = none,
) -> List<(Int, Returned)> {
  claim @is_given_back(rotation, orphan.exception, left_out)
  claim @only_returned_more(old self)

  var sent = List<(Int, Returned)>()
  returned = Returned { rotation, meant: orphan.meant, lost_at }
  revisions = orphan.exception.revisions()
  for at, made_at in revisions {
    invariant every done in revisions[..at] {
      @is_waiting(rotation, done)
        or (left_out is some(sender) and @author_at(rotation, done) == sender)
    }

    author = @author_at(rotation, made_at) else panic("history is never removed")
    if author == left_out { continue }
    @returned.insert((author, made_at), returned)
    sent.push((made_at, returned))
  }

  sent
}

// Whether it's the same as `was`, except perhaps for more returned exceptions.
spec fn State.only_returned_more(self, was: State) -> Bool {
  identical(self, State { ..was, returned: @returned }) and every key: (Text, Int) {
    if was.returned.row(key) is some(row) { @returned.row(key) == row }
  }
}

fn State.author_at(self, rotation: Str, revision: Int) -> Text? {
  @history.read((rotation, revision), row => row.author.id)
}

// Whether the exception that was made at this revision is waiting for the member who made it.
fn State.is_waiting(self, rotation: Str, made_at: Int) -> Bool {
  author = @author_at(rotation, made_at) else return false
  @returned.get((author, made_at)) is some(row) and row.rotation == rotation
}

// Whether it's waiting for each of its authors, except perhaps the member whose id is `left_out`.
fn State.is_given_back(self, rotation: Str, exception: Exception, left_out: Str? = none) -> Bool {
  exception.all_revisions(made_at => {
    @is_waiting(rotation, made_at)
      or (left_out is some(sender) and @author_at(rotation, made_at) == sender)
  })
}

// Counts the exceptions in `was` that are neither in `now` nor back with their authors. Most keep
// their trip's number, so that's tried first.
fn State.count_lost(self, rotation: Str, was: Schedule, now: Schedule) -> Int {
  claim (result == 0) == every _, exception in was.exceptions {
    now.has_exception(exception) or @is_given_back(rotation, exception)
  }

  claim every edited: TripNumber {
    if now.keeps_all_but(edited, was) { result <= 1 }
  }

  var lost = 0
  for trip, exception in was.exceptions {
    is_kept = now.exceptions.get(trip) == exception or now.has_exception(exception)
    if not is_kept and not @is_given_back(rotation, exception) { lost += 1 }
  }

  lost
}

// Whether each of the rotation's exceptions is still on a trip in the share, or is one of its
// orphans.
pub spec fn State.loses_nothing_in(self, rotation: Str, changed: Changed) -> Bool {
  current = @latest(rotation) else return false
  every _, exception in current.schedule.exceptions {
    changed.schedule.has_exception(exception)
      or changed.orphans.any(orphan => orphan.exception == exception)
  }
}

// Adding rows takes no returned exception from its authors.
proof fn stays_given_back(before: State, after: State, rotation: Str, exception: Exception) {
  require every key: (Text, Int) {
    if before.history.row(key) is some(row) { after.history.row(key)?.author == row.author }
  }

  require every key: (Text, Int) {
    if before.returned.row(key) is some(row) { after.returned.row(key) == row }
  }

  claim if before.is_given_back(rotation, exception) { after.is_given_back(rotation, exception) }

  claim every sender: Text {
    if before.is_given_back(rotation, exception, left_out: sender) {
      after.is_given_back(rotation, exception, left_out: sender)
    }
  }
}
