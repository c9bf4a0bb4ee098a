// Giving exceptions back to their authors.
part of state

// Sends back the exceptions that an edit by `sender` set aside. `lost_at` is that edit's revision.
fn State.give_back(
  edit self,
  rotation: Str,
  changed: Changed,
  sender: Str,
  lost_at: Int,
) -> List<(Int, Returned)> {
  claim every orphan in changed.orphans { @is_with_authors(rotation, orphan.exception) }
  claim if changed.replaced is some(orphan) { @is_with_others(rotation, orphan.exception, sender) }
  claim @only_returned_more(old self)

  var sent = List<(Int, Returned)>()
  for orphan in changed.orphans { sent += @give_to_authors(rotation, orphan, lost_at) }
  if changed.replaced is some(orphan) {
    sent += @give_to_authors(rotation, orphan, lost_at, left_out: sender)
  }

  sent
}

fn State.give_to_authors(
  edit self,
  rotation: Str,
  orphan: Orphan,
  lost_at: Int,
  left_out: Str? = none,
) -> List<(Int, Returned)> {
  claim match left_out {
    none => @is_with_authors(rotation, orphan.exception)
    some(sender) => @is_with_others(rotation, orphan.exception, sender)
  }

  claim @only_returned_more(old self)

  var sent = List<(Int, Returned)>()
  returned = Returned { rotation, meant: orphan.meant, lost_at }
  revisions = [orphan.exception.revision] + orphan.exception.repeats
  for at, made_at in revisions {
    invariant every done in revisions[..at] {
      @is_with_author(rotation, done)
        or (left_out is some(sender) and @author_at(rotation, done) == sender)
    }

    author = @author_at(rotation, made_at) else panic("history is never removed")
    if author == left_out { continue }
    @returned.insert((author, made_at), returned)
    sent.push((made_at, returned))
  }

  sent
}

// Whether it's the same as `was`, except perhaps for more returned exceptions.
spec fn State.only_returned_more(self, was: State) -> Bool {
  identical(self, State { ..was, returned: @returned }) and every key: (Text, Int) {
    if was.returned.row(key) is some(row) { @returned.row(key) == row }
  }
}

fn State.author_at(self, rotation: Str, revision: Int) -> Text? {
  @history.read((rotation, revision), row => row.author.id)
}

// Whether the exception that was made at this revision is waiting for the member who made it.
fn State.is_with_author(self, rotation: Str, made_at: Int) -> Bool {
  author = @author_at(rotation, made_at) else return false
  @returned.get((author, made_at)) is some(row) and row.rotation == rotation
}

fn State.is_with_authors(self, rotation: Str, exception: Exception) -> Bool {
  @is_with_author(rotation, exception.revision)
    and exception.repeats.all(made_at => @is_with_author(rotation, made_at))
}

// Whether it's waiting for each of its authors but `sender`, who is a member's id.
fn State.is_with_others(self, rotation: Str, exception: Exception, sender: Str) -> Bool {
  ([exception.revision] + exception.repeats).all(made_at => {
    @author_at(rotation, made_at) == sender or @is_with_author(rotation, made_at)
  })
}

// Counts the exceptions in `was` that are neither in `now` nor back with their authors. Most keep
// their trip's number, so that's tried first.
fn State.count_lost(self, rotation: Str, was: Schedule, now: Schedule) -> Int {
  claim (result == 0) == every _, exception in was.exceptions {
    now.has_exception(exception) or @is_with_authors(rotation, exception)
  }

  claim every edited: TripNumber {
    if now.keeps_all_but(edited, was) { result <= 1 }
  }

  var lost = 0
  for trip, exception in was.exceptions {
    is_kept = now.exceptions.get(trip) == exception or now.has_exception(exception)
    if not is_kept and not @is_with_authors(rotation, exception) { lost += 1 }
  }

  lost
}

// Whether each of the rotation's exceptions is still on a trip in the share, or is one of its
// orphans.
pub spec fn State.loses_nothing_in(self, rotation: Str, changed: Changed) -> Bool {
  current = @latest(rotation) else return false
  every _, exception in current.schedule.exceptions {
    changed.schedule.has_exception(exception)
      or changed.orphans.any(orphan => orphan.exception == exception)
  }
}

// Adding rows takes no returned exception from its authors.
proof fn stays_with_authors(before: State, after: State, rotation: Str, exception: Exception) {
  require every key: (Text, Int) {
    if before.history.row(key) is some(row) { after.history.row(key)?.author == row.author }
  }

  require every key: (Text, Int) {
    if before.returned.row(key) is some(row) { after.returned.row(key) == row }
  }

  claim if before.is_with_authors(rotation, exception) {
    after.is_with_authors(rotation, exception)
  }

  claim every sender: Text {
    if before.is_with_others(rotation, exception, sender) {
      after.is_with_others(rotation, exception, sender)
    }
  }
}
