// Saving an edit of a rotation or of a job.
part of state

pub fn State.next_revision(self) -> Int { @last_revision + 1 }

// Returns the new revision's number.
pub fn State.add_revision(edit self, rotation: Str, take revision: Revision) -> Int {
  @last_revision = @next_revision()
  @history.insert((rotation, @last_revision), revision)
  @last_revision
}

// Whether the limits would let this schedule be saved as the last of this many new revisions.
pub fn State.has_room_for(self, rotation: Str, schedule: Schedule, revisions: Size = 1) -> Bool {
  is_within_limits(@history.count_under(rotation) + revisions, schedule)
}

// Returns what an edit from `base` would make of a rotation. Fails as `timeline` does, or with the
// refusal that its author is to be given.
pub fn State.merged(self, rotation: Str, base: Int, wanted: Edit) -> Changed {
  timeline = @timeline(rotation, base)
  merge(timeline, wanted, @next_revision()) catch refusal {
    // A rotation's limits come before these two refusals, and after all of the others.
    if refusal is :moved_past_end | :trip_after_end(_)
        and not @has_room_for(rotation, timeline.now) {
      fail Refusal.over_limits
    }

    fail refusal
  }
}

// Who sent an edit, when and why. It goes on each revision that the edit makes.
pub data Stamp { author: Person, at: Moment, note: Note }

// One revision that's ready to be saved. An edit of a job may have many.
pub data Share { rotation: Text, made: Edit, changed: Changed }

// `revision` is the last that the edit made. Each returned exception comes with its id, which is
// the revision that made it.
pub type SavedEdit { pub readonly revision: Int, pub readonly returned: List<(Int, Returned)> }
  // They're listed by id.
  claim every j in 0..@returned.size {
    every i in 0..j { @returned[i].0 <= @returned[j].0 }
  }

fn SavedEdit.new(revision: Int, take returned: List<(Int, Returned)>) -> SavedEdit {
  returned.sort_by_int(((made_at, _)) => made_at)
  SavedEdit { revision, returned }
}

// Merges an edit of one rotation, and saves it. `base` is the revision that its author saw.
pub fn State.save_edit(
  edit self,
  rotation: Str,
  base: Int,
  wanted: Edit,
  stamp: Stamp,
) -> SavedEdit {
  // What's saved is what `merge` made, under the number that it was given.
  claim if succeeds {
    @history.row((rotation, result.revision)) is some(row)
      and row.author == stamp.author
      and row.made_by == wanted
      and identical(
        row.schedule,
        merge((old self).timeline(rotation, base), wanted, result.revision).schedule,
      )
  }

  // A cancel or a move is on a trip in its author's name, or is back with them.
  claim if succeeds and wanted is :trip(TripEdit { override: some(override), .. }) {
    @is_waiting(rotation, result.revision)
      or (@history.row((rotation, result.revision)) is some(row)
        and any _, exception in row.schedule.exceptions {
          exception.override == override and exception.is_from(result.revision)
        })
  }

  share = Share { rotation, made: wanted, changed: @merged(rotation, base, wanted) }
  spec was = @current(rotation).schedule
  spec merged = share.changed.schedule
  saved = @save_together([share], stamp)

  // The rule that no exception is lost has two cases. An edit of the pattern loses none.
  prove if wanted is :pattern(_) { @count_lost(rotation, was, merged) == 0 }

  // An edit of a trip replaces at most one.
  prove @count_lost(rotation, was, merged) <= 1
  saved
}

// Gives each share the next revision, and sends back the exceptions that it sets aside. Every edit
// is saved here.
pub fn State.save_together(edit self, shares: [Share], stamp: Stamp) -> SavedEdit {
  // Every share is saved as it was planned, in order, in its author's name.
  spec before = old @last_revision
  claim result.revision == before + shares.size and @last_revision == result.revision
  claim every i, share in shares {
    @history.row((share.rotation, before + 1 + i)) is some(row)
      and row.author == stamp.author
      and row.note == stamp.note
      and row.made_by == share.made
      and identical(row.schedule, share.changed.schedule)
  }

  // No other revision is added or changed.
  claim every id: Text, number: Int {
    identical(@history.row((id, number)), (old @history).row((id, number)))
      or ((old @history).row((id, number)) is none
        and before < number <= before + shares.size
        and shares[number - before - 1].rotation == id)
  }

  // Nor is anything else, except that each orphan goes back to its authors.
  claim identical(@jobs, old @jobs) and identical(@rotations, old @rotations)
  claim every key: (Text, Int) {
    if (old @returned).row(key) is some(row) { @returned.row(key) == row }
  }

  claim every share in shares {
    every orphan in share.changed.orphans { @is_given_back(share.rotation, orphan.exception) }
  }

  claim every share in shares {
    if share.changed.replaced is some(orphan) {
      @is_given_back(share.rotation, orphan.exception, left_out: stamp.author.id)
    }
  }

  Stamp { author, at, note } = stamp
  var returned = List<(Int, Returned)>()
  for Share { rotation, made, changed } in shares {
    spec earlier = self
    revision = @add_revision(rotation, Revision {
      author,
      at,
      made_by: made,
      note,
      schedule: changed.schedule,
    })

    returned += @give_back(rotation, changed, author.id, lost_at: revision)
    prove every id: Text, exception: Exception {
      if earlier.is_given_back(id, exception) { @is_given_back(id, exception) }
    } by {
      stays_given_back(earlier, self, id, exception)
    }

    prove every id: Text, exception: Exception {
      if earlier.is_given_back(id, exception, left_out: author.id) {
        @is_given_back(id, exception, left_out: author.id)
      }
    } by {
      stays_given_back(earlier, self, id, exception)
    }
  }

  SavedEdit(@last_revision, returned)
}
