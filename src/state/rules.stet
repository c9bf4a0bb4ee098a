// The rules that every change to the stored data follows.
part of state

pub State is saved_state.Stored {
  keeps_members = true

  fn rules(before: State, after: State, edit tx: Tx) {
    // A new table won't compile until it's listed here.
    State { jobs, rotations, history, last_revision: _, returned } = after

    is_coordinator = tx.role >= coordinator_role
    only_coordinators = jobs.all_changes(before.jobs, (_, _, _) => is_coordinator)
      and rotations.all_changes(before.rotations, (_, _, _) => is_coordinator)
      and history.all_changes(before.history, (_, _, _) => is_coordinator)
      and returned.all_changes(before.returned, (_, _, _) => is_coordinator)
    kept_roles = tx.keeps_rule("only coordinators make changes", only_coordinators)
    proved require kept_roles

    // Merges and workers' changed dates are worked out from the past, so it has to stay put.
    past_is_fixed = history.all_old_rows(before.history, _ => false)
      and rotations.all_old_rows(before.rotations, _ => false)
    kept_past = tx.keeps_rule("history is never rewritten", past_is_fixed)
    proved require kept_past

    // Only an edit of a trip may replace an exception, and then only one. That goes back too, to
    // everyone but the edit's own author.
    none_lost = history.all_changes(before.history, ((id, _), _, added) => {
      if not before.rotations.has(id) { return true }
      revision = added else return true
      was = before.latest(id) else return true
      lost = after.count_lost(id, was.schedule, revision.schedule)
      if revision.made_by is not some(:trip(_)) { return lost == 0 }
      lost <= 1 and was.schedule.exceptions.all((trip, exception) => {
        exception.is_kept_in(revision.schedule.exceptions.get(trip))
          or after.is_given_back(id, exception, left_out: revision.author.id)
      })
    })

    kept_exceptions = tx.keeps_rule(
      "an exception that loses its trip or is replaced goes back to its authors",
      none_lost,
    )
    proved require kept_exceptions

    // A cancel or a move is kept in its author's name, even if it comes too late for its trip, or
    // someone else has made the same one.
    none_dropped = history.all_changes(before.history, ((id, number), _, added) => {
      revision = added else return true
      some(:trip(TripEdit { override: some(override), .. })) = revision.made_by else return true
      revision.schedule.exceptions.any(
        (_, exception) => exception.override == override and exception.is_from(number)
      ) or after.is_waiting(id, number)
    })

    kept_new = tx.keeps_rule("a new exception is attached or returned", none_dropped)
    proved require kept_new

    only_authors = returned.all_changes(before.returned, ((author, _), was, _) => {
      was is none
        or author == tx.user_id
        or (tx.role >= admin_role and is_only_worker(tx.members, author))
    })

    kept_returned = tx.keeps_rule(
      "only its author, or the admin for a worker, dismisses a returned exception",
      only_authors,
    )
    proved require kept_returned

    few_rotations = rotations.all_new_values(
      before.rotations,
      row => (row.job, row.worker.id),
      ((job, worker)) => {
        rotations.count_by(it => it.job, job) <= 200
          and rotations.count_by(it => it.worker, worker) <= 200
      },
    )
    tx.guard_rule(
      "a job or a worker has at most 200 rotations",
      few_rotations,
      message: "A job or a worker can have at most 200 rotations.",
    )

    small_rotations = history.all_changes(before.history, ((id, _), _, added) => {
      revision = added else return true
      is_within_limits(history.count_under(id), revision.schedule)
    })

    tx.guard_rule("a rotation stays within its limits", small_rotations, message: rotation_limits)
  }
}
