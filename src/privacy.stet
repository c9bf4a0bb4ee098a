// Proves that no reply to a worker depends on another's dates. Nothing calls this code. A new route
// that workers may use needs a function here.
import error
import ./days { CalendarSpan }
import ./state { State }
import ./worker_routes { own_changes, own_trips, OwnChangeList }

pub fn trips_hide_others(a: State, b: State, worker: Str, window: CalendarSpan) -> ProofOnly<Bool>
    fails nothing {
  claim result

  proof same_rotations_are_seen(a, b, worker, 0)
  (in_a, in_b) = (own_trips(a, worker, window), own_trips(b, worker, window))
  proof_only(not a.agrees_on(worker, b) or identical(in_a, in_b))
}

// A refusal could give a date away too, so it's compared like a reply.
type Outcome = replied(OwnChangeList) | refused(error.Error)

fn changes_outcome(state: State, worker: Str, since: Size, window: CalendarSpan) -> Outcome {
  :replied(own_changes(state, worker, since, window) catch refusal { return :refused(refusal) })
}

pub fn changes_hide_others(
  a: State,
  b: State,
  worker: Str,
  since: Size,
  window: CalendarSpan,
) -> ProofOnly<Bool> fails nothing {
  claim result

  proof same_rotations_are_seen(a, b, worker, since)
  in_a = changes_outcome(a, worker, since, window)
  in_b = changes_outcome(b, worker, since, window)
  proof_only(not a.agrees_on(worker, b) or identical(in_a, in_b))
}

proof fn same_rotations_are_seen(a: State, b: State, worker: Str, since: Size) {
  claim if a.agrees_on(worker, b)
      and a.seen_by(worker, since) returns in_a
      and b.seen_by(worker, since) returns in_b {
    identical(in_a, in_b)
  }
}
