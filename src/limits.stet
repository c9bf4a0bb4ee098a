// How large a rotation may grow. `rotation_limits` in refusals.stet gives callers the same numbers.
import ./schedule { Schedule }

pub fn is_within_limits(revisions: Int, schedule: Schedule) -> Bool {
  revisions <= 5_000 and is_small_enough(schedule)
}

pub fn is_small_enough(schedule: Schedule) -> Bool {
  schedule.count_with_repeats() <= 500 and schedule.pattern.parts.size <= 100
}
