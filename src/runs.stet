// Turns an answer for each day into stretches of days.
import ./days { CalendarSpan, Day, Span }

// Consecutive days that have the same value.
pub data Run<T> { span: Span, value: T }

// Cuts the window into runs, in order. Each is as long as it can be.
pub fn runs_in<T: Equal + Copy>(window: CalendarSpan, value_on: fn(Day) -> T) -> List<Run<T>> {
  claim every day: Day {
    window.has(day) == any run in result { run.span.has(day) }
  }

  claim every run in result {
    every day: Day {
      if run.span.has(day) { value_on(day) == run.value }
    }
  }

  claim every run in result {
    window.start <= run.span.start and run.span.end <= window.end
  }

  claim every j in 0..result.size {
    every i in 0..j {
      result[i].span.end < result[j].span.start
        or (result[i].span.end == result[j].span.start and result[i].value != result[j].value)
    }
  }

  var runs = List<Run<T>>(), start = window.start, value = value_on(start)
  for day in window.start + 1..window.end {
    today = value_on(day)
    if today != value {
      runs.push(Run { span: Span { start, end: day }, value })
      (start, value) = (day, today)
    }
  }

  runs.push(Run { span: Span { start, end: window.end }, value })
  runs
}
