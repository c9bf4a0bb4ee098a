// Tries random edits on the real schedule and on a plain model, which is a list of every trip. The
// model is written from SPEC.md and NOTES.md, and calls none of the code.
import ./duty { Duty }
import ./edits { Edit, merge, PatternEdit, Step, Timeline, TripEdit }
import ./pattern { Pattern, Rhythm }
import ./rests { short_rests }
import ./samples { day, rhythm, span, turn }
import ./schedule { Schedule }

// The inputs are small, so that trips often meet. Days count from the tests' new year.
type Date = Int where 0 <= it <= 50
type Length = Int where 1 <= it <= 6
type Days = Int where -8 <= it <= 8
type Delay = Int where 0 <= it <= 12
type Number = Int where 1 <= it <= 8

data DrawnEdit =
  | cancel(Number)
  | move(Number, Date, Length)
  | restore(Number)
  | shift(Date, Days)
  | rhythm(Date, Length, Length)
  | turn(Date, Length, Length, Delay)
  | split(Date)
  | end(Date)

data Crewing { first_day: Date, at_sea: Length, at_home: Length, edits: List<DrawnEdit> }

// `revisions` are the edits that asked for it, and `dates` is none for a canceled trip.
data Wish { revisions: List<Int>, dates: (Int, Int)? }
data Row { start: Int, at_sea: Int, at_home: Int, wish: Wish? = none }

fn Row.end(self) -> Int { @start + @at_sea }

// No trip may start on or after `end`. `returned` has the revisions of the exceptions that went
// back to their authors. Each edit has an author of its own.
data Model { rows: List<Row>, end: Int, returned: List<Int> = [] }

// Returns the start, the end and the number of each trip that sails, in order.
fn Model.trips(self) -> List<(Int, Int, Int)> {
  var trips = List<(Int, Int, Int)>()
  for at, row in @rows {
    dates = if row.wish is some(wish) { wish.dates } else { some((row.start, row.end())) }
    if dates is some((start, end)) { trips.push((start, end, at + 1)) }
  }

  trips.sorted_by(((start, _, number)) => (start, number))
}

fn Model.is_at_sea(self, date: Int) -> Bool {
  @trips().any(((start, end, _)) => start <= date < end)
}

type Refused {}

// Two exceptions mean the same new trip. NOTES.md doesn't say which of them keeps it.
type Tie {}

fn Model.after(self, drawn: DrawnEdit, revision: Int) -> Model {
  match drawn {
    :cancel(number) => @with_wish(number, Wish { revisions: [revision], dates: none })
    :move(number, start, length) =>
      @with_wish(number, Wish { revisions: [revision], dates: (start, start + length) })
    :restore(number) => @with_wish(number, none)
    :split(from) => @onward(from, Model { rows: @rows_from(from), end: @end })
    :shift(from, days) => @onward(from, Model {
      rows: @rows_from(from).map(row => Row { ..row, start: row.start + days }),
      end: @end + days,
    })
    :rhythm(from, at_sea, at_home) =>
      @onward(from, retimed(@rows_from(from), @end, at_sea, at_home))
    :turn(from, at_sea, at_home, delay) =>
      @onward(from, laid_out(@rows_from(from), from + delay, @end, at_sea, at_home))
    :end(from) => {
      (dropped, end) = (@rows_from(from), min(@end, from))
      returned = dropped.filter_map(row => row.wish).flat_map(wish => wish.revisions)
      ended = if dropped.is_empty() {
        Model { ..self, end }
      } else {
        @onward(from, Model { rows: [], end, returned })
      }

      if ended.trips().any(((start, _, _)) => start >= from) { fail Refused {} }
      ended
    }
  }
}

fn Model.with_wish(self, number: Int, wish: Wish?) -> Model {
  if number > @rows.size { fail Refused {} }
  var model = copy self
  edit row = model.rows[number - 1]
  if row.wish is some(was) and wish is some(new) and was.dates == new.dates {
    row.wish = Wish { ..was, revisions: was.revisions + new.revisions }
  } else if replace(edit row.wish, wish) is some(replaced) {
    model.returned += replaced.revisions
  }

  model
}

fn Model.rows_from(self, from: Int) -> List<Row> { @rows.filter(row => row.start >= from) }

// Puts `later` in place of the trips from a date onward.
fn Model.onward(self, from: Int, later: Model) -> Model {
  first = @rows.find_where(row => row.start >= from) else fail Refused {}
  if later.rows.first() is some(next) {
    if next.start < from or @rows[..first].any(row => row.end() > next.start) { fail Refused {} }
  }

  for row in @rows {
    if row.wish is some(wish) and later.returned.has(wish.revisions[0]) {
      if wish.dates is some((start, _)) and start < from { fail Refused {} }
    }
  }

  Model { rows: @rows[..first] + later.rows, end: later.end, returned: @returned + later.returned }
}

fn retimed(rows: [Row], end: Int, at_sea: Int, at_home: Int) -> Model {
  if rows.all(row => row.at_sea == at_sea and row.at_home == at_home) {
    return Model { rows: copy rows, end }
  }

  laid_out(rows, rows[0].start, end, at_sea, at_home)
}

fn laid_out(rows: [Row], first_day: Int, end: Int, at_sea: Int, at_home: Int) -> Model {
  var model = Model { rows: [], end }, start = first_day
  while start < end {
    model.rows.push(Row { start, at_sea, at_home })
    start += at_sea + at_home
  }

  for was in rows {
    wish = was.wish else continue
    at = model.rows.find_where(now => {
      shared =
        List.filled_by(was.at_sea, i => was.start + i).count(date => now.start <= date < now.end())
      2 * shared >= was.at_sea and 2 * shared >= now.at_sea
    })

    match at {
      none => model.returned.extend(wish.revisions)
      some(i) => {
        if model.rows[i].wish is not none { fail Tie {} }
        model.rows[i].wish = wish
      }
    }
  }

  model
}

fn edit_for(drawn: DrawnEdit) -> Edit {
  match drawn {
    :cancel(trip) => :trip(TripEdit { trip, override: :canceled })
    :move(trip, start, length) =>
      :trip(TripEdit { trip, override: :moved(span(start, start + length)) })
    :restore(trip) => :trip(TripEdit { trip, override: none })
    :shift(from, days) => :pattern(PatternEdit { from: day(from), change: :shift(days) })
    :rhythm(from, at_sea, at_home) =>
      :pattern(PatternEdit { from: day(from), change: :rhythm(rhythm(at_sea, at_home)) })
    :turn(from, at_sea, at_home, delay) =>
      :pattern(PatternEdit { from: day(from), change: turn(at_sea, at_home, from + delay) })
    :split(from) => :pattern(PatternEdit { from: day(from), change: :split })
    :end(from) => :pattern(PatternEdit { from: day(from), change: :end })
  }
}

// Makes the edits in both, and expects them to refuse the same ones and return the same exceptions.
fn play(crewing: Crewing) -> (Schedule, Model) {
  Crewing { first_day, at_sea, at_home, edits } = crewing
  var schedule = Schedule(Pattern(day(first_day), rhythm(at_sea, at_home), trips: 8))
  var model = Model {
    rows: List.filled_by(8, i => Row {
      start: first_day + i * (at_sea + at_home),
      at_sea,
      at_home,
    }),
    end: first_day + 8 * at_sea + 7 * at_home,
  }

  var returned = List<Int>()
  for revision, drawn in edits {
    timeline = Timeline { seen: schedule, unseen: [], now: schedule }
    model = model.after(drawn, revision) catch e {
      if e is Refused(_) { expect merge(timeline, edit_for(drawn), revision) fails _ }
      continue
    }

    changed = merge(timeline, edit_for(drawn), revision)
    schedule = changed.schedule
    returned += changed.orphans.flat_map(
      orphan => [orphan.exception.revision] + orphan.exception.repeats
    )
    if changed.replaced?.exception is some(replaced) {
      returned += [replaced.revision] + replaced.repeats
    }

    expect returned.sorted() == model.returned.sorted()
  }

  (schedule, model)
}

test "any series of edits gives the model's trips" (crewing: Crewing, from: Date, length: Date) {
  (schedule, model) = play(crewing)
  for date in -10..120 {
    expect schedule.is_at_sea(day(date)) == model.is_at_sea(date)
  }

  to = from + length + 1
  listed = schedule.trips_in(span(from, to))
  expect listed.map(trip => (trip.span.start - day(0), trip.span.end - day(0), Int(trip.number)))
    == model.trips().filter(((start, end, _)) => start < to and from < end)
}

test "a worker's short rests are the model's" (
  medic: Crewing,
  cook: Crewing,
  min_rest: Length,
  from: Date,
) {
  var duties = List<Duty>(), trips = List<(Text, Int, Int)>()
  for (job, crewing) in [("medic", medic), ("cook", cook)] {
    (schedule, model) = play(crewing)
    duties.push(Duty { rotation: job, job, worker: "ann", schedule })
    for (start, end, _) in model.trips() { trips.push((job, start, end)) }
  }

  var expected = List<(Int, Int)>()
  for date in from..from + 30 {
    var is_short = false, days_at_home = 1_000
    for i, (job, start, _) in trips {
      for j, (other_job, other_start, other_end) in trips {
        if start != date or i == j or other_start > date { continue }
        rest = max(date - other_end, 0)
        if rest < min_rest and (job == "medic" or other_job == "medic") { is_short = true }
        days_at_home = min(days_at_home, rest)
      }
    }

    if is_short { expected.push((day(date), days_at_home)) }
  }

  reported = short_rests(duties, "medic", min_rest, span(from, from + 30))
  expect reported.map(rest => (Int(rest.departs), rest.days_at_home)) == expected
}

test "a late cancellation ends up where the model takes one that came first" (
  crewing: Crewing,
  trip: Number,
) {
  (seen, _) = play(Crewing { ..crewing, edits: [] })
  var timeline = Timeline { seen, unseen: [], now: seen }
  var edits: List<DrawnEdit> = [:cancel(trip)]
  for drawn in crewing.edits {
    :pattern(made) = edit_for(drawn) else continue
    changed = timeline.now.changed(made.from, made.change) catch _ { continue }
    timeline.now = changed.schedule
    timeline.unseen.push(Step { made, after: changed.schedule.pattern })
    edits.push(drawn)
  }

  late = merge(timeline, edit_for(:cancel(trip)), 0)
  (_, model) = play(Crewing { ..crewing, edits })
  for date in -10..120 {
    expect late.schedule.is_at_sea(day(date)) == model.is_at_sea(date)
  }

  expect late.orphans.size == model.returned.size
}

test "a rhythm that makes two excepted trips into one is a tie" {
  edits: List<DrawnEdit> = [
    :rhythm(0, 1, 2),
    :cancel(3),
    :shift(12, -2),
    :cancel(2),
    :rhythm(0, 2, 1),
  ]
  (_, model) = play(Crewing { first_day: 8, at_sea: 1, at_home: 1, edits })
  expect model.after(edits[4], 4) fails Tie {}
}
