// When each of a chain's handoffs could be. `shared` has the years that each one's two people
// share.
import ./span { Span }

// Each handoff is in a year that its two people share, and none is before the one that it follows.
pub spec fn is_timetable(shared: [Span], years: [Int]) -> Bool {
  years.size == shared.size
    and (every i in 0..shared.size { shared[i].has(years[i]) })
    and every i in 1..shared.size { years[i - 1] <= years[i] }
}

// `offered` is exactly the years that the handoff has in some timetable for the whole chain.
pub spec fn are_fitting_years(offered: Span, shared: [Span], at: Int) -> Bool {
  0 <= at < shared.size and every year: Int {
    offered.has(year) == any years: List<Int> { is_timetable(shared, years) and years[at] == year }
  }
}

// A handoff has to wait until each earlier one could have been, and leave time for each later one.
spec fn leaves_room(shared: [Span], at: Int, year: Int) -> Bool {
  every i in 0..shared.size {
    (if i <= at { shared[i].first <= year }) and if at <= i { year <= shared[i].last }
  }
}

pub fn fitting_years(shared: [Span]) -> List<Span> {
  proved require any years: List<Int> { is_timetable(shared, years) }
  claim never panics
  claim result.size == shared.size
  claim every at in 0..shared.size { are_fitting_years(result[at], shared, at) }
  claim every at in 0..shared.size {
    shared[at].has(result[at].first) and shared[at].has(result[at].last)
  }

  claim every later in 0..shared.size {
    every earlier in 0..later {
      result[earlier].first <= result[later].first and result[earlier].last <= result[later].last
    }
  }

  claim if are_apart(shared) {
    every at in 0..shared.size { result[at] == shared[at] }
  }

  List.filled_by(shared.size, at => room_for(shared, at))
}

pub spec fn are_apart(shared: [Span]) -> Bool {
  every at in 1..shared.size { shared[at - 1].last < shared[at].first }
}

fn room_for(shared: [Span], at: Size) -> Span {
  proved require at < shared.size and any years: List<Int> { is_timetable(shared, years) }
  claim never panics
  claim are_fitting_years(result, shared, at)
  claim leaves_room(shared, at, result.first) and leaves_room(shared, at, result.last)
  claim any i in 0..at + 1 { shared[i].first == result.first }
  claim any i in at..shared.size { shared[i].last == result.last }
  claim if are_apart(shared) { result == shared[at] }

  first = shared[..at + 1].map(years => years.first).max() else panic("it has its own years")
  last = shared[at..].map(years => years.last).min() else panic("it has its own years")

  prove every known: List<Int> {
    every year: Int {
      if is_timetable(shared, known) and first <= year <= last {
        any years: List<Int> { is_timetable(shared, years) and years[at] == year }
      }
    }
  } by {
    room_is_enough(shared, known, at, year)
  }

  Span { first, last }
}

// Moving one handoff of a timetable to `year` pushes the others along only as far as that year.
proof fn room_is_enough(shared: [Span], known: List<Int>, at: Size, year: Int) {
  require is_timetable(shared, known) and at < shared.size and leaves_room(shared, at, year)
  claim any years: List<Int> { is_timetable(shared, years) and years[at] == year }

  moved = range_list(0, known.size).map(i => if i < at {
    min(known[i], year)
  } else if i > at {
    max(known[i], year)
  } else {
    year
  })

  prove is_timetable(shared, moved) and moved[at] == year
}
