// When each of a chain's handoffs could be. `shared` has the years that each one's two people
// share.
import ./span { Span }

// Each handoff is in a year that its two people share, and none is before the one that it follows.
pub spec fn is_timetable(shared: [Span], years: [Int]) -> Bool {
  years.size == shared.size
    and (every i in 0..shared.size { shared[i].has(years[i]) })
    and every i in 1..shared.size { years[i - 1] <= years[i] }
}

// `offered` is exactly the years that the handoff has in some timetable for the whole chain.
pub spec fn are_fitting_years(offered: Span, shared: [Span], at: Int) -> Bool {
  0 <= at < shared.size and every year: Int {
    offered.has(year) == any years: List<Int> { is_timetable(shared, years) and years[at] == year }
  }
}

// A handoff has to wait until each earlier one could have been, and leave time for each later one.
pub fn fitting_years(shared: [Span]) -> List<Span> {
  proved require any years: List<Int> { is_timetable(shared, years) }
  claim result.size == shared.size
  claim every at in 0..shared.size { are_fitting_years(result[at], shared, at) }

  List.filled_by(shared.size, at => {
    first = shared[..at + 1].map(years => years.first).max() else panic("it has its own years")
    last = shared[at..].map(years => years.last).min() else panic("it has its own years")
    Span { first, last }
  })
}
