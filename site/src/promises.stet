// What a journey has to be, for all that the page says of it to be true. journey.stet claims these.
import ./handoff { Handoff, ends_with, is_chain }
import ./journey { Journey, Meeting }
import ./person { Person, Terms, can_take_part }

pub spec fn could_have_happened(trip: Journey, people: [Person], terms: Terms) -> Bool {
  is_passed_along(trip.ancestor, trip.meetings)
    and (every meeting in trip.meetings {
      people.has(meeting.listener) and could_meet(meeting, terms)
    })
    and (if trip.outcome is :arrived { trip.meetings.last()?.listener == trip.child })
}

// The story starts with the ancestor, and nobody tells it before they've heard it.
spec fn is_passed_along(ancestor: Person, meetings: [Meeting]) -> Bool {
  (if meetings.first() is some(first) { first.teller == ancestor })
    and every i in 1..meetings.size {
      (heard, told) = (meetings[i - 1], meetings[i])
      heard.listener == told.teller and heard.year <= told.year
    }
}

// Both could take part in that year, and `shared` is exactly the years in which that's so.
spec fn could_meet(meeting: Meeting, terms: Terms) -> Bool {
  are_both_there(meeting, terms, meeting.year) and every year: Int {
    meeting.shared.has(year) == are_both_there(meeting, terms, year)
  }
}

spec fn are_both_there(meeting: Meeting, terms: Terms, year: Int) -> Bool {
  can_take_part(meeting.teller, terms, year) and can_take_part(meeting.listener, terms, year)
}

// If any chain joins the two people whom the journey names, it arrives, and in no more handoffs.
pub spec fn has_fewest_hands(trip: Journey, people: [Person], terms: Terms) -> Bool {
  from = people.find(trip.ancestor) else return false
  to = people.find(trip.child) else return false
  every rival: List<Handoff> {
    if from != to and is_chain(people, terms, from, rival) and ends_with(from, rival, to) {
      trip.outcome is :arrived and trip.meetings.size <= rival.size
    }
  }
}
