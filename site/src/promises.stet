// What a journey has to be, for all that the page says of it to be true. journey.stet claims these.
import ./handoff { Handoff, ends_with, is_chain, is_never_held_after }
import ./journey { Gap, Journey, Meeting }
import ./person { Person, Terms, can_take_part }

pub spec fn could_have_happened(trip: Journey, people: [Person], terms: Terms) -> Bool {
  is_passed_along(trip.ancestor, trip.meetings)
    and (every meeting in trip.meetings {
      people.has(meeting.listener) and could_meet(meeting, terms)
    })
}

// The story starts with the ancestor, and nobody tells it before they've heard it.
spec fn is_passed_along(ancestor: Person, meetings: [Meeting]) -> Bool {
  (if meetings.first() is some(first) { first.teller == ancestor })
    and every i in 1..meetings.size {
      (heard, told) = (meetings[i - 1], meetings[i])
      heard.listener == told.teller and heard.year <= told.year
    }
}

// Both could take part in that year, and `offered` is exactly the years in which that's so.
spec fn could_meet(meeting: Meeting, terms: Terms) -> Bool {
  are_both_there(meeting, terms, meeting.year) and every year: Int {
    meeting.offered.has(year) == are_both_there(meeting, terms, year)
  }
}

spec fn are_both_there(meeting: Meeting, terms: Terms, year: Int) -> Bool {
  can_take_part(meeting.teller, terms, year) and can_take_part(meeting.listener, terms, year)
}

// A card offers all of its shared years. Whichever are taken, the story doesn't go backward.
pub spec fn any_shared_year_would_do(meetings: [Meeting]) -> Bool {
  every i in 1..meetings.size { meetings[i - 1].offered.last <= meetings[i].offered.first }
}

// If any chain joins the two people whom the journey names, it arrives, and in no more handoffs.
pub spec fn has_fewest_hands(trip: Journey, people: [Person], terms: Terms) -> Bool {
  from = people.find(trip.ancestor) else return false
  to = people.find(trip.child) else return false
  every rival: List<Handoff> {
    if from != to and is_chain(people, terms, from, rival) and ends_with(from, rival, to) {
      trip.outcome is :arrived and trip.meetings.size <= rival.size
    }
  }
}

// Each case is what the ticket says in it. Wherever it says that someone died, they did.
pub spec fn has_true_outcome(trip: Journey, people: [Person], terms: Terms) -> Bool {
  (ancestor, child) = (trip.ancestor, trip.child)
  never_sets_out = trip.meetings.is_empty()
  if ancestor == child { return trip.outcome is :same_person and never_sets_out }
  match trip.outcome {
    :arrived => trip.meetings.last()?.listener == child
    :same_person => false
    :too_young(person) =>
      never_sets_out and (person == ancestor or person == child) and is_too_young(person, terms)
    :backward => never_sets_out
      and child.fate is :died(died)
      and ancestor.born is some(born)
      and died < born + terms.remembering_age
    :gap(gap) => is_lost_with_keeper(trip, gap, people, terms) and is_silent(gap, people, terms)
  }
}

// They died before the remembering age, or they're living and have yet to reach it.
spec fn is_too_young(person: Person, terms: Terms) -> Bool {
  born = person.born else return false
  match person.fate {
    :died(died) => 0 <= died - born < terms.remembering_age
    :living => 0 <= terms.this_year - born < terms.remembering_age
    :unknown => false
  }
}

// The keeper has the story when they die, in `lost_in`, which is before the child is old enough. No
// chain at all from the ancestor could have left it with anyone in a later year.
spec fn is_lost_with_keeper(trip: Journey, gap: Gap, people: [Person], terms: Terms) -> Bool {
  from = people.find(trip.ancestor) else return false
  gap.keeper == (trip.meetings.last()?.listener else trip.ancestor)
    and can_take_part(gap.keeper, terms, gap.lost_in)
    and (gap.keeper.fate is :died(died) and died == gap.lost_in)
    and (trip.child.born is some(born) and gap.lost_in < born + terms.remembering_age)
    and is_never_held_after(people, terms, from, gap.lost_in)
}

// `resumes_in` is the first year after `lost_in` in which anybody is alive and old enough.
pub spec fn is_silent(gap: Gap, people: [Person], terms: Terms) -> Bool {
  gap.lost_in < gap.resumes_in
    and (any person in people { can_take_part(person, terms, gap.resumes_in) })
    and every person in people {
      every year in gap.lost_in + 1..gap.resumes_in { not can_take_part(person, terms, year) }
    }
}
