// What a journey has to be, for all that the page says of it to be true. journey.stet claims these.
import ./handoff { Handoff, ends_with, holder_after, is_allowed, is_chain, is_never_held_after }
import ./journey { Gap, Journey, Meeting, Miss }
import ./mark { Mark, are_marked }
import ./person { Person, Terms, can_take_part }

pub spec fn could_have_happened(trip: Journey, people: [Person], terms: Terms) -> Bool {
  is_passed_along(trip.ancestor, trip.meetings)
    and (every meeting in trip.meetings {
      people.has(meeting.listener) and could_meet(meeting, terms)
    })
}

// The story starts with the ancestor, and nobody tells it before they've heard it.
spec fn is_passed_along(ancestor: Person, meetings: [Meeting]) -> Bool {
  (if meetings.first() is some(first) { first.teller == ancestor })
    and every i in 1..meetings.size {
      (heard, told) = (meetings[i - 1], meetings[i])
      heard.listener == told.teller and heard.year <= told.year
    }
}

// Both could take part in any year that's offered, and the one that's shown is among those.
pub spec fn could_meet(meeting: Meeting, terms: Terms) -> Bool {
  meeting.offered.has(meeting.year)
    and are_both_there(meeting, terms, meeting.year)
    and every year: Int {
      if meeting.offered.has(year) { are_both_there(meeting, terms, year) }
    }
}

pub spec fn shows_the_middle_years(meetings: [Meeting]) -> Bool {
  every meeting in meetings {
    meeting.year == meeting.offered.first + (meeting.offered.last - meeting.offered.first) / 2
  }
}

// Each card shows a year that it offers. None shows, starts or stops offering one before an earlier
// card does.
pub spec fn are_in_step(meetings: [Meeting]) -> Bool {
  every later in 0..meetings.size {
    told = meetings[later]
    told.offered.has(told.year) and every earlier in 0..later {
      heard = meetings[earlier]
      heard.year <= told.year
        and heard.offered.first <= told.offered.first
        and heard.offered.last <= told.offered.last
    }
  }
}

spec fn are_both_there(meeting: Meeting, terms: Terms, year: Int) -> Bool {
  can_take_part(meeting.teller, terms, year) and can_take_part(meeting.listener, terms, year)
}

// A card offers a year just when the whole chain could take place with that handoff in it.
pub spec fn offers_the_years_that_fit(meetings: [Meeting], terms: Terms) -> Bool {
  every at in 0..meetings.size {
    every year: Int {
      meetings[at].offered.has(year) == any years: List<Int> {
        could_take_place_in(years, meetings, terms) and years[at] == year
      }
    }
  }
}

pub spec fn could_take_place_in(years: [Int], meetings: [Meeting], terms: Terms) -> Bool {
  years.size == meetings.size
    and (every i in 0..years.size { are_both_there(meetings[i], terms, years[i]) })
    and every i in 1..years.size { years[i - 1] <= years[i] }
}

// A card offers all of its shared years, and they're all later than those of the card before.
pub spec fn any_shared_year_would_do(meetings: [Meeting], terms: Terms) -> Bool {
  (every meeting in meetings {
    every year: Int {
      meeting.offered.has(year) == are_both_there(meeting, terms, year)
    }
  }) and every i in 1..meetings.size { meetings[i - 1].offered.last < meetings[i].offered.first }
}

// If any chain that keeps to the marks joins the two people whom the journey names, it arrives, and
// in no more handoffs.
pub spec fn has_fewest_hands(trip: Journey, people: [Person], terms: Terms, marks: [Mark]) -> Bool {
  from = people.find(trip.ancestor) else return false
  to = people.find(trip.child) else return false
  every rival: List<Handoff> {
    if from != to and is_allowed(people, terms, marks, from, rival) and ends_with(from, rival, to) {
      trip.outcome is :arrived and trip.meetings.size <= rival.size
    }
  }
}

// A count is given just when the story arrives and some chain that ignores the marks is shorter.
// It's the fewest that any takes.
pub spec fn counts_the_cost_of_marks(trip: Journey, people: [Person], terms: Terms) -> Bool {
  from = people.find(trip.ancestor) else return false
  to = people.find(trip.child) else return false
  if trip.outcome is not :arrived { return trip.count_without_marks is none }
  fewest = trip.count_without_marks else trip.meetings.size
  (if trip.count_without_marks is some(count) { count < trip.meetings.size })
    and (any rival: List<Handoff> {
      is_chain(people, terms, from, rival) and ends_with(from, rival, to) and rival.size == fewest
    })
    and every rival: List<Handoff> {
      if is_chain(people, terms, from, rival) and ends_with(from, rival, to) {
        fewest <= rival.size
      }
    }
}

// The pair are marked, and no chain that keeps to the marks gets to the first in fewer handoffs.
// The second is the child, or outlives everyone whom such a chain reaches.
pub spec fn is_in_the_way(
  miss: Miss,
  trip: Journey,
  people: [Person],
  terms: Terms,
  marks: [Mark],
) -> Bool {
  from = people.find(trip.ancestor) else return false
  are_marked(marks, miss.teller, miss.listener) and every rival: List<Handoff> {
    if is_allowed(people, terms, marks, from, rival) {
      hearer = people[holder_after(from, rival, rival.size)]
      (if hearer == miss.teller { trip.meetings.size <= rival.size })
        and (miss.listener == trip.child or outlives(miss.listener, hearer, terms))
    }
  }
}

pub spec fn outlives(person: Person, other: Person, terms: Terms) -> Bool {
  person.life(terms.this_year) is some(life)
    and other.life(terms.this_year) is some(shorter)
    and shorter.last < life.last
}

// Each case is what the ticket says in it. Wherever it says that someone died, they did.
pub spec fn has_true_outcome(trip: Journey, people: [Person], terms: Terms) -> Bool {
  (ancestor, child) = (trip.ancestor, trip.child)
  never_sets_out = trip.meetings.is_empty()
  if ancestor == child { return trip.outcome is :same_person and never_sets_out }
  match trip.outcome {
    :arrived => trip.meetings.last()?.listener == child
    :same_person => false
    :too_young(person) =>
      never_sets_out and (person == ancestor or person == child) and is_too_young(person, terms)
    :backward => never_sets_out
      and child.fate is :died(died)
      and ancestor.born is some(born)
      and died < born + terms.remembering_age
    :gap(gap) => is_lost_with_keeper(trip, gap, people, terms) and is_silent(gap, people, terms)
    :missed(miss) => people.has(miss.listener) and has_it_in_time(miss, trip, terms)
  }
}

// The chain leaves the story with the first, in time to tell the second whichever year is taken
// from the last card.
spec fn has_it_in_time(miss: Miss, trip: Journey, terms: Terms) -> Bool {
  miss.teller == (trip.meetings.last()?.listener else trip.ancestor)
    and can_take_part(miss.teller, terms, miss.year)
    and can_take_part(miss.listener, terms, miss.year)
    and if trip.meetings.last() is some(heard) { heard.offered.last <= miss.year }
}

// They died before the remembering age, or they're living and have yet to reach it.
spec fn is_too_young(person: Person, terms: Terms) -> Bool {
  born = person.born else return false
  match person.fate {
    :died(died) => 0 <= died - born < terms.remembering_age
    :living => 0 <= terms.this_year - born < terms.remembering_age
    :unknown => false
  }
}

// The keeper has the story when they die, in `lost_in`, which is before the child is old enough. No
// chain at all from the ancestor could have left it with anyone in a later year.
spec fn is_lost_with_keeper(trip: Journey, gap: Gap, people: [Person], terms: Terms) -> Bool {
  from = people.find(trip.ancestor) else return false
  gap.keeper == (trip.meetings.last()?.listener else trip.ancestor)
    and can_take_part(gap.keeper, terms, gap.lost_in)
    and (gap.keeper.fate is :died(died) and died == gap.lost_in)
    and (trip.child.born is some(born) and gap.lost_in < born + terms.remembering_age)
    and is_never_held_after(people, terms, from, gap.lost_in)
}

// `resumes_in` is the first year after `lost_in` in which anybody is alive and old enough.
pub spec fn is_silent(gap: Gap, people: [Person], terms: Terms) -> Bool {
  gap.lost_in < gap.resumes_in
    and (any person in people { can_take_part(person, terms, gap.resumes_in) })
    and every person in people {
      every year in gap.lost_in + 1..gap.resumes_in { not can_take_part(person, terms, year) }
    }
}
