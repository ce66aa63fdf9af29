// The chain between the chosen ancestor and child, or the reason that there isn't one.
import ./chain
import ./detour
import ./family { Family }
import ./handoff { Handoff, is_chain, nobody_carries_past }
import ./mark { Mark, are_marked }
import ./person { Person, Terms, Year, has_train, is_dated }
import ./promises
import ./span { Span }
import ./stand_ins
import ./timing

// A handoff between two relatives. `offered` is every year in which it fits into its chain.
pub data Meeting { teller: Person, listener: Person, year: Int, offered: Span }

// `keeper` has the story until `lost_in`, and nobody else is old enough until `resumes_in`.
pub data Gap { keeper: Person, lost_in: Int, resumes_in: Int }

// `teller` could have told `listener` in `year`, but they're marked as never having met.
pub data Miss { teller: Person, listener: Person, year: Int }

pub type Outcome = arrived | same_person | too_young(Person) | backward | gap(Gap) | missed(Miss)

// `count_without_marks` is only given if marks have lengthened a chain that arrives.
pub data Journey {
  ancestor: Person,
  child: Person,
  meetings: List<Meeting>,
  outcome: Outcome,
  count_without_marks: Size? = none,
}

// The journey that the page shows.
pub fn through(family: Family, this_year: Year) -> Journey? {
  spec terms = family.terms(this_year)
  claim terminates
  claim never panics
  claim (result is none) == (family.people.count(person => has_train(person, this_year)) < 2)
  claim if result is some(trip) {
    stand_ins.is_ancestor(family, trip.ancestor, this_year)
      and stand_ins.is_child(family, trip.child, this_year)
  }

  claim if result is some(trip) { promises.could_have_happened(trip, family.people, terms) }

  claim if result is some(trip) {
    promises.has_fewest_hands(trip, family.people, terms, family.marks)
  }

  claim if result is some(trip) { promises.has_true_outcome(trip, family.people, terms) }
  claim if result is some(trip) { promises.offers_the_years_that_fit(trip.meetings, terms) }

  claim if result is some(trip) {
    promises.shows_the_middle_years(trip.meetings) and promises.are_in_step(trip.meetings)
  }

  claim if result is some(trip) {
    promises.counts_the_cost_of_marks(trip, family.people, terms)
  }

  claim if result is some(trip) and trip.outcome is :missed(miss) {
    promises.is_in_the_way(miss, trip, family.people, terms, family.marks)
  }

  claim if result is some(trip) and family.marks.is_empty() {
    promises.any_shared_year_would_do(trip.meetings, terms)
  }

  // A family is never shown a meeting that they've said didn't happen.
  claim if result is some(trip) {
    every meeting in trip.meetings {
      not are_marked(family.marks, meeting.teller, meeting.listener)
    }
  }

  // Nor one that rests on a guessed date, or one that's still to come.
  claim if result is some(trip) {
    every meeting in trip.meetings {
      is_dated(meeting.teller) and is_dated(meeting.listener) and meeting.year <= this_year
    }
  }

  // Nor one in which anybody is younger than the chosen age, or older than people get.
  claim if result is some(trip) {
    every meeting in trip.meetings {
      every person in [meeting.teller, meeting.listener] {
        person.born is some(born) and family.remembering_age <= meeting.year - born <= 125
      }
    }
  }

  // While two relatives could take part, only the family's own choice can stop a story from setting
  // out because someone is too young, or is at both ends.
  claim if result is some(trip) and stand_ins.has_two_of_age(family, this_year) {
    match trip.outcome {
      :too_young(person) => family.chosen_ancestor == person or family.chosen_child == person
      :same_person => family.chosen_ancestor == trip.child and family.chosen_child == trip.child
      else => true
    }
  }

  (ancestor, child) = try stand_ins.ends(family, this_year)
  plan(family.people, family.terms(this_year), family.marks, ancestor, child)
}

// Marks don't change who's on the ticket, and those that its chain doesn't use change nothing at
// all.
pub proof fn marks_only_matter_in_the_way(family: Family, unmarked: Family, this_year: Year) {
  require family.people == unmarked.people and family.has_choices_of(unmarked)
  require unmarked.marks.is_empty()
  claim stand_ins.ends(family, this_year) == stand_ins.ends(unmarked, this_year)
  claim if through(unmarked, this_year) is some(trip)
      and (every meeting in trip.meetings {
        not are_marked(family.marks, meeting.teller, meeting.listener)
      }) {
    through(family, this_year) == trip
  }
}

fn plan(people: [Person], terms: Terms, marks: [Mark], ancestor: Person, child: Person) -> Journey {
  proved require people.has(ancestor) and has_train(ancestor, terms.this_year)
  proved require people.has(child) and has_train(child, terms.this_year)
  claim result.ancestor == ancestor and result.child == child
  claim promises.could_have_happened(result, people, terms)
  claim promises.has_true_outcome(result, people, terms)
  claim promises.has_fewest_hands(result, people, terms, marks)
  claim promises.offers_the_years_that_fit(result.meetings, terms)
  claim promises.shows_the_middle_years(result.meetings) and promises.are_in_step(result.meetings)
  claim promises.counts_the_cost_of_marks(result, people, terms)
  claim if result.outcome is :missed(miss) {
    promises.is_in_the_way(miss, result, people, terms, marks)
  }

  claim if marks.is_empty() { promises.any_shared_year_would_do(result.meetings, terms) }
  claim every meeting in result.meetings { not are_marked(marks, meeting.teller, meeting.listener) }

  from = people.find(ancestor) else panic("the ancestor is one of the family")
  to = people.find(child) else panic("the child is one of the family")
  found = detour.shortest(people, terms, marks, from, to)
  meetings = arrange(people, terms, from, found.handoffs)
  holder = meetings.last()?.listener else ancestor
  outcome: Outcome = if from == to {
    :same_person
  } else if found.arrives {
    :arrived
  } else if found.missed is some(missed) {
    listener = people[missed]
    :missed(Miss {
      teller: holder,
      listener,
      year: years_together(holder, listener, terms).middle(),
    })
  } else {
    why_stuck(people, terms, holder, child)
  }

  prove holder == people[handoff.holder_after(from, found.handoffs, found.handoffs.size)]
  prove if outcome is :missed(miss) and meetings.last() is some(heard) {
    person.can_take_part(heard.teller, terms, heard.offered.last)
      and heard.offered.last <= miss.year
  }

  fewest_without_marks = chain.shortest(people, terms, from, to).handoffs.size
  count_without_marks = if found.arrives and fewest_without_marks < meetings.size {
    some(fewest_without_marks)
  } else {
    none
  }

  Journey { ancestor, child, meetings, outcome, count_without_marks }
}

// The middle year is likelier than a deathbed or a fifth birthday.
fn arrange(people: [Person], terms: Terms, from: Size, handoffs: [Handoff]) -> List<Meeting> {
  proved require is_chain(people, terms, from, handoffs)
  claim never panics
  claim result.size == handoffs.size
  claim every at in 0..result.size {
    result[at].teller == people[handoffs[at].teller]
      and result[at].listener == people[handoffs[at].listener]
  }

  claim every meeting in result { promises.could_meet(meeting, terms) }
  claim every at in 1..result.size { result[at - 1].year <= result[at].year }
  claim promises.shows_the_middle_years(result) and promises.are_in_step(result)
  claim promises.offers_the_years_that_fit(result, terms)
  claim if chain.needs_each_go_between(people, terms, handoffs) {
    promises.any_shared_year_would_do(result, terms)
  }

  shared = handoffs.map(step => years_together(people[step.teller], people[step.listener], terms))
  prove timing.is_timetable(shared, handoffs.map(step => step.year))
  prove if chain.needs_each_go_between(people, terms, handoffs) { timing.are_apart(shared) }
  offered = timing.fitting_years(shared)
  meetings = List.filled_by(handoffs.size, at => Meeting {
    teller: people[handoffs[at].teller],
    listener: people[handoffs[at].listener],
    year: offered[at].middle(),
    offered: offered[at],
  })

  prove every years: List<Int> {
    promises.could_take_place_in(years, meetings, terms) == timing.is_timetable(shared, years)
  }

  meetings
}

fn years_together(teller: Person, listener: Person, terms: Terms) -> Span {
  teller.years_shared_with(listener, terms) else panic("a story is only offered to a contemporary")
}

fn why_stuck(people: [Person], terms: Terms, keeper: Person, child: Person) -> Outcome {
  proved require people.has(child)
  claim if result is :gap(gap) and child.story_years(terms) is some(hears) {
    if gap.lost_in < hears.first and nobody_carries_past(people, terms, gap.lost_in, gap.lost_in) {
      promises.is_silent(gap, people, terms)
    }
  }

  kept = keeper.story_years(terms) else return :too_young(keeper)
  goal = child.story_years(terms) else return :too_young(child)
  if goal.last < kept.first { return :backward }

  resumes_in = next_to_come_of_age(people, terms, kept.last) else goal.first
  :gap(Gap { keeper, lost_in: kept.last, resumes_in })
}

// The first year after `after` in which someone reaches the remembering age.
fn next_to_come_of_age(people: [Person], terms: Terms, after: Int) -> Int? {
  claim if result is some(year) {
    year > after and any person in people { person.story_years(terms)?.first == year }
  }

  claim every person in people {
    if person.story_years(terms) is some(years) and years.first > after {
      result is some(year) and year <= years.first
    }
  }

  starts = people.filter_map(person => person.story_years(terms)?.first)
  starts.filter(year => year > after).min()
}
