// What a chain of handoffs is, with no word on how to find one. A person is known by their place
// in a list.
import ./mark { Mark, are_marked }
import ./person { Person, Terms, can_take_part }

// The year is there to show that the chain could take place in order, which `is_chain` asks. It
// isn't the one on the card: `journey.arrange` works that out, once the whole chain is known.
pub data Handoff { teller: Size, listener: Size, year: Int }

// Who has the story after the first `count` handoffs.
pub spec fn holder_after(from: Size, handoffs: [Handoff], count: Int) -> Size {
  if 1 <= count <= handoffs.size { handoffs[count - 1].listener } else { from }
}

// The brief's rules, for a story that starts with `from`.
pub spec fn is_chain(people: [Person], terms: Terms, from: Size, handoffs: [Handoff]) -> Bool {
  every i in 0..handoffs.size {
    Handoff { teller, listener, year } = handoffs[i]
    teller == holder_after(from, handoffs, i)
      and teller < people.size
      and listener < people.size
      and can_take_part(people[teller], terms, year)
      and can_take_part(people[listener], terms, year)
      and (i == 0 or handoffs[i - 1].year <= year)
  }
}

// A chain in which no marked pair hand the story to each other.
pub spec fn is_allowed(
  people: [Person],
  terms: Terms,
  marks: [Mark],
  from: Size,
  handoffs: [Handoff],
) -> Bool {
  is_chain(people, terms, from, handoffs) and every step in handoffs {
    not are_marked(marks, people[step.teller], people[step.listener])
  }
}

pub spec fn ends_with(from: Size, handoffs: [Handoff], to: Size) -> Bool {
  holder_after(from, handoffs, handoffs.size) == to
}

// Whatever chain the story takes, whoever it reaches is gone after `last_year`.
pub spec fn is_never_held_after(
  people: [Person],
  terms: Terms,
  from: Size,
  last_year: Int,
) -> Bool {
  every rival: List<Handoff> {
    holder = holder_after(from, rival, rival.size)
    if is_chain(people, terms, from, rival) and holder < people.size {
      every year: Int {
        if can_take_part(people[holder], terms, year) { year <= last_year }
      }
    }
  }
}

// Nobody who can hear a story by `heard_by` is still there to tell it after `limit`.
pub spec fn nobody_carries_past(people: [Person], terms: Terms, heard_by: Int, limit: Int) -> Bool {
  every person in people {
    if person.story_years(terms) is some(years) and years.first <= heard_by { years.last <= limit }
  }
}

// No handoff is earlier than any that came before it, however far apart they are.
pub proof fn never_runs_backward(
  people: [Person],
  terms: Terms,
  from: Size,
  handoffs: [Handoff],
  earlier: Int,
  later: Int,
) {
  claim if is_chain(people, terms, from, handoffs) and 0 <= earlier <= later < handoffs.size {
    handoffs[earlier].year <= handoffs[later].year
  }

  if 0 <= earlier < later {
    never_runs_backward(people, terms, from, handoffs, earlier, later - 1)
  }
}

// A story that sets out before a year that nobody bridges stays on that side of it.
pub proof fn never_crosses_a_gap(
  people: [Person],
  terms: Terms,
  from: Size,
  handoffs: [Handoff],
  gap: Int,
  at: Int,
) {
  require nobody_carries_past(people, terms, gap, gap)
  claim if is_chain(people, terms, from, handoffs) and 0 <= at < handoffs.size {
    handoffs[0].year > gap or handoffs[at].year <= gap
  }

  if at > 0 {
    never_crosses_a_gap(people, terms, from, handoffs, gap, at - 1)
  }
}
