// The search for the chain with the fewest handoffs.
import ./handoff {
  Handoff, ends_with, holder_after, is_chain, is_never_held_after, nobody_carries_past,
}
import ./person { Person, Terms, can_take_part }
import ./span { Span }

// If the story can't arrive, `handoffs` takes it as far as it can go, or else to someone who could
// have told `missed` if the two had met.
pub data Chain { handoffs: List<Handoff>, arrives: Bool, missed: Size? = none }

// Until the holder can tell `to` themselves, they tell whoever will outlast them the longest.
pub fn shortest(people: [Person], terms: Terms, from: Size, to: Size) -> Chain {
  require from < people.size and to < people.size
  claim terminates
  claim never panics
  claim is_chain(people, terms, from, result.handoffs)
  claim result.arrives == ends_with(from, result.handoffs, to)

  // If any chain at all gets there, this one does, and in no more handoffs.
  claim every rival: List<Handoff> {
    if is_chain(people, terms, from, rival) and ends_with(from, rival, to) {
      result.arrives and result.handoffs.size <= rival.size
    }
  }

  claim if from == to { result.handoffs.is_empty() }
  claim needs_each_go_between(people, terms, result.handoffs)
  claim result.missed is none and goes_as_far_as_any(result, people, terms, from, to)

  var handoffs = List<Handoff>()
  if from == to { return Chain { handoffs, arrives: true } }
  start = people[from].story_years(terms) else return Chain { handoffs, arrives: false }
  goal = people[to].story_years(terms) else return Chain { handoffs, arrives: false }
  if goal.last < start.first {
    prove every rival: List<Handoff> {
      if is_chain(people, terms, from, rival) { not ends_with(from, rival, to) }
    } by {
      handoff.never_runs_backward(people, terms, from, rival, 0, rival.size - 1)
    }

    return Chain { handoffs, arrives: false }
  }

  // `held` is the years in which the holder has the story to tell.
  var holder = from, held = start
  while held.last < goal.first {
    invariant holder == holder_after(from, handoffs, handoffs.size) and holder < people.size
    invariant holder != to and held.first <= goal.last and start.last <= held.last
    invariant can_take_part(people[holder], terms, held.first)
    invariant people[holder].story_years(terms)?.last == held.last
    invariant if handoffs.last() is some(latest) { latest.year == held.first }

    // This is why the holder is needed: their teller knew nobody who lasted longer, nor the goal.
    invariant if handoffs.last() is some(latest) {
      latest.teller < people.size
        and people[latest.teller].story_years(terms) is some(years)
        and years.last < goal.first
        and nobody_carries_past(people, terms, years.last, held.last)
    }

    // This is why no chain is shorter: none could have reached the goal's years any sooner.
    invariant no_rival_is_ahead(people, terms, from, handoffs.size, held.last)

    (heir, years) = longest_lasting(people, terms, held.last) else {
      prove every rival: List<Handoff> {
        if is_chain(people, terms, from, rival) and rival.last() is some(latest) {
          latest.year <= held.last
        }
      } by {
        handoff.never_crosses_a_gap(people, terms, from, rival, held.last, rival.size - 1)
      }

      return Chain { handoffs, arrives: false }
    }

    year = first_shared_year(held, years)
    handoffs.push(Handoff { teller: holder, listener: heir, year })
    holder = heir
    held = Span { first: year, last: years.last }
  }

  handoffs.push(Handoff { teller: holder, listener: to, year: first_shared_year(held, goal) })
  Chain { handoffs, arrives: true }
}

// A story that sets out and doesn't arrive gets as far as any chain could take it.
pub spec fn goes_as_far_as_any(
  chain: Chain,
  people: [Person],
  terms: Terms,
  from: Size,
  to: Size,
) -> Bool {
  require from < people.size and to < people.size

  keeper = holder_after(from, chain.handoffs, chain.handoffs.size)
  match (people[from].story_years(terms), people[to].story_years(terms)) {
    (some(tells), some(hears)) if tells.first <= hears.last => chain.arrives
      or (people[keeper].story_years(terms) is some(kept)
        and kept.last < hears.first
        and nobody_carries_past(people, terms, kept.last, kept.last)
        and is_never_held_after(people, terms, from, kept.last))
    else => chain.handoffs.is_empty()
  }
}

// Each teller is gone before the listener after next is old enough.
pub spec fn needs_each_go_between(people: [Person], terms: Terms, handoffs: [Handoff]) -> Bool {
  every i in 1..handoffs.size {
    people.get(handoffs[i - 1].teller)?.story_years(terms) is some(earlier)
      and people.get(handoffs[i].listener)?.story_years(terms) is some(later)
      and earlier.last < later.first
  }
}

// No chain that has made `count` handoffs, or fewer, can make its next one after `year`.
spec fn no_rival_is_ahead(
  people: [Person],
  terms: Terms,
  from: Size,
  count: Int,
  year: Int,
) -> Bool {
  every rival: List<Handoff> {
    if is_chain(people, terms, from, rival) {
      every i in 0..rival.size { i > count or rival[i].year <= year }
    }
  }
}

// Of those who are old enough by `year` and live past it, the one who lives latest.
pub fn longest_lasting(people: [Person], terms: Terms, year: Int) -> (Size, Span)? {
  claim nobody_carries_past(people, terms, year, result?.1.last else year)
  claim if result is some((index, years)) {
    index < people.size
      and people[index].story_years(terms) == years
      and years.first <= year < years.last
  }

  var best: (Size, Span)? = none
  for index, person in people {
    years = person.story_years(terms) else continue
    if years.first <= year and years.last > (best?.1.last else year) { best = (index, years) }
  }

  best
}

// Any shared year would show that the two could meet.
fn first_shared_year(told: Span, heard: Span) -> Int {
  shared = told.shared_with(heard) else panic("a story is only offered to a contemporary")
  shared.first
}
