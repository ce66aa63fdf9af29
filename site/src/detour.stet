// The search for the chain with the fewest handoffs, of those that keep to the marks.
import ./chain { Chain }
import ./handoff { Handoff, ends_with, holder_after, is_allowed, is_chain, is_never_held_after }
import ./mark { Mark, are_marked, never_met }
import ./person { Person, Terms }
import ./spread

pub fn shortest(people: [Person], terms: Terms, marks: [Mark], from: Size, to: Size) -> Chain {
  require from < people.size and to < people.size
  claim terminates
  claim never panics
  claim is_allowed(people, terms, marks, from, result.handoffs)
  claim result.arrives == ends_with(from, result.handoffs, to)

  // If any chain that keeps to the marks gets there, this one does, and in no more handoffs.
  claim every rival: List<Handoff> {
    if is_allowed(people, terms, marks, from, rival) and ends_with(from, rival, to) {
      result.arrives and result.handoffs.size <= rival.size
    }
  }

  // Marks that aren't in its way don't change a chain.
  spec unmarked = chain.shortest(people, terms, from, to)
  claim if is_allowed(people, terms, marks, from, unmarked.handoffs) { result == unmarked }
  claim match result.missed {
    some(missed) =>
      not result.arrives and stops_short_of(missed, result.handoffs, people, terms, marks, from, to)
    none => chain.goes_as_far_as_any(result, people, terms, from, to)
  }

  without_marks = chain.shortest(people, terms, from, to)
  if not without_marks.handoffs.any(
    step => never_met(marks, people[step.teller], people[step.listener])
  ) {
    return without_marks
  }

  start = people[from].story_years(terms) else panic("the chain without marks has set out")
  goal = people[to].story_years(terms) else panic("the chain without marks has set out")
  ways = spread.ways_from(people, terms, marks, from, start)
  prove start.first <= goal.last
  prove every rival: List<Handoff> {
    if is_allowed(people, terms, marks, from, rival) {
      any way in ways {
        ends_with(from, rival, way.holder) and way.handoffs.size <= rival.size
      }
    }
  } by {
    spread.keeps_up_with(rival, rival.size, ways, people, terms, marks, from, start)
  }

  if ways.first_where(way => way.holder == to) is some(way) {
    return Chain { handoffs: way.handoffs, arrives: true }
  }

  // Anyone who was there to be told, and wasn't, never met those who had the story at the time.
  last_held = ways.map(way => way.held.last).max() else panic("the first teller has it")
  missed = if goal.first <= last_held {
    some((to, goal))
  } else {
    chain.longest_lasting(people, terms, last_held)
  }

  needed_in = missed?.1.first else last_held
  nearest = ways.first_where(way => way.held.last >= needed_in) else panic("someone has it then")
  prove start.last <= last_held

  // The last teller has a shorter way, so they can't have lasted until that year.
  spec count = nearest.handoffs.size
  prove if count > 0 {
    people[nearest.handoffs[count - 1].teller].story_years(terms) is some(years)
      and years.last < needed_in
  } by {
    spread.keeps_up_with(nearest.handoffs, count - 1, ways, people, terms, marks, from, start)
  }

  prove if count > 0 { nearest.held.first < needed_in }
  prove if count == 0 { nearest.held.first == start.first }

  prove every rival: List<Handoff> {
    if missed is none and is_chain(people, terms, from, rival) and rival.last() is some(latest) {
      latest.year <= last_held
    }
  } by {
    handoff.never_crosses_a_gap(people, terms, from, rival, last_held, rival.size - 1)
  }

  prove if missed is none { is_never_held_after(people, terms, from, last_held) }
  prove if missed is some((listener, years)) {
    (every way in ways { way.holder != listener }) and nearest.held.first <= years.last
  }

  prove if missed is some((listener, _)) {
    are_marked(marks, people[nearest.holder], people[listener])
  }

  Chain { handoffs: nearest.handoffs, arrives: false, missed: missed?.0 }
}

// The handoffs are the quickest way to someone who could tell `missed`, but for a mark.
spec fn stops_short_of(
  missed: Size,
  handoffs: [Handoff],
  people: [Person],
  terms: Terms,
  marks: [Mark],
  from: Size,
  to: Size,
) -> Bool {
  teller = people.get(holder_after(from, handoffs, handoffs.size)) else return false
  listener = people.get(missed) else return false
  tells = teller.story_years(terms) else return false
  hears = listener.story_years(terms) else return false
  are_marked(marks, teller, listener)
    and tells.first <= hears.last
    and hears.first <= tells.last
    and (if handoffs.last() is some(latest) {
      people.get(latest.teller)?.story_years(terms) is some(years) and years.last < hears.first
    })
    and every rival: List<Handoff> {
      if is_allowed(people, terms, marks, from, rival) {
        people.get(holder_after(from, rival, rival.size))?.story_years(terms) is some(years)
          and (missed == to or years.last < hears.last)
          and (years.last < hears.first or handoffs.size <= rival.size)
      }
    }
}
