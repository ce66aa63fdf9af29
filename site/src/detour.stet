// The search for the chain with the fewest handoffs, of those that keep to the marks.
import ./chain { Chain }
import ./mark { Mark, never_met }
import ./person { Person, Terms }
import ./spread

pub fn shortest(people: [Person], terms: Terms, marks: [Mark], from: Size, to: Size) -> Chain {
  require from < people.size and to < people.size

  usual = chain.shortest(people, terms, from, to)
  if not usual.handoffs.any(step => never_met(marks, people[step.teller], people[step.listener])) {
    return usual
  }

  start = people[from].story_years(terms) else panic("the usual chain has set out")
  goal = people[to].story_years(terms) else panic("the usual chain has set out")
  ways = spread.ways_from(people, terms, marks, from, start)
  if ways.first_where(way => way.holder == to) is some(way) {
    return Chain { handoffs: way.handoffs, arrives: true }
  }

  // Anyone who was there to be told, and wasn't, never met those who had the story at the time.
  last_held = ways.map(way => way.held.last).max() else panic("the first teller has it")
  missed = if goal.first <= last_held {
    some((to, goal))
  } else {
    chain.longest_lasting(people, terms, last_held)
  }

  needed_in = missed?.1.first else last_held
  nearest = ways.first_where(way => way.held.last >= needed_in) else panic("someone has it then")
  Chain { handoffs: nearest.handoffs, arrives: false, missed: missed?.0 }
}
