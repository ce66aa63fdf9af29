// Everyone whom a story could reach while keeping to the marks, and how.
import ./handoff { Handoff, ends_with, holder_after, is_allowed }
import ./mark { Mark, are_marked, never_met }
import ./person { Person, Terms }
import ./span { Span }

// These handoffs leave the story with `holder`, who can tell it in the years `held`.
pub data Way { handoffs: List<Handoff>, holder: Size, held: Span }

// The shortest ways come first. A person can have several, since a longer way may reach them in an
// earlier year, in time for someone whom the shorter one misses. `start` is the first teller's
// years.
pub fn ways_from(
  people: [Person],
  terms: Terms,
  marks: [Mark],
  from: Size,
  start: Span,
) -> List<Way> {
  proved require from < people.size and people[from].story_years(terms) == start
  claim terminates
  claim never panics
  claim is_complete(result, people, terms, marks, from, start)
  claim every way in result { is_sound(way, people, terms, marks, from) }
  claim has_shortest_first(result)

  var ways: List<Way> = [Way { handoffs: [], holder: from, held: start }]

  // The earliest year in which each person has heard it so far, or else next year.
  var soonest = List.filled(people.size, terms.this_year + 1)
  soonest[from] = start.first
  var done: Size = 0
  while done < ways.size {
    invariant done <= ways.size and has_way(ways, from, 0, start.first)
    invariant every way in ways { is_sound(way, people, terms, marks, from) }
    invariant has_shortest_first(ways)
    invariant if done < ways.size {
      every way in ways { way.handoffs.size <= ways[done].handoffs.size + 1 }
    }

    invariant soonest.size == people.size and has_ways_by(soonest, ways, terms)
    invariant every i in 0..done {
      every listener in 0..people.size {
        is_followed_up(ways[i], listener, ways, people, terms, marks)
      }
    }

    decreases soonest.sum() + ways.size - done

    way = copy ways[done]
    spec before = ways
    spec work_left = soonest.sum() + ways.size
    for listener, person in people {
      invariant before.size <= ways.size
        and every i in 0..before.size { identical(ways[i], before[i]) }
      invariant every found in ways { is_sound(found, people, terms, marks, from) }
      invariant has_shortest_first(ways)
      invariant every found in ways { found.handoffs.size <= way.handoffs.size + 1 }
      invariant soonest.size == people.size and has_ways_by(soonest, ways, terms)
      invariant every told in 0..listener { is_followed_up(way, told, ways, people, terms, marks) }
      invariant soonest.sum() + ways.size <= work_left

      years = person.story_years(terms) else continue
      year = way.held.shared_with(years)?.first else continue
      if year < soonest[listener] and not never_met(marks, people[way.holder], person) {
        soonest[listener] = year
        ways.push(Way {
          handoffs: way.handoffs + [Handoff { teller: way.holder, listener, year }],
          holder: listener,
          held: Span { first: year, last: years.last },
        })
      }
    }

    done += 1
  }

  ways
}

pub spec fn is_sound(way: Way, people: [Person], terms: Terms, marks: [Mark], from: Size) -> Bool {
  is_allowed(people, terms, marks, from, way.handoffs)
    and ends_with(from, way.handoffs, way.holder)
    and way.holder < people.size
    and people[way.holder].story_years(terms) is some(years)
    and years.last == way.held.last
    and years.first <= way.held.first
    and way.held.first == (way.handoffs.last()?.year else years.first)
}

pub spec fn has_shortest_first(ways: [Way]) -> Bool {
  every later in 0..ways.size {
    every earlier in 0..later { ways[earlier].handoffs.size <= ways[later].handoffs.size }
  }
}

// One of the ways gets to `holder` by `year`, in `count` handoffs or fewer.
pub spec fn has_way(ways: [Way], holder: Int, count: Int, year: Int) -> Bool {
  any way in ways {
    way.holder == holder and way.handoffs.size <= count and way.held.first <= year
  }
}

spec fn has_ways_by(soonest: [Int], ways: [Way], terms: Terms) -> Bool {
  every holder, year in soonest {
    year >= 0
      and (year > terms.this_year
        or any way in ways { way.holder == holder and way.held.first == year })
  }
}

// If the way's holder may tell `listener`, one of the ways does at least as well as that would.
spec fn is_followed_up(
  way: Way,
  listener: Int,
  ways: [Way],
  people: [Person],
  terms: Terms,
  marks: [Mark],
) -> Bool {
  if way.holder < people.size
      and 0 <= listener < people.size
      and people[listener].story_years(terms) is some(years) {
    year = max(way.held.first, years.first)
    year > min(way.held.last, years.last)
      or are_marked(marks, people[way.holder], people[listener])
      or has_way(ways, listener, way.handoffs.size + 1, year)
  }
}

pub spec fn is_complete(
  ways: [Way],
  people: [Person],
  terms: Terms,
  marks: [Mark],
  from: Size,
  start: Span,
) -> Bool {
  has_way(ways, from, 0, start.first) and every way in ways {
    every listener in 0..people.size { is_followed_up(way, listener, ways, people, terms, marks) }
  }
}

// Wherever a chain has got to after `count` handoffs, one of the ways is there as soon and as
// quickly.
pub proof fn keeps_up_with(
  rival: [Handoff],
  count: Int,
  ways: [Way],
  people: [Person],
  terms: Terms,
  marks: [Mark],
  from: Size,
  start: Span,
) {
  require from < people.size and people[from].story_years(terms) == start
  require is_complete(ways, people, terms, marks, from, start)
  require every way in ways { is_sound(way, people, terms, marks, from) }
  require is_allowed(people, terms, marks, from, rival) and 0 <= count <= rival.size
  claim has_way(
    ways,
    holder_after(from, rival, count),
    count,
    if count == 0 { start.first } else { rival[count - 1].year },
  )

  if count > 0 {
    keeps_up_with(rival, count - 1, ways, people, terms, marks, from, start)
  }
}
