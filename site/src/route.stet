// The parcel's way through the yard. From one stop to the next, it either rides along one train or
// passes to another within the same year.
import ./family { Family }
import ./journey { Journey, Meeting }
import ./layout { blend }
import ./person { Person, Terms, Year, can_take_part }
import ./picks { Picks }
import ./promises

pub data Stop { holder: Person, year: Int }

// The parcel has gone `amount`, from 0 to 1, of the way between two stops.
pub data Leg { from: Stop, to: Stop, amount: F64 }

// There are no stops if the story can't set out at all.
pub fn stops(trip: Journey, terms: Terms) -> List<Stop> {
  spec is_sound = any people: List<Person> {
    promises.could_have_happened(trip, people, terms)
      and promises.has_true_outcome(trip, people, terms)
  }

  claim if is_sound { keeps_the_rules(result, terms) and has_ends_of(result, trip) }
  claim if is_sound { crosses_as_the_cards_say(result, trip.meetings) }

  if trip.outcome is not (:arrived | :gap(_) | :missed(_)) { return [] }
  start = trip.ancestor.story_years(terms) else return []
  var found: List<Stop> = [Stop { holder: trip.ancestor, year: start.first }]
  for index, meeting in trip.meetings {
    invariant found.last() == match trip.meetings[..index].last() {
      some(latest) => some(Stop { holder: latest.listener, year: latest.year })
      none => found.first()
    }

    found.push(Stop { holder: meeting.teller, year: meeting.year })
    found.push(Stop { holder: meeting.listener, year: meeting.year })
  }

  if trip.outcome is :gap(gap) { found.push(Stop { holder: gap.keeper, year: gap.lost_in }) }
  if trip.outcome is :missed(miss) { found.push(Stop { holder: miss.teller, year: miss.year }) }
  found
}

// Whoever holds the parcel is alive and old enough. It never goes backward, and changes hands only
// within a year.
spec fn keeps_the_rules(way: [Stop], terms: Terms) -> Bool {
  (every stop in way { can_take_part(stop.holder, terms, stop.year) }) and every at in 1..way.size {
    (from, to) = (way[at - 1], way[at])
    if from.holder == to.holder { from.year <= to.year } else { from.year == to.year }
  }
}

// After the first stop, each card has two, in the year that it shows.
spec fn crosses_as_the_cards_say(way: [Stop], meetings: [Meeting]) -> Bool {
  every card in 0..meetings.size {
    Meeting { teller, listener, year, .. } = meetings[card]
    way.get(2 * card + 1) == Stop { holder: teller, year }
      and way.get(2 * card + 2) == Stop { holder: listener, year }
  }
}

spec fn has_ends_of(way: [Stop], trip: Journey) -> Bool {
  sets_out = way.first()?.holder == trip.ancestor
  match trip.outcome {
    :arrived => sets_out and way.last()?.holder == trip.child
    :gap(gap) => sets_out and way.last() == Stop { holder: gap.keeper, year: gap.lost_in }
    :missed(miss) => sets_out and way.last() == Stop { holder: miss.teller, year: miss.year }
    :same_person | :too_young(_) | :backward => way.is_empty()
  }
}

pub proof fn parcel_follows_every_journey(family: Family, this_year: Year, picked: Picks) {
  spec terms = family.terms(this_year)
  claim if journey.through(family, this_year) is some(trip) {
    shown = picked.applied_to(trip)
    way = stops(shown, terms)
    keeps_the_rules(way, terms)
      and has_ends_of(way, trip)
      and crosses_as_the_cards_say(way, shown.meetings)
  }

  picks.no_pick_spoils_a_journey(family, this_year, picked)
}

// `progress` counts legs, so 1.5 is halfway from the second stop to the third.
pub fn leg_at(way: [Stop], progress: F64) -> Leg? {
  if way.size < 2 { return none }
  index = progress.floor().to_int_clamped(0, way.size - 2)
  Leg { from: way[index], to: way[index + 1], amount: (progress - F64(index)).clamp(0.0, 1.0) }
}

pub fn Leg.is_handoff(self) -> Bool { @from.holder != @to.holder }

pub fn Leg.year(self) -> Int {
  blend(F64(@from.year), F64(@to.year), @amount).round().to_int_clamped(@from.year, @to.year)
}
