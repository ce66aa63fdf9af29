// The parcel's way through the yard. From one stop to the next, it either rides along one train or
// passes to another within the same year.
import ./journey { Journey }
import ./layout { blend }
import ./person { Person, Terms }

pub data Stop { holder: Person, year: Int }

// The parcel has gone `amount`, from 0 to 1, of the way between two stops.
pub data Leg { from: Stop, to: Stop, amount: F64 }

// There are no stops if the story can't set out at all.
pub fn stops(trip: Journey, terms: Terms) -> List<Stop> {
  if trip.outcome is not (:arrived | :gap(_)) { return [] }
  start = trip.ancestor.story_years(terms) else return []
  var found: List<Stop> = [Stop { holder: trip.ancestor, year: start.first }]
  for meeting in trip.meetings {
    found.push(Stop { holder: meeting.teller, year: meeting.year })
    found.push(Stop { holder: meeting.listener, year: meeting.year })
  }

  if trip.outcome is :gap(gap) { found.push(Stop { holder: gap.keeper, year: gap.lost_in }) }
  found
}

// `progress` counts legs, so 1.5 is halfway from the second stop to the third.
pub fn leg_at(way: [Stop], progress: F64) -> Leg? {
  if way.size < 2 { return none }
  index = progress.floor().to_int_clamped(0, way.size - 2)
  Leg { from: way[index], to: way[index + 1], amount: (progress - F64(index)).clamp(0.0, 1.0) }
}

pub fn Leg.is_handoff(self) -> Bool { @from.holder != @to.holder }

pub fn Leg.year(self) -> Int {
  blend(F64(@from.year), F64(@to.year), @amount).round().to_int_clamped(@from.year, @to.year)
}
