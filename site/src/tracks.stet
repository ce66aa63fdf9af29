// Which trains are left in the yard when it shows only the chain.
import ./boarding { Rider }
import ./journey { Journey }

pub fn of_chain(riders: [Rider], trip: Journey) -> List<Rider> {
  claim every rider: Rider {
    person = rider.person
    has_a_part = person == trip.ancestor
      or person == trip.child
      or (any meeting in trip.meetings { person == meeting.teller or person == meeting.listener })
      or (trip.outcome is :missed(miss) and (person == miss.teller or person == miss.listener))
    result.has(rider) == (riders.has(rider) and has_a_part)
  }

  var people = trip.meetings.flat_map(meeting => [meeting.teller, meeting.listener])
  people.extend([trip.ancestor, trip.child])
  if trip.outcome is :missed(miss) { people.extend([miss.teller, miss.listener]) }
  riders.filter(rider => people.has(rider.person))
}
