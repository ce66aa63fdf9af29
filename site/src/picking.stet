// The years that are being tried out in this tab. None of this is saved.
import ./picks { Pick, Picks }
import ./reunion

var picked = Picks()

// Whatever shows a handshake's year reads it from here. All else is as in `reunion.trip`.
pub live trip_with_picks = reunion.trip.map(trip => @picked.applied_to(trip))
pub live meetings_with_picks = @trip_with_picks?.meetings else []
pub live has_picks = not @picked.made_on(reunion.meetings).is_empty()

pub fn pick(card: Size, year: Int) { @picked.add(reunion.meetings, Pick { card, year }) }

pub fn forget() { @picked = Picks() }

// Otherwise the picks would come back if their cards did.
task forget_when_the_cards_change {
  restart on reunion.meetings

  forget()
}
