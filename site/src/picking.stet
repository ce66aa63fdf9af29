// The years that are being tried out in this tab. None of this is saved.
import ./picks { Pick, Picks }
import ./reunion

var picked = Picks()

// Whatever shows a handshake's year reads it from here.
pub live trip = reunion.trip.map(usual => @picked.applied_to(usual))
pub live meetings = @trip?.meetings else []

pub fn pick(card: Size, year: Int) { @picked.add(reunion.meetings, Pick { card, year }) }
