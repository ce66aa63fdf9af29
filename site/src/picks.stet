// The years that have been picked on the cards, and the journey as it's shown with them.
import ./journey { Journey, Meeting }

pub data Pick { card: Size, year: Int }

// Picks belong to the `cards` that they were made on, and mean nothing on any others.
pub type Picks { pub readonly cards: List<Meeting>, pub readonly latest_first: List<Pick> }
  claim every pick in @latest_first { is_offered(pick, @cards) }

fn is_offered(pick: Pick, cards: [Meeting]) -> Bool {
  pick.card < cards.size and cards[pick.card].offered.has(pick.year)
}

pub fn Picks.new() -> Picks { Picks { cards: [], latest_first: [] } }

pub fn Picks.made_on(self, cards: [Meeting]) -> List<Pick> {
  if @cards == cards { @latest_first } else { [] }
}

// A year that the card doesn't offer is ignored.
pub fn Picks.add(edit self, cards: [Meeting], pick: Pick) {
  if not is_offered(pick, cards) { return }
  others = @made_on(cards).filter(other => other.card != pick.card)
  self = Picks { cards, latest_first: [pick] + others }
}

// Neighboring cards can offer the same years, and a story mustn't be told before it's heard. So
// each pick makes way for those made after it, and the middle years make way for them all.
pub fn Picks.applied_to(self, trip: Journey) -> Journey {
  var settled = List<Pick>()
  for pick in @made_on(trip.meetings) {
    settled.push(Pick { ..pick, year: make_way(pick, settled) })
  }

  meetings = List.filled_by(trip.meetings.size, card => Meeting {
    ..trip.meetings[card],
    year: make_way(Pick { card, year: trip.meetings[card].year }, settled),
  })

  Journey { ..trip, meetings }
}

// The year nearest to the wish that's in order with all that have been settled.
fn make_way(wish: Pick, settled: [Pick]) -> Int {
  var year = wish.year
  for other in settled {
    if other.card <= wish.card { year = max(year, other.year) }
    if other.card >= wish.card { year = min(year, other.year) }
  }

  year
}
