// The years that have been picked on the cards, and the journey as it's shown with them.
import ./family { Family }
import ./journey { Journey, Meeting }
import ./person { Year }
import ./promises

pub data Pick { card: Size, year: Int }

// Picks belong to the `cards` that they were made on, and mean nothing on any others.
pub type Picks { pub readonly cards: List<Meeting>, pub readonly latest_first: List<Pick> }
  claim every pick in @latest_first { is_offered(pick, @cards) }
  claim every later in 0..@latest_first.size {
    every earlier in 0..later { @latest_first[earlier].card != @latest_first[later].card }
  }

fn is_offered(pick: Pick, cards: [Meeting]) -> Bool {
  pick.card < cards.size and cards[pick.card].offered.has(pick.year)
}

pub fn Picks.new() -> Picks { Picks { cards: [], latest_first: [] } }

pub fn Picks.made_on(self, cards: [Meeting]) -> List<Pick> {
  claim if @cards == cards { result == @latest_first } else { result.is_empty() }

  if @cards == cards { @latest_first } else { [] }
}

// A year that the card doesn't offer is ignored.
pub fn Picks.add(edit self, cards: [Meeting], pick: Pick) {
  spec is_on_offer = pick.card < cards.size
    and cards[pick.card].offered.first <= pick.year <= cards[pick.card].offered.last
  claim if is_on_offer { @made_on(cards).first() == pick } else { self == old self }
  claim every other: Pick {
    if other.card != pick.card {
      @made_on(cards).has(other) == (old self).made_on(cards).has(other)
    }
  }

  if not is_offered(pick, cards) { return }
  others = @made_on(cards).filter(other => other.card != pick.card)
  self = Picks { cards, latest_first: [pick] + others }
}

// Neighboring cards can offer the same years, and a story mustn't be told before it's heard. So
// each pick makes way for those made after it, and the middle years make way for them all.
pub fn Picks.applied_to(self, trip: Journey) -> Journey {
  spec cards = trip.meetings
  spec wishes = @made_on(trip.meetings)
  claim differs_only_in_years(result, trip)
  claim if wishes.is_empty() { result == trip }
  claim if promises.are_in_step(cards) { promises.are_in_step(result.meetings) }
  claim if wishes.first() is some(latest) { result.meetings[latest.card].year == latest.year }

  // A pick is only moved by a later one, and a card with no pick only by one that has.
  claim every at in 0..wishes.size {
    is_granted_or_pushed(wishes[at], wishes[..at], result.meetings)
  }

  claim every card in 0..cards.size {
    if every wish in wishes { wish.card != card } {
      is_granted_or_pushed(Pick { card, year: cards[card].year }, wishes, result.meetings)
    }
  }

  var settled = List<Pick>()
  for done, pick in @made_on(trip.meetings) {
    invariant settled.size == done and every at in 0..done {
      (wish, year) = (wishes[at], settled[at].year)
      settled[at].card == wish.card
        and (year == wish.year or any other in 0..at {
          settled[other].year == year and is_in_the_way(wishes[other].card, year, wish)
        })
    }

    settled.push(Pick { ..pick, year: make_way(pick, settled) })
  }

  meetings = List.filled_by(trip.meetings.size, card => Meeting {
    ..trip.meetings[card],
    year: make_way(Pick { card, year: trip.meetings[card].year }, settled),
  })

  prove every pick in settled { meetings[pick.card].year == pick.year }
  Journey { ..trip, meetings }
}

// The year nearest to the wish that's in order with all that have been settled.
fn make_way(wish: Pick, settled: [Pick]) -> Int {
  proved require are_in_order(settled)
  claim every other in settled {
    (if other.card <= wish.card { other.year <= result })
      and if other.card >= wish.card { other.year >= result }
  }

  claim result == wish.year or any other in settled {
    other.year == result
      and if result > wish.year { other.card <= wish.card } else { other.card >= wish.card }
  }

  var year = wish.year
  for other in settled {
    if other.card <= wish.card { year = max(year, other.year) }
    if other.card >= wish.card { year = min(year, other.year) }
  }

  year
}

spec fn are_in_order(settled: [Pick]) -> Bool {
  every one in settled {
    every other in settled {
      if one.card <= other.card { one.year <= other.year }
    }
  }
}

spec fn differs_only_in_years(shown: Journey, trip: Journey) -> Bool {
  shown == Journey { ..trip, meetings: shown.meetings }
    and shown.meetings.size == trip.meetings.size
    and every card in 0..trip.meetings.size {
      shown.meetings[card] == Meeting { ..trip.meetings[card], year: shown.meetings[card].year }
    }
}

// The card shows the year that was wished for. Or else that would be out of order with the card of
// one of `stronger`, and it has moved no further than that card's year.
spec fn is_granted_or_pushed(wish: Pick, stronger: [Pick], shown: [Meeting]) -> Bool {
  year = shown[wish.card].year
  year == wish.year or any other in stronger {
    shown[other.card].year == year and is_in_the_way(other.card, year, wish)
  }
}

spec fn is_in_the_way(card: Int, year: Int, wish: Pick) -> Bool {
  (card < wish.card and year > wish.year) or (card > wish.card and year < wish.year)
}

// Whatever is picked, the cards tell a story that could have happened, and the ticket stays true.
pub proof fn no_pick_spoils_a_journey(family: Family, this_year: Year, picks: Picks) {
  spec terms = family.terms(this_year)
  claim if journey.through(family, this_year) is some(trip) {
    shown = picks.applied_to(trip)
    promises.could_have_happened(shown, family.people, terms)
      and promises.has_true_outcome(shown, family.people, terms)
  }
}
