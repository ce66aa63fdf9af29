// What the ticket has to say of its stand-ins, so that a family knows whose story it is.
import ./family { Family }
import ./journey
import ./person { Person, Year, has_possible_dates, is_dated }
import ./stand_ins { passed_over, was_passed_over }

// Only a link or a saved family can hold a choice of someone who isn't listed.
pub type Reason = undated | misdated | not_listed

pub data Replacement { chosen: Person, reason: Reason, stand_in: Person }

pub data Notice {
  ancestor: Replacement? = none,
  child: Replacement? = none,
  too_young_for_ancestor: Person? = none,
  too_young_for_child: Person? = none,
}

pub fn for_ticket(family: Family, this_year: Year) -> Notice {
  claim if journey.through(family, this_year) is some(trip) {
    accounts_for(result.ancestor, family.chosen_ancestor, trip.ancestor, family, this_year)
      and accounts_for(result.child, family.chosen_child, trip.child, family, this_year)
  }

  claim if journey.through(family, this_year) is some(trip) {
    ends = (trip.ancestor, trip.child)
    was_passed_over(result.too_young_for_ancestor, :ancestor, ends, family, this_year)
      and was_passed_over(result.too_young_for_child, :child, ends, family, this_year)
  }

  ends = stand_ins.ends(family, this_year) else return Notice {}
  Notice {
    ancestor: replacement(family.chosen_ancestor, ends.0, family.people),
    child: replacement(family.chosen_child, ends.1, family.people),
    too_young_for_ancestor: passed_over(:ancestor, ends, family, this_year),
    too_young_for_child: passed_over(:child, ends, family, this_year),
  }
}

// A replacement is reported just when an end isn't the one who was chosen, and all of it is true.
spec fn accounts_for(
  reported: Replacement?,
  chosen: Person?,
  shown: Person,
  family: Family,
  this_year: Year,
) -> Bool {
  said = reported else return chosen is none or chosen == shown
  chosen == said.chosen and chosen != shown and said.stand_in == shown and match said.reason {
    :undated => not is_dated(said.chosen)
    :misdated => not has_possible_dates(said.chosen, this_year)
    :not_listed => not family.people.has(said.chosen)
  }
}

fn replacement(choice: Person?, shown: Person, people: [Person]) -> Replacement? {
  chosen = try choice
  if chosen == shown { return none }
  Replacement { chosen, reason: why_left_out(chosen, people), stand_in: shown }
}

fn why_left_out(chosen: Person, people: [Person]) -> Reason {
  if not people.has(chosen) { return :not_listed }
  if chosen.lacks_a_date() { :undated } else { :misdated }
}
