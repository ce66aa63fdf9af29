// What the ticket has to say of its stand-ins, so that a family knows whose story it is.
import ./family { Family, is_older }
import ./journey
import ./person { Person, Terms, Year, has_possible_dates, has_train, is_dated, is_of_age }

// Only a link or a saved family can hold a choice of someone who isn't listed.
pub type Reason = undated | misdated | not_listed

pub data Replacement { chosen: Person, reason: Reason, stand_in: Person }

pub data Notice {
  ancestor: Replacement? = none,
  child: Replacement? = none,
  too_young_for_ancestor: Person? = none,
  too_young_for_child: Person? = none,
}

type End = ancestor | child

pub fn for_ticket(family: Family, this_year: Year) -> Notice {
  claim if journey.through(family, this_year) is some(trip) {
    accounts_for(result.ancestor, family.chosen_ancestor, trip.ancestor, family, this_year)
      and accounts_for(result.child, family.chosen_child, trip.child, family, this_year)
  }

  claim if journey.through(family, this_year) is some(trip) {
    ends = (trip.ancestor, trip.child)
    was_passed_over(result.too_young_for_ancestor, :ancestor, ends, family, this_year)
      and was_passed_over(result.too_young_for_child, :child, ends, family, this_year)
  }

  ends = family.ends(this_year) else return Notice {}
  Notice {
    ancestor: replacement(family.chosen_ancestor, ends.0, family.people),
    child: replacement(family.chosen_child, ends.1, family.people),
    too_young_for_ancestor: passed_over(:ancestor, ends, family, this_year),
    too_young_for_child: passed_over(:child, ends, family, this_year),
  }
}

// A replacement is reported just when an end isn't the one who was chosen, and all of it is true.
spec fn accounts_for(
  reported: Replacement?,
  chosen: Person?,
  shown: Person,
  family: Family,
  this_year: Year,
) -> Bool {
  said = reported else return chosen is none or chosen == shown
  chosen == said.chosen and chosen != shown and said.stand_in == shown and match said.reason {
    :undated => not is_dated(said.chosen)
    :misdated => not has_possible_dates(said.chosen, this_year)
    :not_listed => not family.people.has(said.chosen)
  }
}

// Whoever is named is too young, isn't on the ticket, and was first in line for an end that has a
// stand-in. If nobody is named, the stand-in was first in line. The other end is never in the line.
spec fn was_passed_over(
  named: Person?,
  end: End,
  ends: (Person, Person),
  family: Family,
  this_year: Year,
) -> Bool {
  (chosen, shown, other_end) = match end {
    :ancestor => (family.chosen_ancestor, ends.0, ends.1)
    :child => (family.chosen_child, ends.1, ends.0)
  }

  if chosen == shown { return named is none }
  first = named else shown
  is_true = if named is some(person) {
    family.has_rider(person, this_year)
      and not is_of_age(person, family.remembering_age, this_year)
      and person != shown
      and person != other_end
  }

  is_true and every other in family.people {
    if has_train(other, this_year) and other != other_end {
      not (if end is :ancestor { is_older(other, first) } else { is_older(first, other) })
    }
  }
}

fn passed_over(end: End, ends: (Person, Person), family: Family, this_year: Year) -> Person? {
  proved require family.ends(this_year) == ends
  claim was_passed_over(result, end, ends, family, this_year)

  (ancestor, child) = ends
  if ancestor == child { return none }
  line = family.by_birth(this_year)
  first = try match end {
    :ancestor if family.chosen_ancestor != ancestor => line.first_where(person => person != child)
    :child if family.chosen_child != child => line.last_where(person => person != ancestor)
    else => none
  }

  if first == ancestor or first == child { return none }
  terms = Terms { remembering_age: family.remembering_age, this_year }
  if first.story_years(terms) is none { first } else { none }
}

fn replacement(choice: Person?, shown: Person, people: [Person]) -> Replacement? {
  chosen = try choice
  if chosen == shown { return none }
  Replacement { chosen, reason: why_left_out(chosen, people), stand_in: shown }
}

fn why_left_out(chosen: Person, people: [Person]) -> Reason {
  if not people.has(chosen) { return :not_listed }
  if chosen.lacks_a_date() { :undated } else { :misdated }
}
