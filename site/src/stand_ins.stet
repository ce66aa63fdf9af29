// Who's at each end of the ticket. Someone stands in unless a relative with a train was chosen.
// notice.stet has what the ticket then says.
import ./boarding { has_rider }
import ./family { Family }
import ./person { Person, Year, has_train, is_of_age }

pub spec fn has_two_of_age(family: Family, this_year: Year) -> Bool {
  any one in family.people {
    any other in family.people {
      one != other
        and is_of_age(one, family.remembering_age, this_year)
        and is_of_age(other, family.remembering_age, this_year)
    }
  }
}

// While two are of age, a stand-in is one of them, and not the one who's chosen for the other end.
spec fn may_stand_in(family: Family, person: Person, other_end: Person?, this_year: Year) -> Bool {
  has_rider(family, person, this_year)
    and if has_two_of_age(family, this_year) {
      is_of_age(person, family.remembering_age, this_year) and person != other_end
    }
}

// The ancestor is whoever was chosen, while they have a train, and otherwise the first born of
// those who may stand in.
pub spec fn is_ancestor(family: Family, person: Person, this_year: Year) -> Bool {
  if family.chosen_ancestor is some(chosen) and has_rider(family, chosen, this_year) {
    return person == chosen
  }

  may_stand_in(family, person, family.chosen_child, this_year) and every other in family.people {
    not (may_stand_in(family, other, family.chosen_child, this_year) and is_older(other, person))
  }
}

// The child is whoever was chosen, while they have a train, and otherwise the last born of those
// who may stand in.
pub spec fn is_child(family: Family, person: Person, this_year: Year) -> Bool {
  if family.chosen_child is some(chosen) and has_rider(family, chosen, this_year) {
    return person == chosen
  }

  may_stand_in(family, person, family.chosen_ancestor, this_year) and every other in family.people {
    not (may_stand_in(family, other, family.chosen_ancestor, this_year) and is_older(person, other))
  }
}

spec fn is_older(person: Person, other: Person) -> Bool {
  person.born is some(born) and other.born is some(other_born) and born < other_born
}

pub fn ends(family: Family, this_year: Year) -> (Person, Person)? {
  claim (result is none) == (family.people.count(person => has_train(person, this_year)) < 2)
  claim if result is some((ancestor, child)) {
    is_ancestor(family, ancestor, this_year) and is_child(family, child, this_year)
  }

  // Until someone's chosen, the story is between two people, even if all were born in one year.
  claim if result is some((ancestor, child))
      and family.chosen_ancestor is none
      and family.chosen_child is none {
    ancestor != child
  }

  // While two are of age, nobody is at both ends unless they were chosen for both.
  claim if result is some((ancestor, child))
      and ancestor == child
      and has_two_of_age(family, this_year) {
    family.chosen_ancestor == ancestor and family.chosen_child == child
  }

  dated = by_birth(family, this_year)
  if dated.size < 2 { return none }
  ancestor = dated.first_where(person => person == family.chosen_ancestor)
    else candidates(family, family.chosen_child, this_year).first()
  child = dated.first_where(person => person == family.chosen_child)
    else candidates(family, family.chosen_ancestor, this_year).last()
  (try ancestor, try child)
}

pub type End = ancestor | child

// Whoever is named is too young, isn't on the ticket, and was first in line for an end that has a
// stand-in. If nobody is named, the stand-in was first in line. The other end is never in the line.
pub spec fn was_passed_over(
  named: Person?,
  end: End,
  on_ticket: (Person, Person),
  family: Family,
  this_year: Year,
) -> Bool {
  (chosen, shown, other_end) = match end {
    :ancestor => (family.chosen_ancestor, on_ticket.0, on_ticket.1)
    :child => (family.chosen_child, on_ticket.1, on_ticket.0)
  }

  if chosen == shown { return named is none }
  first = named else shown
  is_true = if named is some(person) {
    has_rider(family, person, this_year)
      and not is_of_age(person, family.remembering_age, this_year)
      and person != shown
      and person != other_end
  }

  is_true and every other in family.people {
    if has_train(other, this_year) and other != other_end {
      not (if end is :ancestor { is_older(other, first) } else { is_older(first, other) })
    }
  }
}

pub fn passed_over(
  end: End,
  on_ticket: (Person, Person),
  family: Family,
  this_year: Year,
) -> Person? {
  proved require ends(family, this_year) == on_ticket
  claim was_passed_over(result, end, on_ticket, family, this_year)

  (ancestor, child) = on_ticket
  if ancestor == child { return none }
  line = by_birth(family, this_year)
  first = try match end {
    :ancestor if family.chosen_ancestor != ancestor => line.first_where(person => person != child)
    :child if family.chosen_child != child => line.last_where(person => person != ancestor)
    else => none
  }

  if first == ancestor or first == child { return none }
  terms = family.terms(this_year)
  if first.story_years(terms) is none { first } else { none }
}

fn by_birth(family: Family, this_year: Year) -> List<Person> {
  claim every person: Person { result.has(person) == has_rider(family, person, this_year) }
  claim result.size == family.people.count(person => has_train(person, this_year))
  claim is_in_line(result)

  boarding.riders(family, this_year).map(rider => rider.person)
}

fn candidates(family: Family, other_end: Person?, this_year: Year) -> List<Person> {
  claim every person: Person {
    result.has(person) == may_stand_in(family, person, other_end, this_year)
  }

  claim is_in_line(result)

  old_enough = of_age(family, this_year)
  if old_enough.size < 2 { return by_birth(family, this_year) }
  old_enough.filter(person => person != other_end)
}

fn of_age(family: Family, this_year: Year) -> List<Person> {
  claim every person: Person {
    result.has(person)
      == (family.people.has(person) and is_of_age(person, family.remembering_age, this_year))
  }

  claim is_in_line(result)
  claim (result.size >= 2) == has_two_of_age(family, this_year)

  terms = family.terms(this_year)
  found = by_birth(family, this_year).filter(person => person.story_years(terms) is not none)
  prove if found.size >= 2 {
    family.people.has(found[0]) and family.people.has(found[1]) and found[0] != found[1]
  }

  found
}

// They're in order of birth, and nobody is there twice.
spec fn is_in_line(line: [Person]) -> Bool {
  every later in 0..line.size {
    every earlier in 0..later {
      line[earlier] != line[later] and not is_older(line[later], line[earlier])
    }
  }
}
