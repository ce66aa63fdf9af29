// Who has a train, and who waits on the platform.
import ./family { Family }
import ./person { Person, Year, has_possible_dates, has_train, is_dated }
import ./span { Span }

// Someone whose dates are known, and could be right.
pub data Rider { person: Person, life: Span }

pub fn Rider.year_at_age(self, age: Int) -> Int? {
  claim (result is not none) == (0 <= age <= @life.last - @life.first)
  claim if result is some(reached) { reached - @life.first == age }

  year = @life.first + age
  if @life.has(year) { year } else { none }
}

// Everyone who gets a train, in order of birth.
pub fn riders(family: Family, this_year: Year) -> List<Rider> {
  claim every rider in result {
    family.people.has(rider.person) and rider.person.life(this_year) == rider.life
  }

  claim every person in family.people {
    if has_train(person, this_year) {
      any rider in result { rider.person == person }
    }
  }

  claim result.size == family.people.count(person => has_train(person, this_year))
  claim result.all_distinct(rider => rider.person)
  claim every later in 0..result.size {
    every earlier in 0..later { result[earlier].life.first <= result[later].life.first }
  }

  family.people
    .filter_map(person => Rider { person, life: try person.life(this_year) })
    .sorted_by(rider => (rider.life.first, rider.life.last))
}

pub fn place_among(riding: [Rider], person: Person) -> Int {
  riding.find_where(rider => rider.person == person) else panic("a chain has only riders in it")
}

pub fn undated(family: Family) -> List<Person> {
  claim every person: Person {
    result.has(person) == (family.people.has(person) and not is_dated(person))
  }

  family.people.filter(person => person.lacks_a_date())
}

// Those who have both dates, which can't be right.
pub fn misdated(family: Family, this_year: Year) -> List<Person> {
  claim every person: Person {
    result.has(person)
      == (family.people.has(person)
        and is_dated(person)
        and not has_possible_dates(person, this_year))
  }

  family.people.filter(person => not person.lacks_a_date() and person.flaw(this_year) is not none)
}

// Each relative is on a train or in one of the platform's two lists, and nobody is there twice.
pub proof fn everyone_has_one_place(family: Family, this_year: Year) {
  spec riding = riders(family, this_year)
  spec without_dates = undated(family)
  spec with_bad_dates = misdated(family, this_year)
  claim every person in family.people {
    rides = any rider in riding { rider.person == person }
    rides != (without_dates.has(person) or with_bad_dates.has(person))
  }

  claim riding.size + without_dates.size + with_bad_dates.size == family.people.size

  places_add_up(family.people, this_year)
}

proof fn places_add_up(people: [Person], this_year: Year) {
  claim people.size
    == people.count(person => has_train(person, this_year))
      + people.count(person => not is_dated(person))
      + people.count(person => is_dated(person) and not has_possible_dates(person, this_year))

  if people.size > 0 { places_add_up(people[..people.size - 1], this_year) }
}

pub spec fn has_rider(family: Family, person: Person, this_year: Year) -> Bool {
  family.people.has(person) and has_train(person, this_year)
}
