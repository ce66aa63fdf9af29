// Everything that's entered at a reunion: the relatives, the age, and whose story goes to whom.
import json { Json }
import ./person { Person, RememberingAge, Year, has_possible_dates, is_dated }
import ./span { Span }

pub const usual_remembering_age = 5

// Names repeat in a family, so a relative is known by their name and dates together.
pub type Family {
  pub readonly people: List<Person> = [],
  pub remembering_age: RememberingAge = usual_remembering_age,
  pub chosen_ancestor: Person? = none,
  pub chosen_child: Person? = none,
}
  // allow(slow-guard): a family has hundreds of people at most.
  claim every later in 0..@people.size {
    every earlier in 0..later { @people[earlier] != @people[later] }
  }

pub Family is Json

// Someone whose dates are known, and could be right.
pub data Rider { person: Person, life: Span }

pub fn Rider.year_at_age(self, age: Int) -> Int? {
  year = @life.first + age
  if @life.has(year) { year } else { none }
}

pub fn Family.new(people: [Person] = []) -> Family {
  var family = Family {}
  for person in people { family.add(person) }

  family
}

pub fn Family.add(edit self, person: Person) {
  claim @people.has(person)
  claim every other in old @people { @people.has(other) }

  if not @people.has(person) { @people.push(person) }
}

pub fn Family.remove(edit self, person: Person) {
  claim @people == (old @people).filter(other => other != person)

  @people.retain(other => other != person)
  if @chosen_ancestor == person { @chosen_ancestor = none }
  if @chosen_child == person { @chosen_child = none }
}

// Takes back a removal, and keeps whatever else has changed since `earlier`.
pub fn Family.restore(edit self, person: Person, earlier: Family) {
  @add(person)
  if @chosen_ancestor is none and earlier.chosen_ancestor == person { @chosen_ancestor = person }
  if @chosen_child is none and earlier.chosen_child == person { @chosen_child = person }
}

// A corrected relative keeps their part as the ancestor or the child.
pub fn Family.correct(edit self, before: Person, after: Person) {
  if @chosen_ancestor == before { @chosen_ancestor = after }
  if @chosen_child == before { @chosen_child = after }
  if not @people.has(after) and @people.find(before) is some(index) {
    @people[index] = after
    return
  }

  if before != after { @remove(before) }
  @add(after)
}

// Everyone who gets a train, in order of birth.
pub fn Family.riders(self, this_year: Year) -> List<Rider> {
  @people
    .filter_map(person => Rider { person, life: try person.life(this_year) })
    .sorted_by(rider => (rider.life.first, rider.life.last))
}

pub fn Family.undated(self) -> List<Person> {
  claim every person: Person {
    result.has(person) == (@people.has(person) and not is_dated(person))
  }

  @people.filter(person => person.lacks_a_date())
}

// Those who have both dates, which can't be right.
pub fn Family.misdated(self, this_year: Year) -> List<Person> {
  claim every person: Person {
    result.has(person)
      == (@people.has(person) and is_dated(person) and not has_possible_dates(person, this_year))
  }

  @people.filter(person => not person.lacks_a_date() and person.flaw(this_year) is not none)
}

// The ancestor and the child. Until they're chosen, they're the first and the last to be born.
pub fn Family.ends(self, this_year: Year) -> (Person, Person)? {
  dated = @riders(this_year).map(rider => rider.person)
  if dated.size < 2 { return none }
  ancestor = dated.first_where(person => person == @chosen_ancestor) else dated[0]
  child = dated.first_where(person => person == @chosen_child) else dated[dated.size - 1]
  (ancestor, child)
}
