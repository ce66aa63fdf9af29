// Everything that's entered at a reunion: the relatives, who never met, the age, and whose story
// goes to whom.
import json { Json }
import ./mark { Mark, are_marked, never_met }
import ./person {
  Person, RememberingAge, Terms, Year, has_possible_dates, has_train, is_dated, is_of_age,
}
import ./span { Span }

pub const usual_remembering_age = 5

// Names repeat in a family, so a relative is known by their name and dates together.
pub type Family {
  pub readonly people: List<Person> = [],
  pub remembering_age: RememberingAge = usual_remembering_age,
  pub chosen_ancestor: Person? = none,
  pub chosen_child: Person? = none,
  pub readonly marks: List<Mark> = [],
  // Each replacement in this browser has the next number, by which every tab can tell it from an
  // edit.
  pub readonly edition: Int? = none,
}
  // allow(slow-guard): a family has hundreds of people at most.
  claim every later in 0..@people.size {
    every earlier in 0..later { @people[earlier] != @people[later] }
  }
  // allow(slow-guard): marks are made by hand, one at a time.
  claim every mark in @marks {
    @people.has(mark.one) and @people.has(mark.other) and mark.one != mark.other
  }
  // allow(slow-guard): marks are made by hand, one at a time.
  claim every later in 0..@marks.size {
    every earlier in 0..later {
      not @marks[earlier].is_between(@marks[later].one, @marks[later].other)
    }
  }

pub Family is Json

// Someone whose dates are known, and could be right.
pub data Rider { person: Person, life: Span }

pub fn Rider.year_at_age(self, age: Int) -> Int? {
  claim (result is not none) == (0 <= age <= @life.last - @life.first)
  claim if result is some(reached) { reached - @life.first == age }

  year = @life.first + age
  if @life.has(year) { year } else { none }
}

pub fn Family.new(people: [Person] = []) -> Family {
  claim every person: Person { result.people.has(person) == people.has(person) }
  claim if people.all_distinct(person => person) { result.people == people }

  var family = Family {}
  for person in people { family.add(person) }

  family
}

pub fn Family.add(edit self, person: Person) {
  claim @people.has(person)
  claim every other in old @people { @people.has(other) }
  claim every other in @people { other == person or (old @people).has(other) }
  claim @has_choices_of(old self)
  claim @marks == old @marks

  if not @people.has(person) { @people.push(person) }
}

// This does nothing unless they're two different relatives, as when another tab has removed one.
pub fn Family.mark(edit self, mark: Mark) {
  claim @people == old @people and @has_choices_of(old self)
  claim every one: Person {
    every other: Person {
      are_marked(@marks, one, other)
        == (are_marked(old @marks, one, other)
          or (mark.is_between(one, other) and @has_both(one, other)))
    }
  }

  is_sound = @people.has(mark.one) and @people.has(mark.other) and mark.one != mark.other
  if is_sound and not @has_mark(mark) { @marks.push(mark) }
}

pub fn Family.unmark(edit self, mark: Mark) {
  claim @people == old @people and @has_choices_of(old self)
  claim every one: Person {
    every other: Person {
      are_marked(@marks, one, other)
        == (are_marked(old @marks, one, other) and not mark.is_between(one, other))
    }
  }

  @marks.retain(kept => not kept.is_between(mark.one, mark.other))
}

fn Family.mark_all(edit self, marks: [Mark]) {
  claim @people == old @people and @has_choices_of(old self)
  claim @has_gained(marks, old self)
  claim never panics

  for mark in marks { @mark(mark) }
}

// It has the marks that `earlier` had, those of `added` that are between two of its people, and no
// others.
spec fn Family.has_gained(self, added: [Mark], earlier: Family) -> Bool {
  every one: Person {
    every other: Person {
      are_marked(@marks, one, other)
        == (are_marked(earlier.marks, one, other)
          or (are_marked(added, one, other) and @has_both(one, other)))
    }
  }
}

spec fn Family.has_both(self, one: Person, other: Person) -> Bool {
  one != other and @people.has(one) and @people.has(other)
}

pub fn Family.remove(edit self, person: Person) {
  claim @people == (old @people).filter(other => other != person)
  claim @remembering_age == old @remembering_age
  claim @chosen_ancestor == handed_on(old @chosen_ancestor, person, none)
  claim @chosen_child == handed_on(old @chosen_child, person, none)
  claim @marks == (old @marks).filter(mark => mark.one != person and mark.other != person)

  @marks.retain(mark => not mark.has(person))
  @people.retain(other => other != person)
  if @chosen_ancestor == person { @chosen_ancestor = none }
  if @chosen_child == person { @chosen_child = none }
}

// Takes these people and marks in place of its own, as an Undo has worked them out.
pub fn Family.refill(edit self, people: [Person], marks: [Mark]) {
  claim @has_choices_of(old self) and @edition == old @edition
  claim every person: Person { @people.has(person) == people.has(person) }
  claim every one: Person {
    every other: Person {
      are_marked(@marks, one, other) == (are_marked(marks, one, other) and @has_both(one, other))
    }
  }

  // The order is kept too, since it settles ties between chains.
  claim if people.all_distinct(person => person) { @people == people }

  @marks.clear()
  @people = Family(people).people
  @mark_all(marks)
}

// A corrected relative keeps their marks, and their part as the ancestor or the child. Returns
// false if they're no longer there to correct.
pub fn Family.correct(edit self, before: Person, after: Person) -> Bool {
  claim result == (old @people).has(before)
  claim if not result { identical(self, old self) }
  claim if result {
    every other: Person {
      @people.has(other) == (other == after or (other != before and (old @people).has(other)))
    }
  }

  claim @remembering_age == old @remembering_age
  claim if result {
    @chosen_ancestor == handed_on(old @chosen_ancestor, before, after)
  }

  claim if result { @chosen_child == handed_on(old @chosen_child, before, after) }

  // Their marks follow them, and no other is made or lost.
  claim if result {
    every one: Person {
      every other: Person {
        are_marked(@marks, one, other)
          == (one != other and any mark in old @marks {
            pair = (handed_on(mark.one, before, after), handed_on(mark.other, before, after))
            (pair.0 == one and pair.1 == other) or (pair.0 == other and pair.1 == one)
          })
      }
    }
  }

  // However out of date a correction is, it never makes two relatives of one.
  claim @people.size <= (old @people).size

  index = @people.find(before) else return false
  if @chosen_ancestor == before { @chosen_ancestor = after }
  if @chosen_child == before { @chosen_child = after }

  // The marks are made afresh, since a correction can make one relative of two.
  marks = @marks.map(mark => mark.corrected(before, after))
  @marks.clear()
  if not @people.has(after) { @people[index] = after } else if before != after { @remove(before) }
  @mark_all(marks)

  true
}

// `forgettable` is the family that the user has agreed to lose. Returns whether it went ahead.
pub fn Family.make_way_for(edit self, next: Family, forgettable: Family) -> Bool {
  claim identical(self, if result { Family { ..next, edition: @edition } } else { old self })
  claim if result { @edition == (old @edition else 0) + 1 }
  claim if (old @people) == forgettable.people and (old @marks) == forgettable.marks { result }

  // Nobody is lost without that agreement, and nor is any mark.
  claim every person in old @people { @people.has(person) or forgettable.people.has(person) }
  claim every mark in old @marks {
    are_marked(@marks, mark.one, mark.other) or are_marked(forgettable.marks, mark.one, mark.other)
  }

  if @people.any(person => not next.people.has(person) and not forgettable.people.has(person)) {
    return false
  }

  if @marks.any(mark => not next.has_mark(mark) and not forgettable.has_mark(mark)) { return false }

  self = Family { ..next, edition: (@edition else 0) + 1 }
  true
}

pub fn Family.without_edition(self) -> Family { Family { ..self, edition: none } }

pub fn Family.has_mark(self, mark: Mark) -> Bool { never_met(@marks, mark.one, mark.other) }

pub spec fn Family.has_choices_of(self, other: Family) -> Bool {
  @remembering_age == other.remembering_age
    and @chosen_ancestor == other.chosen_ancestor
    and @chosen_child == other.chosen_child
}

// Who has a part on the ticket once `leaver` has made way for `successor`.
spec fn handed_on(chosen: Person?, leaver: Person, successor: Person?) -> Person? {
  if chosen == leaver { successor } else { chosen }
}

// Everyone who gets a train, in order of birth.
pub fn Family.riders(self, this_year: Year) -> List<Rider> {
  claim every rider in result {
    @people.has(rider.person) and rider.person.life(this_year) == rider.life
  }

  claim every person in @people {
    if has_train(person, this_year) {
      any rider in result { rider.person == person }
    }
  }

  claim result.size == @people.count(person => has_train(person, this_year))
  claim result.all_distinct(rider => rider.person)
  claim every later in 0..result.size {
    every earlier in 0..later { result[earlier].life.first <= result[later].life.first }
  }

  @people
    .filter_map(person => Rider { person, life: try person.life(this_year) })
    .sorted_by(rider => (rider.life.first, rider.life.last))
}

pub fn Family.undated(self) -> List<Person> {
  claim every person: Person {
    result.has(person) == (@people.has(person) and not is_dated(person))
  }

  @people.filter(person => person.lacks_a_date())
}

// Those who have both dates, which can't be right.
pub fn Family.misdated(self, this_year: Year) -> List<Person> {
  claim every person: Person {
    result.has(person)
      == (@people.has(person) and is_dated(person) and not has_possible_dates(person, this_year))
  }

  @people.filter(person => not person.lacks_a_date() and person.flaw(this_year) is not none)
}

// Each relative is on a train or in one of the platform's two lists, and nobody is there twice.
pub proof fn everyone_has_one_place(family: Family, this_year: Year) {
  spec riders = family.riders(this_year)
  spec undated = family.undated()
  spec misdated = family.misdated(this_year)
  claim every person in family.people {
    rides = any rider in riders { rider.person == person }
    rides != (undated.has(person) or misdated.has(person))
  }

  claim riders.size + undated.size + misdated.size == family.people.size

  places_add_up(family.people, this_year)
}

proof fn places_add_up(people: [Person], this_year: Year) {
  claim people.size
    == people.count(person => has_train(person, this_year))
      + people.count(person => not is_dated(person))
      + people.count(person => is_dated(person) and not has_possible_dates(person, this_year))

  if people.size > 0 { places_add_up(people[..people.size - 1], this_year) }
}

pub spec fn Family.has_rider(self, person: Person, this_year: Year) -> Bool {
  @people.has(person) and has_train(person, this_year)
}

pub spec fn Family.has_two_of_age(self, this_year: Year) -> Bool {
  any one in @people {
    any other in @people {
      one != other
        and is_of_age(one, @remembering_age, this_year)
        and is_of_age(other, @remembering_age, this_year)
    }
  }
}

// While two are of age, a stand-in is one of them, and not the one who's chosen for the other end.
spec fn Family.may_stand_in(self, person: Person, other_end: Person?, this_year: Year) -> Bool {
  @has_rider(person, this_year)
    and if @has_two_of_age(this_year) {
      is_of_age(person, @remembering_age, this_year) and person != other_end
    }
}

// The ancestor is whoever was chosen, while they have a train, and otherwise the first born of
// those who may stand in.
pub spec fn Family.is_ancestor(self, person: Person, this_year: Year) -> Bool {
  if @chosen_ancestor is some(chosen) and @has_rider(chosen, this_year) { return person == chosen }
  @may_stand_in(person, @chosen_child, this_year) and every other in @people {
    not (@may_stand_in(other, @chosen_child, this_year) and is_older(other, person))
  }
}

// The child is whoever was chosen, while they have a train, and otherwise the last born of those
// who may stand in.
pub spec fn Family.is_child(self, person: Person, this_year: Year) -> Bool {
  if @chosen_child is some(chosen) and @has_rider(chosen, this_year) { return person == chosen }
  @may_stand_in(person, @chosen_ancestor, this_year) and every other in @people {
    not (@may_stand_in(other, @chosen_ancestor, this_year) and is_older(person, other))
  }
}

pub spec fn is_older(person: Person, other: Person) -> Bool {
  person.born is some(born) and other.born is some(other_born) and born < other_born
}

pub fn Family.ends(self, this_year: Year) -> (Person, Person)? {
  claim (result is none) == (@people.count(person => has_train(person, this_year)) < 2)
  claim if result is some((ancestor, child)) {
    @is_ancestor(ancestor, this_year) and @is_child(child, this_year)
  }

  // Until someone's chosen, the story is between two people, even if all were born in one year.
  claim if result is some((ancestor, child))
      and @chosen_ancestor is none
      and @chosen_child is none {
    ancestor != child
  }

  // While two are of age, nobody is at both ends unless they were chosen for both.
  claim if result is some((ancestor, child)) and ancestor == child and @has_two_of_age(this_year) {
    @chosen_ancestor == ancestor and @chosen_child == child
  }

  dated = @by_birth(this_year)
  if dated.size < 2 { return none }
  ancestor = dated.first_where(person => person == @chosen_ancestor)
    else @stand_ins(@chosen_child, this_year).first()
  child = dated.first_where(person => person == @chosen_child)
    else @stand_ins(@chosen_ancestor, this_year).last()
  (try ancestor, try child)
}

pub fn Family.by_birth(self, this_year: Year) -> List<Person> {
  claim every person: Person { result.has(person) == @has_rider(person, this_year) }
  claim result.size == @people.count(person => has_train(person, this_year))
  claim is_in_line(result)

  @riders(this_year).map(rider => rider.person)
}

fn Family.stand_ins(self, other_end: Person?, this_year: Year) -> List<Person> {
  claim every person: Person {
    result.has(person) == @may_stand_in(person, other_end, this_year)
  }

  claim is_in_line(result)

  of_age = @of_age(this_year)
  if of_age.size < 2 { return @by_birth(this_year) }
  of_age.filter(person => person != other_end)
}

fn Family.of_age(self, this_year: Year) -> List<Person> {
  claim every person: Person {
    result.has(person) == (@people.has(person) and is_of_age(person, @remembering_age, this_year))
  }

  claim is_in_line(result)
  claim (result.size >= 2) == @has_two_of_age(this_year)

  terms = Terms { remembering_age: @remembering_age, this_year }
  found = @by_birth(this_year).filter(person => person.story_years(terms) is not none)
  prove if found.size >= 2 {
    @people.has(found[0]) and @people.has(found[1]) and found[0] != found[1]
  }

  found
}

// They're in order of birth, and nobody is there twice.
spec fn is_in_line(line: [Person]) -> Bool {
  every later in 0..line.size {
    every earlier in 0..later {
      line[earlier] != line[later] and not is_older(line[later], line[earlier])
    }
  }
}
