// Everything that's entered at a reunion: the relatives, who never met, the age, and whose story
// goes to whom.
import json { Json }
import ./mark { Mark, are_marked, never_met }
import ./person { Person, RememberingAge, Terms, Year }

pub const usual_remembering_age = 5

// Names repeat in a family, so a relative is known by their name and dates together.
pub type Family {
  pub readonly people: List<Person> = [],
  pub remembering_age: RememberingAge = usual_remembering_age,
  pub chosen_ancestor: Person? = none,
  pub chosen_child: Person? = none,
  pub readonly marks: List<Mark> = [],
  // Each replacement in this browser has the next number, by which every tab can tell it from an
  // edit.
  pub readonly edition: Int? = none,
}
  // allow(slow-guard): a family has hundreds of people at most.
  claim every later in 0..@people.size {
    every earlier in 0..later { @people[earlier] != @people[later] }
  }
  // allow(slow-guard): marks are made by hand, one at a time.
  claim every mark in @marks {
    @people.has(mark.one) and @people.has(mark.other) and mark.one != mark.other
  }
  // allow(slow-guard): marks are made by hand, one at a time.
  claim every later in 0..@marks.size {
    every earlier in 0..later {
      not @marks[earlier].is_between(@marks[later].one, @marks[later].other)
    }
  }

pub Family is Json

pub fn Family.new(people: [Person] = []) -> Family {
  claim every person: Person { result.people.has(person) == people.has(person) }
  claim if people.all_distinct(person => person) { result.people == people }

  var family = Family {}
  for person in people { family.add(person) }

  family
}

pub fn Family.add(edit self, person: Person) {
  claim @people.has(person)
  claim every other in old @people { @people.has(other) }
  claim every other in @people { other == person or (old @people).has(other) }
  claim @has_choices_of(old self)
  claim @marks == old @marks

  if not @people.has(person) { @people.push(person) }
}

// This does nothing unless they're two different relatives, as when another tab has removed one.
pub fn Family.mark(edit self, mark: Mark) {
  claim @people == old @people and @has_choices_of(old self)
  claim @has_gained([mark], earlier: old @marks)

  is_sound = @people.has(mark.one) and @people.has(mark.other) and mark.one != mark.other
  if is_sound and not @has_mark(mark) { @marks.push(mark) }
}

pub fn Family.unmark(edit self, mark: Mark) {
  claim @people == old @people and @has_choices_of(old self)
  claim every one: Person {
    every other: Person {
      are_marked(@marks, one, other)
        == (are_marked(old @marks, one, other) and not mark.is_between(one, other))
    }
  }

  @marks.retain(kept => not kept.is_between(mark.one, mark.other))
}

fn Family.mark_all(edit self, marks: [Mark]) {
  claim @people == old @people and @has_choices_of(old self)
  claim @has_gained(marks, earlier: old @marks)
  claim never panics

  for mark in marks { @mark(mark) }
}

// It has the `earlier` marks, those of `added` that are between two of its people, and no others.
spec fn Family.has_gained(self, added: [Mark], earlier: [Mark]) -> Bool {
  every one: Person {
    every other: Person {
      are_marked(@marks, one, other)
        == (are_marked(earlier, one, other)
          or (are_marked(added, one, other) and @has_both(one, other)))
    }
  }
}

spec fn Family.has_both(self, one: Person, other: Person) -> Bool {
  one != other and @people.has(one) and @people.has(other)
}

pub fn Family.remove(edit self, person: Person) {
  claim @people == (old @people).filter(other => other != person)
  claim @remembering_age == old @remembering_age
  claim @chosen_ancestor == handed_on(old @chosen_ancestor, person, none)
  claim @chosen_child == handed_on(old @chosen_child, person, none)
  claim @marks == (old @marks).filter(mark => mark.one != person and mark.other != person)

  @marks.retain(mark => not mark.has(person))
  @people.retain(other => other != person)
  if @chosen_ancestor == person { @chosen_ancestor = none }
  if @chosen_child == person { @chosen_child = none }
}

// Takes these people and marks in place of its own, as an Undo has worked them out.
pub fn Family.refill(edit self, people: [Person], marks: [Mark]) {
  claim @has_choices_of(old self) and @edition == old @edition
  claim every person: Person { @people.has(person) == people.has(person) }
  claim @has_gained(marks, earlier: [])

  // The order is kept too, since it settles ties between chains.
  claim if people.all_distinct(person => person) { @people == people }

  @marks.clear()
  @people = Family(people).people
  @mark_all(marks)
}

// A corrected relative keeps their marks, and their part as the ancestor or the child. Returns
// false if they're no longer there to correct.
pub fn Family.correct(edit self, before: Person, after: Person) -> Bool {
  claim result == (old @people).has(before)
  claim if not result { identical(self, old self) }
  claim if result {
    every other: Person {
      @people.has(other) == (other == after or (other != before and (old @people).has(other)))
    }
  }

  claim @remembering_age == old @remembering_age
  claim if result {
    @chosen_ancestor == handed_on(old @chosen_ancestor, before, after)
  }

  claim if result { @chosen_child == handed_on(old @chosen_child, before, after) }

  // Their marks follow them, and no other is made or lost.
  claim if result {
    every one: Person {
      every other: Person {
        are_marked(@marks, one, other)
          == (one != other and any mark in old @marks {
            pair = (handed_on(mark.one, before, after), handed_on(mark.other, before, after))
            (pair.0 == one and pair.1 == other) or (pair.0 == other and pair.1 == one)
          })
      }
    }
  }

  // However out of date a correction is, it never makes two relatives of one.
  claim @people.size <= (old @people).size

  index = @people.find(before) else return false
  if @chosen_ancestor == before { @chosen_ancestor = after }
  if @chosen_child == before { @chosen_child = after }

  // The marks are made afresh, since a correction can make one relative of two.
  marks = @marks.map(mark => mark.corrected(before, after))
  @marks.clear()
  if not @people.has(after) { @people[index] = after } else if before != after { @remove(before) }
  @mark_all(marks)

  true
}

// `forgettable` is the family that the user has agreed to lose. Returns whether it went ahead.
pub fn Family.make_way_for(edit self, next: Family, forgettable: Family) -> Bool {
  claim identical(self, if result { Family { ..next, edition: @edition } } else { old self })
  claim if result { @edition == (old @edition else 0) + 1 }
  claim if (old @people) == forgettable.people and (old @marks) == forgettable.marks { result }

  // Nobody is lost without that agreement, and nor is any mark.
  claim every person in old @people { @people.has(person) or forgettable.people.has(person) }
  claim every mark in old @marks {
    are_marked(@marks, mark.one, mark.other) or are_marked(forgettable.marks, mark.one, mark.other)
  }

  if @people.any(person => not next.people.has(person) and not forgettable.people.has(person)) {
    return false
  }

  if @marks.any(mark => not next.has_mark(mark) and not forgettable.has_mark(mark)) { return false }

  self = Family { ..next, edition: (@edition else 0) + 1 }
  true
}

// Claims use this too, so it has a claim of its own.
pub fn Family.terms(self, this_year: Year) -> Terms {
  claim result.remembering_age == @remembering_age and result.this_year == this_year

  Terms { remembering_age: @remembering_age, this_year }
}

pub fn Family.without_edition(self) -> Family { Family { ..self, edition: none } }

pub fn Family.has_mark(self, mark: Mark) -> Bool { never_met(@marks, mark.one, mark.other) }

pub spec fn Family.has_choices_of(self, other: Family) -> Bool {
  @remembering_age == other.remembering_age
    and @chosen_ancestor == other.chosen_ancestor
    and @chosen_child == other.chosen_child
}

// Who has a part on the ticket once `leaver` has made way for `successor`.
spec fn handed_on(chosen: Person?, leaver: Person, successor: Person?) -> Person? {
  if chosen == leaver { successor } else { chosen }
}
