// What Undo needs: the family as it would be without its removals, each of which only hides what it
// took. So they can be taken back in any order, as any_order.stet proves.
import ./family { Family }
import ./mark { Mark, are_marked }
import ./person { Person }

// A Person, and the number of the removal that hides them, if any. That number tells them from
// anyone who's typed in afresh with the same name and dates.
pub data Hideable { person: Person, removal: Int? = none }

// A Mark that's hidden while either of its people is.
pub data HideableMark { one: Hideable, other: Hideable }

// What isn't hidden here may be out of date, so a removal and an Undo both begin by catching up.
pub type Removals {
  pub readonly relatives: List<Hideable> = [],
  pub readonly marks: List<HideableMark> = [],
  pub readonly ancestor: Hideable? = none,
  pub readonly child: Hideable? = none,
  pub readonly next_number: Int = 0,
  pub readonly edition: Int? = none,
}
  // The next removal's number is on nothing yet.
  claim every relative in @relatives { not relative.was_removed_since(@next_number) }
  claim every mark in @marks {
    not mark.one.was_removed_since(@next_number) and not mark.other.was_removed_since(@next_number)
  }
  claim if @ancestor is some(relative) { not relative.was_removed_since(@next_number) }
  claim if @child is some(relative) { not relative.was_removed_since(@next_number) }

pub fn Removals.new() -> Removals { Removals {} }

spec fn Removals.can_undo(self, family: Family, person: Person, removal: Int) -> Bool {
  @edition == family.edition and @relatives.has(Hideable { person, removal })
}

// The marks that wait for other Undos are those of `earlier`, but any that was with `before` is now
// with `after`.
spec fn Removals.keeps_waiting_marks(
  self,
  earlier: Removals,
  before: Hideable,
  after: Hideable,
) -> Bool {
  every waiting: Hideable {
    every other: Hideable {
      if waiting.removal is not none and waiting != before and waiting != after {
        has_mark_between(@marks, waiting, other)
          == ((other != before and has_mark_between(earlier.marks, waiting, other))
            or (other == after and has_mark_between(earlier.marks, waiting, before)))
      }
    }
  }
}

// The removal takes `next_number`, by which it can be undone.
pub fn Removals.remove(edit self, edit family: Family, person: Person) {
  claim family.people == (old family).people.filter(other => other != person)
  claim every one: Person {
    every other: Person {
      are_marked(family.marks, one, other)
        == (one != person and other != person and are_marked((old family).marks, one, other))
    }
  }

  claim every other: Person {
    every removal: Int {
      @can_undo(family, other, removal)
        == if removal == old @next_number {
          other == person and (old family).people.has(person)
        } else {
          (old self).can_undo(old family, other, removal)
        }
    }
  }

  // The marks that it drops wait for its Undo, and no others join them from the family.
  spec removed = Hideable { person, removal: old @next_number }
  claim every other: Person {
    has_mark_between(@marks, removed, Hideable { person: other })
      == are_marked((old family).marks, person, other)
  }

  claim if old @edition == family.edition {
    @keeps_waiting_marks(old self, Hideable { person }, removed)
  }

  @forget_if_replaced(family)
  @catch_up(family)
  @next_number += 1
  @swap(Hideable { person }, Hideable { person, removal: @next_number - 1 })
  family.remove(person)
}

pub fn Removals.undo(edit self, edit family: Family, person: Person, removal: Int) {
  spec is_due = (old self).can_undo(old family, person, removal)
  spec had = Hideable { person, removal }
  claim if not is_due { identical(family, old family) and identical(self, old self) }

  // It adds the relative who was removed and nobody else, loses nobody, and uses up no other Undo.
  claim every other: Person {
    family.people.has(other) == ((is_due and other == person) or (old family).people.has(other))
  }

  claim every other: Person {
    every number: Int {
      @can_undo(family, other, number)
        == ((old self).can_undo(old family, other, number)
          and not (other == person and number == removal))
    }
  }

  // It loses no mark, and any that it adds is theirs.
  claim every one: Person {
    every other: Person {
      if are_marked((old family).marks, one, other) {
        are_marked(family.marks, one, other)
      } else if are_marked(family.marks, one, other) {
        one == person or other == person
      }
    }
  }

  // It adds just the marks that were waiting for it, with those who are listed. A mark with someone
  // who's still removed goes on waiting, for their Undo.
  claim if is_due {
    every other: Person {
      are_marked(family.marks, person, other)
        == (are_marked((old family).marks, person, other)
          or (other != person
            and (old family).people.has(other)
            and has_mark_between(old @marks, had, Hideable { person: other })))
    }
  }

  claim if is_due { @keeps_waiting_marks(old self, had, Hideable { person }) }

  // It overrides no choice, and gives nobody a part on the ticket that they didn't have.
  spec before = old family
  claim family.remembering_age == before.remembering_age
  claim family.chosen_ancestor == before.chosen_ancestor
    or (before.chosen_ancestor is none
      and old @ancestor == had
      and family.chosen_ancestor == person)
  claim family.chosen_child == before.chosen_child
    or (before.chosen_child is none and old @child == had and family.chosen_child == person)

  removed = Hideable { person, removal }
  if @edition != family.edition or not @relatives.has(removed) { return }
  @catch_up(family)

  // The same name and dates are one relative, so if they've been typed in again, they stay there.
  if family.people.has(person) { @relatives.retain(relative => relative != removed) }
  @swap(removed, Hideable { person })

  family.refill(shown_people(@relatives), @shown_marks())
  (family.chosen_ancestor, family.chosen_child) = (shown(@ancestor), shown(@child))
}

// A hidden mark follows a correction to its other person.
pub fn Removals.correct(edit self, before: Person, after: Person) {
  claim @keeps_waiting_marks(old self, Hideable { person: before }, Hideable { person: after })

  @swap(Hideable { person: before }, Hideable { person: after })
}

// A correction leaves a relative in their place, so it shows as a list that differs in just one.
// This gives them as they were, and as they are.
pub fn correction_between(earlier: [Person], later: [Person]) -> (Person, Person)? {
  if earlier.size != later.size { return none }
  places = List.filled_by(earlier.size, place => (earlier[place], later[place]))
  [changed] = places.filter(((before, after)) => before != after) else return none
  changed
}

pub fn Removals.forget_if_replaced(edit self, family: Family) {
  if @edition != family.edition {
    self = Removals { next_number: @next_number, edition: family.edition }
  }
}

fn Removals.swap(edit self, before: Hideable, after: Hideable) {
  proved require not after.was_removed_since(@next_number)

  @relatives = all_swapped(@relatives, before, after)
  @marks = marks_swapped(@marks, before, after)
  if @ancestor == before { @ancestor = after }
  if @child == before { @child = after }
}

pub fn all_swapped(relatives: [Hideable], before: Hideable, after: Hideable) -> List<Hideable> {
  claim every relative: Hideable {
    result.has(relative)
      == ((relative != before and relatives.has(relative))
        or (relative == after and relatives.has(before)))
  }

  relatives.map(relative => relative.swapped(before, after))
}

pub fn marks_swapped(
  marks: [HideableMark],
  before: Hideable,
  after: Hideable,
) -> List<HideableMark> {
  claim every one: Hideable {
    every other: Hideable {
      has_mark_between(result, one, other)
        == if before == after {
          has_mark_between(marks, one, other)
        } else {
          one != before
            and other != before
            and (has_mark_between(marks, one, other)
              or (one == after and has_mark_between(marks, before, other))
              or (other == after and has_mark_between(marks, one, before))
              or (one == after and other == after and has_mark_between(marks, before, before)))
        }
    }
  }

  marks.map(mark => mark.swapped(before, after))
}

pub fn Removals.catch_up(edit self, family: Family) {
  claim every relative: Hideable {
    @relatives.has(relative)
      == if relative.is_hidden() {
        (old @relatives).has(relative)
      } else {
        family.people.has(relative.person)
      }
  }

  claim every one: Hideable {
    every other: Hideable {
      has_mark_between(@marks, one, other)
        == if one.is_hidden() or other.is_hidden() {
          has_mark_between(old @marks, one, other)
        } else {
          are_marked(family.marks, one.person, other.person)
        }
    }
  }

  claim shown_people(@relatives) == family.people
  claim if shown_people(old @relatives) == family.people { @relatives == old @relatives }
  claim @ancestor == latest_choice(family.chosen_ancestor, old @ancestor)
  claim @child == latest_choice(family.chosen_child, old @child)
  claim @next_number == old @next_number and @edition == old @edition

  relatives = family.people.map(person => Hideable { person })
  marks = family.marks.map(mark => HideableMark {
    one: Hideable { person: mark.one },
    other: Hideable { person: mark.other },
  })

  @relatives = with_hidden(relatives, @relatives, relative => relative.is_hidden())
  @marks = with_hidden(marks, @marks, mark => mark.is_hidden())
  @ancestor = latest_choice(family.chosen_ancestor, @ancestor)
  @child = latest_choice(family.chosen_child, @child)
}

// Gives `current`, with each hidden item of `earlier` in its old place. The place matters, since
// the list's order settles ties between chains.
fn with_hidden<T: Equal + Copy>(current: [T], earlier: [T], is_hidden: fn(T) -> Bool) -> List<T> {
  proved require every item in current { not is_hidden(item) }
  claim every item: T {
    result.has(item) == (current.has(item) or (is_hidden(item) and earlier.has(item)))
  }

  claim result.filter(item => not is_hidden(item)) == current
  claim if current == earlier.filter(item => not is_hidden(item)) { result == earlier }

  var all = List<T>(), used = 0
  for at, item in earlier {
    invariant all.filter(kept => not is_hidden(kept)) == current[..used]
    invariant every kept: T {
      all.has(kept) == (current[..used].has(kept) or (is_hidden(kept) and earlier[..at].has(kept)))
    }

    invariant if current == earlier.filter(kept => not is_hidden(kept)) { all == earlier[..at] }

    proof filter_join(earlier[..at], earlier[at..], kept => not is_hidden(kept))
    if is_hidden(item) {
      all.push(item)
    } else if used < current.size and current.has(item) {
      all.push(current[used])
      used += 1
    }
  }

  all + current[used..]
}

// A removed relative keeps their part on the ticket until someone else is chosen for it.
fn latest_choice(chosen: Person?, earlier: Hideable?) -> Hideable? {
  if chosen is some(person) { return Hideable { person } }
  if earlier is some(relative) and relative.is_hidden() { relative } else { none }
}

pub fn shown_people(relatives: [Hideable]) -> List<Person> {
  claim every person: Person { result.has(person) == relatives.has(Hideable { person }) }

  relatives.filter(relative => not relative.is_hidden()).map(relative => relative.person)
}

fn Removals.shown_marks(self) -> List<Mark> {
  claim every one: Person {
    every other: Person {
      are_marked(result, one, other)
        == has_mark_between(@marks, Hideable { person: one }, Hideable { person: other })
    }
  }

  @marks.filter(mark => not mark.is_hidden()).map(mark => mark.shown())
}

pub spec fn has_mark_between(marks: [HideableMark], one: Hideable, other: Hideable) -> Bool {
  marks.has(HideableMark { one, other }) or marks.has(HideableMark { one: other, other: one })
}

pub fn shown(choice: Hideable?) -> Person? {
  if choice is some(relative) and not relative.is_hidden() { relative.person } else { none }
}

pub fn Hideable.is_hidden(self) -> Bool { @removal is not none }

pub spec fn Hideable.was_removed_since(self, since: Int) -> Bool {
  @removal is some(number) and number >= since
}

pub fn Hideable.swapped(self, before: Hideable, after: Hideable) -> Hideable {
  if self == before { after } else { self }
}

fn HideableMark.is_hidden(self) -> Bool { @one.is_hidden() or @other.is_hidden() }

fn HideableMark.swapped(self, before: Hideable, after: Hideable) -> HideableMark {
  HideableMark { one: @one.swapped(before, after), other: @other.swapped(before, after) }
}

fn HideableMark.shown(self) -> Mark { Mark { one: @one.person, other: @other.person } }
