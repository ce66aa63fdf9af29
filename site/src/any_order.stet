// The proof that removals and their Undos, mixed in any order, leave the family as it was, and
// that none reaches into a family that has replaced it.
import ./family { Family }
import ./mark { are_marked }
import ./person { Person }
import ./removals {
  Hideable, Removals, all_swapped, has_mark_between, marks_swapped, shown, shown_people,
}

type Press = remove(Person) | undo(Person, Int)

data Tab { family: Family, removals: Removals }

// `earlier` has any removals from before, whose Undos aren't pressed.
pub proof fn any_order_gives_it_all_back(family: Family, earlier: Removals, presses: [Press]) {
  spec undone = after_all(family, earlier, presses).family
  claim if every person in family.people { undone.people.has(person) } {
    undone.people == family.people and undone.has_choices_of(family) and every one: Person {
      every other: Person {
        are_marked(undone.marks, one, other) == are_marked(family.marks, one, other)
      }
    }
  }

  tab = after_all(family, earlier, presses)
  if tab.family != family and every person in family.people { undone.people.has(person) } {
    nothing_is_left_hidden(tab, family, earlier.next_number)
  }
}

// `next` may be any family at all, even the one that it replaces.
pub proof fn no_undo_reaches_the_next_family(
  family: Family,
  earlier: Removals,
  person: Person,
  next: Family,
) {
  spec tab = Tab { family, removals: earlier }.removed(person).replaced_by(next)
  claim tab.family.without_edition() == next.without_edition()
  claim every other: Person {
    every removal: Int { identical(tab.undone(other, removal).family, tab.family) }
  }
}

fn after_all(family: Family, earlier: Removals, presses: [Press]) -> Tab {
  claim result.family == family or result.stands_for(family, earlier.next_number)

  var tab = Tab { family, removals: earlier }.caught_up()
  for press in presses {
    match press {
      :remove(person) if tab.family.people.has(person) => {
        proof a_removal_only_hides(tab, family, earlier.next_number, person)
        tab = tab.removed(person)
      }
      :undo(person, removal) if removal >= earlier.next_number => {
        proof an_undo_only_shows(tab, family, earlier.next_number, person, removal)
        tab = tab.undone(person, removal)
      }
      else => {}
    }
  }

  tab
}

fn Tab.caught_up(take self) -> Tab {
  @removals.forget_if_replaced(@family)
  @removals.catch_up(@family)
  self
}

fn Tab.removed(take self, person: Person) -> Tab {
  @removals.remove(edit @family, person)
  self
}

fn Tab.undone(take self, person: Person, removal: Int) -> Tab {
  @removals.undo(edit @family, person, removal)
  self
}

fn Tab.replaced_by(take self, next: Family) -> Tab {
  _ = @family.make_way_for(next, copy @family)
  self
}

// The tab's family is what isn't hidden, and `whole` is that with what the removals from `since` on
// have hidden.
spec fn Tab.stands_for(self, whole: Family, since: Int) -> Bool {
  since <= @removals.next_number
    and @removals.edition == @family.edition
    and @family.remembering_age == whole.remembering_age
    and shown_people(@removals.relatives) == @family.people
    and people_there(@removals.relatives, since) == whole.people
    and @shows_marks()
    and @holds_marks(whole, since)
    and shown(@removals.ancestor) == @family.chosen_ancestor
    and shown(@removals.child) == @family.chosen_child
    and @holds_choice(@removals.ancestor, whole.chosen_ancestor, since)
    and @holds_choice(@removals.child, whole.chosen_child, since)
}

spec fn is_there(relative: Hideable, since: Int) -> Bool {
  not relative.is_hidden() or relative.was_removed_since(since)
}

spec fn people_there(relatives: [Hideable], since: Int) -> [Person] {
  relatives.filter(relative => is_there(relative, since)).map(relative => relative.person)
}

spec fn Tab.shows_marks(self) -> Bool {
  every one: Person {
    every other: Person {
      are_marked(@family.marks, one, other)
        == has_mark_between(@removals.marks, Hideable { person: one }, Hideable { person: other })
    }
  }
}

spec fn Tab.holds_marks(self, whole: Family, since: Int) -> Bool {
  every one: Hideable {
    every other: Hideable {
      if is_there(one, since) and is_there(other, since) {
        has_mark_between(@removals.marks, one, other)
          == (@removals.relatives.has(one)
            and @removals.relatives.has(other)
            and are_marked(whole.marks, one.person, other.person))
      }
    }
  }
}

spec fn Tab.holds_choice(self, choice: Hideable?, chosen: Person?, since: Int) -> Bool {
  relative = choice else return chosen is none
  if not is_there(relative, since) { return chosen is none }
  chosen == relative.person and if relative.is_hidden() { @removals.relatives.has(relative) }
}

proof fn a_removal_only_hides(tab: Tab, whole: Family, since: Int, person: Person) {
  require tab.stands_for(whole, since) and tab.family.people.has(person)
  claim tab.removed(person).stands_for(whole, since)

  (before, after) = (Hideable { person }, Hideable { person, removal: tab.removals.next_number })
  a_swap_moves_nobody(tab.removals.relatives, before, after, since)
  hiding_is_removing(tab.removals.relatives, person, tab.removals.next_number)
  next = tab.removed(person)
  prove next.removals.relatives == all_swapped(tab.removals.relatives, before, after)
  prove shown(next.removals.ancestor) == next.family.chosen_ancestor
  prove shown(next.removals.child) == next.family.chosen_child
  prove next.holds_choice(next.removals.ancestor, whole.chosen_ancestor, since)
  prove next.holds_choice(next.removals.child, whole.chosen_child, since)
  caught_up = tab.caught_up().removals
  prove every one: Hideable {
    every other: Hideable {
      has_mark_between(caught_up.marks, one, other)
        == has_mark_between(tab.removals.marks, one, other)
    }
  }

  prove next.removals.marks == marks_swapped(caught_up.marks, before, after)
  prove next.shows_marks()
  prove every one: Hideable {
    every other: Hideable {
      has_mark_between(next.removals.marks, one, other)
        == (one != before
          and other != before
          and has_mark_between(
            tab.removals.marks,
            one.swapped(after, before),
            other.swapped(after, before),
          ))
    }
  }
}

proof fn an_undo_only_shows(tab: Tab, whole: Family, since: Int, person: Person, removal: Int) {
  require tab.stands_for(whole, since) and removal >= since
  claim tab.undone(person, removal).stands_for(whole, since)

  (before, after) = (Hideable { person, removal }, Hideable { person })
  if not tab.removals.relatives.has(before) { return }
  nobody_is_there_twice(tab.removals.relatives, whole, since)
  a_swap_moves_nobody(tab.removals.relatives, before, after, since)
  nobody_is_there_twice(all_swapped(tab.removals.relatives, before, after), whole, since)
  next = tab.undone(person, removal)
  prove not tab.family.people.has(person)
  prove next.removals.relatives == all_swapped(tab.removals.relatives, before, after)
  prove shown_people(next.removals.relatives) == next.family.people
  prove next.holds_marks(whole, since)
  prove next.shows_marks()
}

proof fn nothing_is_left_hidden(tab: Tab, whole: Family, since: Int) {
  require tab.stands_for(whole, since)
  require every person in whole.people { tab.family.people.has(person) }
  claim tab.family.people == whole.people
  claim tab.family.has_choices_of(whole)
  claim every one: Person {
    every other: Person {
      are_marked(tab.family.marks, one, other) == are_marked(whole.marks, one, other)
    }
  }

  nobody_is_there_twice(tab.removals.relatives, whole, since)
  prove every relative in tab.removals.relatives {
    is_there(relative, since) == not relative.is_hidden()
  }
}

proof fn nobody_is_there_twice(relatives: [Hideable], whole: Family, since: Int) {
  require people_there(relatives, since) == whole.people
  claim every one in relatives {
    every other in relatives {
      if is_there(one, since) and is_there(other, since) and one.person == other.person {
        one == other
      }
    }
  }

  claim every relative in relatives {
    if is_there(relative, since) { whole.people.has(relative.person) }
  }

  claim shown_people(relatives).all_distinct(person => person)
}

proof fn a_swap_moves_nobody(relatives: [Hideable], before: Hideable, after: Hideable, since: Int) {
  require before.person == after.person and is_there(before, since) and is_there(after, since)
  claim people_there(all_swapped(relatives, before, after), since) == people_there(relatives, since)

  if relatives.size > 0 {
    a_swap_moves_nobody(relatives[..relatives.size - 1], before, after, since)
  }
}

proof fn hiding_is_removing(relatives: [Hideable], person: Person, removal: Int) {
  claim shown_people(all_swapped(relatives, Hideable { person }, Hideable { person, removal }))
    == shown_people(relatives).filter(other => other != person)

  if relatives.size > 0 {
    hiding_is_removing(relatives[..relatives.size - 1], person, removal)
  }
}
