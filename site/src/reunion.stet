// The family that's on the page, which is kept in this browser.
import storage
import widgets/toasts
import ./boarding
import ./calendar
import ./family { Family }
import ./journey
import ./mark { Mark }
import ./person { Person, RememberingAge }
import ./samples

live saved = storage.slot("family", samples.invented)

pub live family = @saved.value
pub live terms = @family.terms(calendar.this_year)
pub live riders = boarding.riders(@family, calendar.this_year)
pub live undated = boarding.undated(@family)
pub live misdated = boarding.misdated(@family, calendar.this_year)

// No pick changes these, so each meeting has its middle year. picking.stet has the years to show.
pub live trip = journey.through(@family, calendar.this_year)
pub live meetings = @trip?.meetings else []

// This edits the newest saved family. It runs `make_change` again if another tab saves meanwhile.
pub fn change<R: Owned>(make_change: pure fn(edit Family) -> R) -> R { @saved.change(make_change) }

pub fn add(person: Person) { @saved.change(it => it.add(person)) }

// Returns how many of them were new.
pub fn add_all(people: [Person]) -> Int {
  @saved.change(it => {
    count_before = it.people.size
    for person in people { it.add(person) }

    it.people.size - count_before
  })
}

pub fn correct(before: Person, after: Person) -> Bool {
  @saved.change(it => it.correct(before, after))
}

pub fn mark(pair: Mark) { @saved.change(it => it.mark(pair)) }

pub fn unmark(pair: Mark) { @saved.change(it => it.unmark(pair)) }

pub fn choose_ancestor(person: Person) { @saved.change(it => it.chosen_ancestor = person) }

pub fn choose_child(person: Person) { @saved.change(it => it.chosen_child = person) }

pub fn set_remembering_age(age: RememberingAge) { @saved.change(it => it.remembering_age = age) }

task report_an_unreadable_family {
  run while @saved.is_unreadable

  toasts.show(
    "The family that's saved in this browser can't be read, so this is the example.",
    kind: :error,
    duration: 0s,
  )
}
