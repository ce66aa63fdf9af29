// The family that's on the page, which is kept in this browser.
import locale
import storage
import widgets/dialog
import widgets/toasts
import ./family { Family }
import ./journey
import ./mark { Mark }
import ./person { Person, RememberingAge, Terms, Year }
import ./removals { Removals }
import ./samples
import ./wording

live saved = storage.slot("family", samples.invented)

// Each tab keeps its own removals, for Undo to take back.
var removals = Removals()
var people_last_seen = List<Person>()

pub var this_year = current_year()
pub live family = @saved.value
pub live terms = Terms { remembering_age: @family.remembering_age, this_year: @this_year }
pub live riders = @family.riders(@this_year)
pub live undated = @family.undated()
pub live misdated = @family.misdated(@this_year)
pub live trip = journey.through(@family, @this_year)
pub live meetings = @trip?.meetings else []

pub fn place_by_birth(person: Person) -> Int {
  @riders.find_where(rider => rider.person == person) else panic("a chain has only riders in it")
}

pub fn add(person: Person) { @saved.change(it => it.add(person)) }

// Returns how many of them were new.
pub fn add_all(people: [Person]) -> Int {
  @saved.change(it => {
    count_before = it.people.size
    for person in people { it.add(person) }

    it.people.size - count_before
  })
}

pub fn correct(before: Person, after: Person) -> Bool {
  @saved.change(it => it.correct(before, after))
}

pub fn mark(pair: Mark) { @saved.change(it => it.mark(pair)) }

pub fn unmark(pair: Mark) { @saved.change(it => it.unmark(pair)) }

pub fn remove(person: Person) {
  earlier = copy @removals
  @removals = @saved.change(it => {
    var later = copy earlier
    later.remove(edit it, person)
    later
  })

  // A tab that was asleep may only now have seen that the family was replaced.
  if @removals.edition != earlier.edition { offer_undo.stop() }
  offer_undo(person, earlier.count)
}

action offer_undo(person: Person, removal: Int) {
  overlap if running

  if not await toasts.show_with_button("{person.shown_name()} was removed.", "Undo") { return }
  earlier = copy @removals
  @removals = @saved.change(it => {
    var later = copy earlier
    later.undo(edit it, person, removal)
    later
  })
}

// This watches the edition, so that it also sees another tab replace the family.
task withdraw_every_undo {
  run while @removals.edition != @family.edition

  offer_undo.stop()
}

// This watches the list, so that it also sees the corrections that other tabs make.
task follow_corrections {
  restart on @family.people

  if @family.correction_since(@people_last_seen) is some((before, after)) {
    @removals.correct(before, after)
  }

  @people_last_seen = @family.people
}

// Asks first if that would lose anyone's work, and again if another tab adds to it meanwhile.
// Returns whether it went ahead.
pub fn replace_family(next: Family) -> Bool {
  loop {
    asked_about = copy @family
    if not await may_replace(asked_about, next) { return false }
    if @saved.change(it => it.make_way_for(next, asked_about)) { return true }
  }
}

fn may_replace(current: Family, next: Family) -> Bool {
  loses_someone = current.people.any(person => not next.people.has(person))
  people_lost = if loses_someone and not samples.is_sample(current) {
    current.people.size
  } else {
    0
  }

  marks_lost = current.marks.count(mark => not next.has_mark(mark))
  if people_lost == 0 and marks_lost == 0 { return true }
  await dialog.confirm(
    "Replace this family?",
    detail: wording.before_replacing(people_lost, marks_lost),
    accept: "Replace them",
    decline: "Keep them",
    is_destructive: true,
  )
}

pub fn choose_ancestor(person: Person) { @saved.change(it => it.chosen_ancestor = person) }

pub fn choose_child(person: Person) { @saved.change(it => it.chosen_child = person) }

pub fn set_remembering_age(age: RememberingAge) { @saved.change(it => it.remembering_age = age) }

task report_an_unreadable_family {
  run while @saved.is_unreadable

  toasts.show(
    "The family that's saved in this browser can't be read, so this is the example.",
    kind: :error,
    duration: 0s,
  )
}

// A reunion may well run past midnight on New Year's Eve.
task follow_the_calendar {
  loop {
    await sleep(10m)
    @this_year = current_year()
  }
}

fn current_year() -> Year {
  today = locale.local_date(Clock.now()) else panic("a browser knows its own time zone")
  Year(today.year)
}
