// Removing a relative, and the toast that offers to undo it. removals.stet has the rules.
import widgets/toasts
import ./family { Family }
import ./person { Person }
import ./removals { Removals, correction_between }
import ./reunion

// Each tab keeps its own removals, and they aren't saved.
var removals = Removals()
var people_last_seen = List<Person>()

pub fn remove_and_offer(person: Person) {
  (edition, number) = (@removals.edition, @removals.next_number)
  change_both((record, family) => record.remove(edit family, person))

  // A tab that was asleep may only now have seen that the family was replaced.
  if @removals.edition != edition { offer.stop() }
  offer(person, number)
}

action offer(person: Person, number: Int) {
  overlap if running

  if await toasts.show_with_button("{person.shown_name()} was removed.", "Undo") {
    change_both((record, family) => record.undo(edit family, person, number))
  }
}

// A change to the family is run again if another tab saves meanwhile, so it can't use a var. Each
// run starts from its own copy of the removals, and only the last run's is kept.
fn change_both(make_change: pure fn(edit Removals, edit Family)) {
  earlier = copy @removals
  @removals = reunion.change(family => {
    var later = copy earlier
    make_change(edit later, edit family)
    later
  })
}

// This watches the edition, so that it also sees another tab replace the family.
task withdraw_every_offer {
  run while @removals.edition != reunion.family.edition

  offer.stop()
}

// This watches the list, so that it also sees the corrections that other tabs make.
task follow_corrections {
  restart on reunion.family.people

  if correction_between(@people_last_seen, reunion.family.people) is some((before, after)) {
    @removals.correct(before, after)
  }

  @people_last_seen = reunion.family.people
}
