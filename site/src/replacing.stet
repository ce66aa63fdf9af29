// Putting another family in place of this one, and the question that comes before it.
import widgets/dialog
import ./family { Family }
import ./reunion
import ./samples
import ./wording

// Asks first if that would lose anyone's work, and again if another tab adds to it meanwhile.
// Returns whether it went ahead.
pub fn replace_family(next: Family) -> Bool {
  loop {
    asked_about = copy reunion.family
    if not await may_replace(asked_about, next) { return false }
    if reunion.change(it => it.make_way_for(next, asked_about)) { return true }
  }
}

fn may_replace(current: Family, next: Family) -> Bool {
  loses_someone = current.people.any(person => not next.people.has(person))
  people_lost = if loses_someone and not samples.is_sample(current) {
    current.people.size
  } else {
    0
  }

  marks_lost = current.marks.count(mark => not next.has_mark(mark))
  if people_lost == 0 and marks_lost == 0 { return true }
  await dialog.confirm(
    "Replace this family?",
    detail: wording.before_replacing(people_lost, marks_lost),
    accept: "Replace them",
    decline: "Keep them",
    is_destructive: true,
  )
}
