// What the page says about a journey, and about losing a family.
import ./journey { Journey, Meeting, Outcome }
import ./notice { Notice, Replacement }
import ./person { Person, Terms }
import ./route { Leg }
import ./span { Span }

pub const only_a_link_keeps_marks = "Only a link keeps “never met” marks."

pub fn headline(trip: Journey) -> Text {
  match trip.outcome {
    :arrived => trip.meetings.size.with_noun("handshake", "handshakes")
    :same_person => "No handshake needed"
    :too_young(_) => "Too young for stories"
    :backward => "No trains run backward"
    :gap(gap) => "The story is lost in {gap.lost_in}"
    :missed(_) => "A missed connection"
  }
}

pub fn explanation(trip: Journey, remembering_age: Int, people: [Person]) -> Text {
  (ancestor, child) = (trip.ancestor.name_among(people), trip.child.name_among(people))
  match trip.outcome {
    :arrived => who_carried_it(trip, people)
    :same_person => "{ancestor} already has the story. Choose two different people."
    :too_young(person) => why_too_young(person, remembering_age, people)
    :backward => "{child} died before {ancestor} was old enough to tell it."
    :gap(gap) =>
      "{gap.keeper.name_among(people)} died that year, and nobody after was old enough until "
        + "{gap.resumes_in}. Look for a relative who was born by {gap.lost_in - remembering_age} "
        + "and lived past {gap.lost_in}."
    :missed(miss) => "{miss.teller.name_among(people)} could have had the story in time to tell "
      + "{miss.listener.name_among(people)}, but they never met."
  }
}

pub fn without_marks(count: Int) -> Text {
  "It would take {count.with_noun("handshake", "handshakes")} without the marks."
}

pub fn about_stand_ins(said: Notice, people: [Person]) -> List<Text> {
  var sentences = List<Text>()
  if said.ancestor is some(replaced) { sentences.push(who_stands_in(replaced, "ancestor", people)) }
  if said.child is some(replaced) { sentences.push(who_stands_in(replaced, "child", people)) }

  passed_over = [said.too_young_for_ancestor, said.too_young_for_child]
  names = passed_over.filter_map(person => person?.name_among(people))
  if not names.is_empty() {
    verb = if names.size == 1 { "is" } else { "are" }
    sentences.push("{listed(names)} {verb} too young to stand in.")
  }

  sentences
}

pub fn commentary(leg: Leg, has_ended: Bool, outcome: Outcome?, people: [Person]) -> Text {
  (teller, listener, year) = (leg.from.holder, leg.to.holder, leg.year())
  match (leg.is_handoff(), has_ended) {
    (true, true) => "The story reaches {listener.name_among(people)}, aged {listener.age_in(year)}."
    (true, false) => telling(teller, listener, year, people)
    (false, true) if outcome is some(:missed(miss)) =>
      "{teller.name_among(people)} never met {miss.listener.name_among(people)}."
    (false, true) => "The story ends with {teller.name_among(people)}."
    (false, false) => "{with_age(teller, year, people)}, carries the story."
  }
}

pub fn telling(teller: Person, listener: Person, year: Int, people: [Person]) -> Text {
  "{with_age(teller, year, people)}, tells {with_age(listener, year, people)}."
}

pub fn leeway(offered: Span) -> Text {
  if offered.year_count() == 1 { return "A close call: no other year would do." }
  "Any of {offered.year_count()} years would do, from {offered.first} to {offered.last}."
}

// If the two cards have a year in common, the years alone don't put them in order.
pub fn proviso(heard_in: Span, told: Meeting, people: [Person]) -> Text? {
  if heard_in.shared_with(told.offered) is none { return none }
  "{told.teller.name_among(people)} must have heard it first."
}

// A train's label, beside the one that's spotlit.
pub fn in_common(shared: Span?, never_met: Bool) -> Text? {
  years = shared else return if never_met { "never met" } else { none }
  count = years.year_count().with_noun("shared year", "shared years")
  if never_met { "{count}, never met" } else { count }
}

pub fn part_in_story(person: Person, meetings: [Meeting], terms: Terms, people: [Person]) -> Text {
  if person.lacks_a_date() { return "Left out: dates unknown" }
  if person.flaw(terms.this_year) is not none { return "Left out: dates can't be right" }
  if person.story_years(terms) is none { return "Left out: too young" }
  heard = meetings.first_where(meeting => meeting.listener == person)
  told = meetings.first_where(meeting => meeting.teller == person)
  match (heard?.teller, told?.listener) {
    (some(teller), some(listener)) =>
      "Hears it from {teller.name_among(people)}, and tells {listener.name_among(people)}"
    (some(teller), none) => "Hears it from {teller.name_among(people)}"
    (none, some(listener)) => "Tells {listener.name_among(people)}"
    (none, none) => "Rides alongside"
  }
}

pub fn before_replacing(people_lost: Int, marks_lost: Int) -> Text {
  var lost = List<Text>()
  if people_lost > 0 {
    lost.push("The {people_lost.with_noun("relative", "relatives")}")
  }

  if marks_lost > 0 {
    lost.push(marks_lost.with_noun("“never met” mark", "“never met” marks"))
  }

  remedy = if marks_lost > 0 { "save a link to this family" } else { "download the list" }
  "{listed(lost)} on this page will be forgotten. To keep a copy, {remedy} first. {only_a_link_keeps_marks}"
}

fn with_age(person: Person, year: Int, people: [Person]) -> Text {
  "{person.name_among(people)}, {person.age_in(year)}"
}

fn who_carried_it(trip: Journey, people: [Person]) -> Text {
  (ancestor, child) = (trip.ancestor.name_among(people), trip.child.name_among(people))
  between = trip.meetings[1..].map(meeting => meeting.teller.name_among(people))
  if between.is_empty() { return "{ancestor} could have told {child} in person." }

  years_apart = trip.child.birth_year() - trip.ancestor.birth_year()
  "A story from {ancestor} could have reached {child}, born {how_much_later(years_apart)}, "
    + "through {listed(between)}."
}

// A detour can need go-betweens even to reach someone older.
fn how_much_later(years: Int) -> Text {
  if years == 0 { return "the same year" }
  "{years.abs().with_noun("year", "years")} {if years > 0 { "later" } else { "earlier" }}"
}

fn who_stands_in(replaced: Replacement, part: Str, people: [Person]) -> Text {
  reason = match replaced.reason {
    :undated => "their dates are unknown"
    :misdated => "their dates can't be right"
    :not_listed => "they aren't on the passenger list"
  }

  "{replaced.chosen.name_among(people)} was chosen as the {part}, but {reason}, "
    + "so {replaced.stand_in.name_among(people)} stands in."
}

fn why_too_young(person: Person, remembering_age: Int, people: [Person]) -> Text {
  if person.fate is :living and person.born is some(born) {
    "{person.name_among(people)} won't turn {remembering_age} until {born + remembering_age}."
  } else {
    "{person.name_among(people)} died before the age of {remembering_age}."
  }
}

fn listed(names: [Text]) -> Text {
  if names.size < 2 { return names.join("") }
  "{names[..names.size - 1].join(", ")} and {names[names.size - 1]}"
}
