// A relative, and the years in which they could hear or tell a story.
import json { Json }
import ./direction { isolated }
import ./span { Span }

pub const oldest_remembering_age = 18

// Nobody is known to have lived past 122, so a longer life is a mistake.
const longest_life = 125

pub type Year = Int where 1 <= it <= 9999
pub type RememberingAge = Int where 0 <= it <= oldest_remembering_age

// Someone who's still living has no year of death, but their dates aren't unknown.
pub type Fate = living | died(Year) | unknown

pub data Person { name: Text, born: Year?, fate: Fate }
pub Person is Json

// What decides who can take part in a handoff, besides their own dates.
pub data Terms { remembering_age: RememberingAge, this_year: Year }

// Why someone's dates can't be right.
pub type Flaw = in_the_future(Year) | died_before_birth | too_old(Int)

pub spec fn is_dated(person: Person) -> Bool {
  person.born is not none and person.fate is not :unknown
}

// Of the years that are given, none is still to come, and they make a life of 0 to 125 years.
pub spec fn has_possible_dates(person: Person, this_year: Year) -> Bool {
  match (person.born, person.fate) {
    (some(born), :died(died)) => died <= this_year and 0 <= died - born <= 125
    (some(born), :living) => 0 <= this_year - born <= 125
    (some(born), :unknown) => born <= this_year
    (none, :died(died)) => died <= this_year
    (none, _) => true
  }
}

pub spec fn has_train(person: Person, this_year: Year) -> Bool {
  is_dated(person) and has_possible_dates(person, this_year)
}

pub spec fn is_known_alive(person: Person, this_year: Year, year: Int) -> Bool {
  born = person.born else return false
  has_train(person, this_year)
    and born <= year <= this_year
    and (if person.fate is :died(died) { year <= died })
}

// The rule as the brief gives it: in this year, the person is known to be alive and old enough.
pub spec fn can_take_part(person: Person, terms: Terms, year: Int) -> Bool {
  born = person.born else return false
  is_known_alive(person, terms.this_year, year) and year - born >= terms.remembering_age
}

// They have a train, and had reached the remembering age by this year or by their death.
pub spec fn is_of_age(person: Person, remembering_age: Int, this_year: Year) -> Bool {
  person.born is some(born) and is_known_alive(person, this_year, born + remembering_age)
}

pub fn Person.flaw(self, this_year: Year) -> Flaw? {
  claim (result is none) == has_possible_dates(self, this_year)
  claim match result {
    none => true
    some(:in_the_future(year)) => year > this_year and (@born == year or @fate == :died(year))
    some(:died_before_birth) => @born is some(born) and @fate is :died(died) and died < born
    some(:too_old(years)) => years > 125
      and @born is some(born)
      and born + years == if @fate is :died(died) { died } else { this_year }
  }

  if @born is some(born) and born > this_year { return :in_the_future(born) }
  last = try @last_year(this_year)
  if last > this_year { return :in_the_future(last) }
  age = last - try @born
  if age < 0 { return :died_before_birth }
  if age > longest_life { :too_old(age) } else { none }
}

pub fn Flaw.message(self) -> Text {
  match self {
    :in_the_future(year) => "{year} hasn't come yet."
    :died_before_birth => "The year of death is before the year of birth."
    :too_old(age) => "That would make them {age} years old. Check the years."
  }
}

pub fn Person.lacks_a_date(self) -> Bool { @born is none or @fate is :unknown }

fn Person.last_year(self, this_year: Year) -> Year? {
  match @fate {
    :living => this_year
    :died(died) => died
    :unknown => none
  }
}

// The years that they've lived so far, or none if their dates are unknown or can't be right. The
// forms refuse a flaw, but a link or a saved family can still hold one.
pub fn Person.life(self, this_year: Year) -> Span? {
  claim (result is not none) == has_train(self, this_year)
  claim every year: Int {
    (result is some(years) and years.has(year)) == is_known_alive(self, this_year, year)
  }

  if @flaw(this_year) is not none { return none }
  Span { first: try @born, last: try @last_year(this_year) }
}

pub fn Person.story_years(self, terms: Terms) -> Span? {
  claim every year: Int {
    (result is some(years) and years.has(year)) == can_take_part(self, terms, year)
  }

  life = try @life(terms.this_year)
  Span.between(life.first + terms.remembering_age, life.last)
}

// The years in which a story could pass between the two.
pub fn Person.years_shared_with(self, other: Person, terms: Terms) -> Span? {
  claim every year: Int {
    (result is some(years) and years.has(year))
      == (can_take_part(self, terms, year) and can_take_part(other, terms, year))
  }

  (try @story_years(terms)).shared_with(try other.story_years(terms))
}

pub fn Person.birth_year(self) -> Int {
  @born else panic("this is only asked of someone who has a train")
}

// The age that they turn in that year.
pub fn Person.age_in(self, year: Int) -> Int { year - @birth_year() }

pub fn Person.dates(self) -> Text {
  born = @born.map(year => "{year}") else "?"
  match @fate {
    :living => "b. {born}"
    :died(died) => "{born}–{died}"
    :unknown => "{born}–?"
  }
}

pub fn Person.has_namesake(self, people: [Person]) -> Bool {
  people.any(other => other.name == @name and other != self)
}

// A sentence never has the bare name, which could reorder the words round it.
pub fn Person.shown_name(self) -> Text { isolated(@name) }

// What a sentence calls them.
pub fn Person.name_among(self, people: [Person]) -> Text {
  if @has_namesake(people) { "{@shown_name()} ({@dates()})" } else { @shown_name() }
}
