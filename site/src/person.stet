// A relative, and the years in which they could hear or tell a story.
import json { Json }
import ./span { Span }

pub const oldest_remembering_age = 18

pub type Year = Int where 1 <= it <= 9999
pub type RememberingAge = Int where 0 <= it <= oldest_remembering_age

// Someone who's still living has no year of death, but their dates aren't unknown.
pub type Fate = living | died(Year) | unknown

pub data Person { name: Text, born: Year?, fate: Fate }
pub Person is Json

// What decides who can take part in a handoff, besides their own dates.
pub data Terms { remembering_age: RememberingAge, this_year: Year }

// The rule as the brief gives it: in this year, the person is known to be alive and old enough.
pub spec fn can_take_part(person: Person, terms: Terms, year: Int) -> Bool {
  born = person.born else return false
  is_alive = match person.fate {
    :living => true
    :died(died) => year <= died
    :unknown => false
  }

  is_alive and year <= terms.this_year and year - born >= terms.remembering_age
}

// The years that they've lived so far. It's none if a date is unknown, or they aren't born yet.
pub fn Person.life(self, this_year: Year) -> Span? {
  born = try @born
  match @fate {
    :living => Span.between(born, this_year)
    :died(died) => Span.between(born, min(died, this_year))
    :unknown => none
  }
}

pub fn Person.story_years(self, terms: Terms) -> Span? {
  claim every year: Int {
    (result is some(years) and years.has(year)) == can_take_part(self, terms, year)
  }

  life = try @life(terms.this_year)
  Span.between(life.first + terms.remembering_age, life.last)
}

// The years in which a story could pass between the two.
pub fn Person.years_shared_with(self, other: Person, terms: Terms) -> Span? {
  claim every year: Int {
    (result is some(years) and years.has(year))
      == (can_take_part(self, terms, year) and can_take_part(other, terms, year))
  }

  (try @story_years(terms)).shared_with(try other.story_years(terms))
}

pub fn Person.birth_year(self) -> Int {
  @born else panic("this is only asked of someone who has a train")
}

// The age that they turn in that year.
pub fn Person.age_in(self, year: Int) -> Int { year - @birth_year() }

pub fn Person.dates(self) -> Text {
  born = @born.map(year => "{year}") else "?"
  match @fate {
    :living => "b. {born}"
    :died(died) => "{born}–{died}"
    :unknown => "{born}–?"
  }
}
