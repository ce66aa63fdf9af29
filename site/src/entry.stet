// A relative as they're typed in, and the slips that are caught on the way.
import unicode
import ./direction { isolated }
import ./person { Fate, Flaw, Person, Year, has_possible_dates }

const first_full_year = 100

pub data Entry { name: Text = "", born: Text = "", died: Text = "", is_living: Bool = false }

// A short year often makes the dates impossible too, and then both are explained.
pub type Slip =
  | no_name
  | not_a_year(Text)
  | short_years(List<Year>, Flaw?)
  | impossible(Flaw)
  | already_entered

pub fn Slip.message(self) -> Text {
  match self {
    :no_name => "Give this relative a name."
    :not_a_year(text) =>
      "“{isolated(text)}” isn't a year. Write one such as 1921, or leave it blank."
    :short_years(years, none) => ask_in_full(years)
    :short_years(years, some(flaw)) => "{flaw.message()} {ask_in_full(years)}"
    :impossible(flaw) => flaw.message()
    :already_entered => "Someone with this name and these dates is already on the list."
  }
}

pub fn Slip.can_go_ahead(self) -> Bool { self is :short_years(_, none) }

pub fn ask_in_full(years: [Year]) -> Text {
  named = years.map(year => "{year}").join(" and ")
  if years.size == 1 {
    "The year {named} is in the first century. If you meant a later one, write it in full."
  } else {
    "The years {named} are in the first century. If you meant later ones, write them in full."
  }
}

pub fn Entry.from_person(person: Person) -> Entry {
  Entry {
    name: person.name,
    born: person.born.map(year => "{year}") else "",
    died: if person.fate is :died(year) { "{year}" } else { "" },
    is_living: person.fate is :living,
  }
}

// The person as they were written down, even if their dates can't be right.
pub fn Entry.as_written(self) -> Person fails Slip {
  // Nobody is taken to be alive just because their year of death was left blank.
  claim if succeeds { (result.fate is :living) == @is_living }
  claim if succeeds { result.name == unicode.trim(@name) }

  // A year that can't be read is refused, so nobody is left out of the chains by a slip of the pen.
  claim if succeeds { (result.born is none) == says_unknown(@born) }
  claim if succeeds and not @is_living { (result.fate is :unknown) == says_unknown(@died) }

  // A year is the number that was typed. No century is ever guessed.
  claim if succeeds and result.born is some(year) { says_year(@born, year) }
  claim if succeeds and result.fate is :died(year) { says_year(@died, year) }

  name = unicode.trim(@name)
  if name.is_empty() { fail Slip.no_name }
  Person { name, born: read_year(@born), fate: @read_fate() }
}

spec fn says_unknown(typed: Str) -> Bool {
  unicode.trim(typed).lower_ascii() is "" | "?" | "unknown"
}

spec fn says_year(typed: Str, year: Int) -> Bool { unicode.trim(typed).parse_digits(10) == year }

pub spec fn has_full_years(person: Person) -> Bool {
  (if person.born is some(born) { born >= 100 }) and (if person.fate is :died(died) { died >= 100 })
}

// The years that may have lost their century, apart from any that's the same as it was `before`.
pub fn short_years(person: Person, before: Person? = none) -> List<Year> {
  claim every year: Year { result.has(year) == is_in_doubt(year, person, before) }
  claim if before is none { result.is_empty() == has_full_years(person) }

  var years = List<Year>()
  if person.born is some(born) and before?.born != born { years.push(born) }
  if person.fate is :died(died) and before?.fate != person.fate and not years.has(died) {
    years.push(died)
  }

  years.filter(year => year < first_full_year)
}

spec fn is_in_doubt(year: Year, person: Person, before: Person?) -> Bool {
  is_new_birth = person.born == year and before?.born != year
  is_new_death = person.fate == :died(year) and before?.fate != Fate.died(year)
  year < 100 and (is_new_birth or is_new_death)
}

// `before` is the relative who's being edited, and `go_ahead` is the user's yes to a short year.
pub fn Entry.to_person(
  self,
  this_year: Year,
  before: Person? = none,
  go_ahead: Bool = false,
) -> Person fails Slip {
  claim if succeeds {
    (some(@as_written()) catch _ { none }) == result
  }

  // Whoever is entered with both dates gets a train.
  claim if succeeds and result.born is not none and result.fate is not :unknown {
    result.life(this_year) is not none
  }

  claim if succeeds { has_possible_dates(result, this_year) }
  claim if succeeds and not go_ahead {
    every year: Year { not is_in_doubt(year, result, before) }
  }

  claim if succeeds and not go_ahead and before is none { has_full_years(result) }

  person = @as_written()
  doubted = short_years(person, before)
  if not go_ahead and not doubted.is_empty() {
    fail Slip.short_years(doubted, person.flaw(this_year))
  }

  if person.flaw(this_year) is some(flaw) { fail Slip.impossible(flaw) }
  person
}

// The forms refuse no dates that could be right, and opening one to edit a name changes no year.
// They only hold back a short year that's new, until they're told to go ahead.
pub proof fn possible_dates_read_back(
  person: Person,
  this_year: Year,
  before: Person?,
  go_ahead: Bool,
) {
  require has_possible_dates(person, this_year) and not unicode.trim(person.name).is_empty()
  require go_ahead or every year: Year { not is_in_doubt(year, person, before) }

  spec typed = Entry.from_person(person)
  claim (some(typed.to_person(this_year, before, go_ahead)) catch _ { none }) is some(entered)
    and entered.born == person.born
    and entered.fate == person.fate
}

fn Entry.read_fate(self) -> Fate fails Slip {
  if @is_living { return :living }
  :died(read_year(@died) else return :unknown)
}

// Returns none for a year that's unknown.
fn read_year(typed: Str) -> Year? fails Slip {
  text = unicode.trim(typed)
  if text.lower_ascii() is "" | "?" | "unknown" { return none }
  number = text.parse_digits(10) else fail Slip.not_a_year(text)
  Year.of(number) else fail Slip.not_a_year(text)
}
