// A relative as they're typed in, and the slips that are caught on the way.
import unicode
import ./person { Fate, Flaw, Person, Year, has_possible_dates }

pub data Entry { name: Text = "", born: Text = "", died: Text = "", is_living: Bool = false }

pub type Slip = no_name | not_a_year(Text) | impossible(Flaw) | already_entered

pub fn Slip.message(self) -> Text {
  match self {
    :no_name => "Give this relative a name."
    :not_a_year(text) => "“{text}” isn't a year. Write one such as 1921, or leave it blank."
    :impossible(flaw) => flaw.message()
    :already_entered => "Someone with this name and these dates is already on the list."
  }
}

pub fn Entry.from_person(person: Person) -> Entry {
  Entry {
    name: person.name,
    born: person.born.map(year => "{year}") else "",
    died: if person.fate is :died(year) { "{year}" } else { "" },
    is_living: person.fate is :living,
  }
}

// The person as they were written down, even if their dates can't be right.
pub fn Entry.as_written(self) -> Person fails Slip {
  // Nobody is taken to be alive just because their year of death was left blank.
  claim if succeeds { (result.fate is :living) == @is_living }
  claim if succeeds { result.name == unicode.trim(@name) }

  // A year that can't be read is refused, so nobody is left out of the chains by a slip of the pen.
  claim if succeeds { (result.born is none) == says_unknown(@born) }
  claim if succeeds and not @is_living { (result.fate is :unknown) == says_unknown(@died) }

  // A year is the number that was typed. No century is ever guessed.
  claim if succeeds and result.born is some(year) { says_year(@born, year) }
  claim if succeeds and result.fate is :died(year) { says_year(@died, year) }

  name = unicode.trim(@name)
  if name.is_empty() { fail Slip.no_name }
  Person { name, born: read_year(@born), fate: @read_fate() }
}

spec fn says_unknown(typed: Str) -> Bool {
  unicode.trim(typed).lower_ascii() is "" | "?" | "unknown"
}

spec fn says_year(typed: Str, year: Int) -> Bool { unicode.trim(typed).parse_digits(10) == year }

pub spec fn has_full_years(person: Person) -> Bool {
  (if person.born is some(born) { born >= 100 }) and (if person.fate is :died(died) { died >= 100 })
}

pub fn Entry.to_person(self, this_year: Year) -> Person fails Slip {
  claim if succeeds {
    (some(@as_written()) catch _ { none }) == result
  }

  // Whoever is entered with both dates gets a train.
  claim if succeeds and result.born is not none and result.fate is not :unknown {
    result.life(this_year) is not none
  }

  claim if succeeds { has_possible_dates(result, this_year) }
  claim if succeeds { has_full_years(result) }

  person = @as_written()
  if person.flaw(this_year) is some(flaw) { fail Slip.impossible(flaw) }
  person
}

// The forms refuse no dates that could be right, and opening one to edit a name changes no year.
pub proof fn possible_dates_read_back(person: Person, this_year: Year) {
  require has_possible_dates(person, this_year) and not unicode.trim(person.name).is_empty()
  claim (some(Entry.from_person(person).to_person(this_year)) catch _ { none }) is some(entered)
    and entered.born == person.born
    and entered.fate == person.fate
}

fn Entry.read_fate(self) -> Fate fails Slip {
  if @is_living { return :living }
  :died(read_year(@died) else return :unknown)
}

// Returns none for a year that's unknown.
fn read_year(typed: Str) -> Year? fails Slip {
  text = unicode.trim(typed)
  if text.lower_ascii() is "" | "?" | "unknown" { return none }
  number = text.parse_digits(10) else fail Slip.not_a_year(text)
  Year.of(number) else fail Slip.not_a_year(text)
}
