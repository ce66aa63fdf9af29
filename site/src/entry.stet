// A relative as they're typed in, and the slips that are caught on the way.
import unicode
import ./person { Fate, Person, Year }

// Nobody is known to have lived past 122, so a longer life is a typing slip.
const longest_life = 125

pub data Entry { name: Text = "", born: Text = "", died: Text = "", is_living: Bool = false }

pub type Slip =
  | no_name
  | not_a_year(Text)
  | in_the_future(Year)
  | died_before_birth
  | too_old(Int)
  | already_entered

pub fn Slip.message(self) -> Text {
  match self {
    :no_name => "Give this relative a name."
    :not_a_year(text) => "“{text}” isn't a year. Write one such as 1921, or leave it blank."
    :in_the_future(year) => "{year} hasn't come yet."
    :died_before_birth => "The year of death is before the year of birth."
    :too_old(age) => "That would make them {age} years old. Check the years."
    :already_entered => "Someone with this name and these dates is already on the list."
  }
}

pub fn Entry.from_person(person: Person) -> Entry {
  Entry {
    name: person.name,
    born: person.born.map(year => "{year}") else "",
    died: if person.fate is :died(year) { "{year}" } else { "" },
    is_living: person.fate is :living,
  }
}

pub fn Entry.to_person(self, this_year: Year) -> Person fails Slip {
  // Nobody is taken to be alive just because their year of death was left blank.
  claim if succeeds { (result.fate is :living) == @is_living }

  // Whoever is entered with both dates gets a train.
  claim if succeeds and result.born is not none and result.fate is not :unknown {
    result.life(this_year) is not none
  }

  name = unicode.trim(@name)
  if name.is_empty() { fail Slip.no_name }
  born = read_year(@born, this_year)
  died = if @is_living { some(this_year) } else { read_year(@died, this_year) }
  if born is some(first) and died is some(last) {
    if last < first { fail Slip.died_before_birth }
    if last - first > longest_life { fail Slip.too_old(last - first) }
  }

  fate: Fate = match died {
    none => :unknown
    some(_) if @is_living => :living
    some(year) => :died(year)
  }

  Person { name, born, fate }
}

// Returns none for a year that's unknown.
fn read_year(typed: Str, this_year: Year) -> Year? fails Slip {
  text = unicode.trim(typed)
  if text.lower_ascii() is "" | "?" | "unknown" { return none }
  number = text.parse_digits(10) else fail Slip.not_a_year(text)
  year = Year.of(number) else fail Slip.not_a_year(text)
  if year > this_year { fail Slip.in_the_future(year) }
  year
}
