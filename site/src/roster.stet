// The family as a list for a spreadsheet, with a name and two years in each row.
import csv
import ./direction { isolated }
import ./entry { Entry, ask_in_full, has_full_years, short_years }
import ./person { Person, Year, has_possible_dates }

const still_living = "living"

// README.md lists these. Only a whole title will do, since "Age at death" is no year.
const born_titles = [
  "born", "birth", "year born", "year of birth", "birth year", "date of birth", "birth date",
]

const died_titles = [
  "died", "death", "year died", "year of death", "death year", "date of death", "death date",
]

pub data BadRow { message: Text }

pub fn write(people: [Person]) -> Text {
  var writer = csv.Writer.for_people(',')
  writer.write_row(["Name", "Born", "Died"])
  for person in people { writer.write_row(cells_of(person)) }

  writer.take_text()
}

fn cells_of(person: Person) -> List<Text> {
  entry = Entry.from_person(person)
  [entry.name, entry.born, if entry.is_living { still_living } else { entry.died }]
}

// This takes dates that can't be right, since a family that was downloaded may hold them.
pub fn read(text: Str) -> List<Person> fails BadRow {
  separator = csv.guess_separator(text)

  // A nickname's quotation marks are part of the name, though strict CSV would refuse them.
  repaired = csv.repair(text, separator, leniency: csv.Leniency { quotes: :allow_stray })
  rows = csv.rows(repaired, separator) catch problem {
    fail BadRow { message: "Line {problem.line} can't be read. Check its quotation marks." }
  }

  var people = List<Person>()
  for row in rows {
    cells = row.map(cell => csv.unescape_formula(cell.trim()))
    if cells.any(cell => not cell.is_empty()) and not is_heading(cells) {
      people.push(read_row(cells))
    }
  }

  people
}

// What holds a list back until the user goes ahead. Every row that has a short year is quoted,
// since nothing will point it out afterward, as the platform does for impossible dates.
pub fn warnings(people: [Person], this_year: Year) -> List<BadRow> {
  spec are_possible = every person in people { has_possible_dates(person, this_year) }
  claim result.size
    == people.count(person => not has_full_years(person)) + if are_possible { 0 } else { 1 }

  var found = people
    .filter(person => not short_years(person).is_empty())
    .map(person => bad_row(cells_of(person), ask_in_full(short_years(person))))
  if first_misdated(people, this_year) is some(misdated) { found.insert(0, misdated) }
  found
}

fn first_misdated(people: [Person], this_year: Year) -> BadRow? {
  claim (result is none) == every person in people { has_possible_dates(person, this_year) }

  for person in people {
    if person.flaw(this_year) is some(flaw) { return bad_row(cells_of(person), flaw.message()) }
  }

  none
}

fn bad_row(cells: [Text], reason: Str) -> BadRow {
  BadRow { message: "In “{cells.map(cell => isolated(cell)).join(", ")}”: {reason}" }
}

// One may come partway down, since each file that's opened is put above what's already there.
fn is_heading(cells: [Text]) -> Bool {
  titles = cells.map(cell => cell.lower_ascii())
  (born, died) = (titles.get(1) else "born", titles.get(2) else "died")
  titles[0] == "name"
    and born_titles.has(born)
    and died_titles.has(died)
    and not has_more_columns(cells)
}

fn has_more_columns(cells: [Text]) -> Bool {
  cells[min(cells.size, 3)..].any(cell => not cell.is_empty())
}

// A row that can't be read may be some other heading, and then it's the columns that are wrong.
fn refusal(cells: [Text], reason: Str) -> BadRow {
  row = cells.join(" ").lower_ascii()
  has_titles = row.words().any(word => word is "name" | "born" | "birth" | "died" | "death")
  has_years = row.bytes.any(byte => byte.is_digit() or byte == '?')
  if cells[0].lower_ascii() == "name" or (has_titles and not has_years) {
    return bad_row(cells, "The columns have to be Name, Born and Died, in that order.")
  }

  bad_row(cells, reason)
}

// A list has one separator, so a line that uses another is left in one piece.
fn has_run_together(cells: [Text]) -> Bool {
  name = cells[0].lower_ascii()
  holds_a_year = name.bytes.any(byte => byte.is_digit()) or name.ends_with(still_living)
  holds_titles = name.contains("born") and name.contains("died")
  cells.size < 3 and (holds_a_year or holds_titles)
}

fn read_row(cells: [Text]) -> Person fails BadRow {
  if has_more_columns(cells) {
    fail refusal(cells, "There's more here than a name and two years.")
  }

  if has_run_together(cells) {
    fail bad_row(
      cells,
      "A year seems to be part of the name. "
        + "Give every line three columns, with the same mark between them, such as a comma.",
    )
  }

  died = cells.get(2) else ""
  entry = Entry {
    name: cells[0],
    born: cells.get(1) else "",
    died,
    is_living: died.lower_ascii() == still_living,
  }

  entry.as_written() catch slip { fail refusal(cells, slip.message()) }
}
