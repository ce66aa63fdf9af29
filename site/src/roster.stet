// The family as a list for a spreadsheet, with a name and two years in each row.
import csv
import ./direction { isolated }
import ./entry { Entry, Slip, ask_in_full, has_full_years, short_years }
import ./heading { Heading, has_more_columns, heading_in, lacks_a_column }
import ./person { Person, Year, has_possible_dates }

const still_living = "living"

pub data BadRow { message: Text }

pub fn write(people: [Person]) -> Text {
  var writer = csv.Writer.for_people(',')
  writer.write_row(["Name", "Born", "Died"])
  for person in people { writer.write_row(cells_of(person)) }

  writer.take_text()
}

fn cells_of(person: Person) -> List<Text> {
  entry = Entry.from_person(person)
  [entry.name, entry.born, if entry.is_living { still_living } else { entry.died }]
}

// This takes dates that can't be right, since a family that was downloaded may hold them.
pub fn read(text: Str) -> List<Person> fails BadRow {
  separator = csv.guess_separator(text)

  // A nickname's quotation marks are part of the name, though strict CSV would refuse them.
  repaired = csv.repair(text, separator, leniency: csv.Leniency { quotes: :allow_stray })
  rows = csv.rows(repaired, separator) catch problem {
    fail BadRow { message: "Line {problem.line} can't be read. Check its quotation marks." }
  }

  var people = List<Person>()
  for row in rows {
    cells = row.map(cell => csv.unescape_formula(cell.trim()))
    if cells.all(cell => cell.is_empty()) { continue }

    // A heading may come partway down, since each file that's opened is put above what's there.
    kind = heading_in(cells)
    if kind == :accepted { continue }
    person = read_row(cells, kind) catch fault { fail bad_row(cells, refusal(fault, kind)) }
    people.push(person)
  }

  people
}

// What holds a list back until the user goes ahead. Every row that has a short year is quoted,
// since nothing will point it out afterward, as the platform does for impossible dates.
pub fn warnings(people: [Person], this_year: Year) -> List<BadRow> {
  spec are_possible = every person in people { has_possible_dates(person, this_year) }
  claim result.size
    == people.count(person => not has_full_years(person)) + if are_possible { 0 } else { 1 }

  var found = people
    .filter(person => not short_years(person).is_empty())
    .map(person => bad_row(cells_of(person), ask_in_full(short_years(person))))
  if first_misdated(people, this_year) is some(misdated) { found.insert(0, misdated) }
  found
}

fn first_misdated(people: [Person], this_year: Year) -> BadRow? {
  claim (result is none) == every person in people { has_possible_dates(person, this_year) }

  for person in people {
    if person.flaw(this_year) is some(flaw) { return bad_row(cells_of(person), flaw.message()) }
  }

  none
}

fn bad_row(cells: [Text], reason: Str) -> BadRow {
  BadRow { message: "In “{cells.map(cell => isolated(cell)).join(", ")}”: {reason}" }
}

// Why a row isn't a relative. It gets the first of these that applies.
type Fault = extra_columns | run_together | slip(Slip)

// A row that's only suspected of being a heading is read as a relative, if it can be.
fn read_row(cells: [Text], kind: Heading?) -> Person fails Fault {
  if has_more_columns(cells) { fail Fault.extra_columns }
  if kind == :run_together or has_a_year_in_its_name(cells) { fail Fault.run_together }
  died = cells.get(2) else ""
  entry = Entry {
    name: cells[0],
    born: cells.get(1) else "",
    died,
    is_living: died.lower_ascii() == still_living,
  }

  entry.as_written() catch slip { fail Fault.slip(slip) }
}

// A list has one separator, so a line that uses another is left in one piece.
fn has_a_year_in_its_name(cells: [Text]) -> Bool {
  name = cells[0].lower_ascii()
  lacks_a_column(cells)
    and (name.bytes.any(byte => byte.is_digit()) or name.ends_with(still_living))
}

fn refusal(fault: Fault, kind: Heading?) -> Text {
  match (fault, kind) {
    (:run_together, _) => "A year seems to be part of the name. "
      + "Give every line three columns, with the same mark between them, such as a comma."
    (_, some(:suspected)) => "The columns have to be Name, Born and Died, in that order."
    (:extra_columns, _) => "There's more here than a name and two years."
    (:slip(slip), _) => slip.message()
  }
}
