// The family as a list for a spreadsheet, with a name and two years in each row.
import csv
import ./entry { Entry }
import ./person { Person, Year }

const still_living = "living"

pub data BadRow { message: Text }

pub fn write(people: [Person]) -> Text {
  var writer = csv.Writer.for_people(',')
  writer.write_row(["Name", "Born", "Died"])
  for person in people {
    entry = Entry.from_person(person)
    writer.write_row([
      entry.name,
      entry.born,
      if entry.is_living { still_living } else { entry.died },
    ])
  }

  writer.take_text()
}

pub fn read(text: Str, this_year: Year) -> List<Person> fails BadRow {
  separator = csv.guess_separator(text)

  // A nickname's quotation marks are part of the name, though strict CSV would refuse them.
  repaired = csv.repair(text, separator, leniency: csv.Leniency { quotes: :allow_stray })
  rows = csv.rows(repaired, separator) catch problem {
    fail BadRow { message: "Line {problem.line} can't be read. Check its quotation marks." }
  }

  var people = List<Person>()
  for row in rows {
    cells = row.map(cell => csv.unescape_formula(cell.trim()))
    is_heading = people.is_empty() and cells[0].lower_ascii() == "name"
    if not is_heading and cells.any(cell => not cell.is_empty()) {
      people.push(read_row(cells, this_year))
    }
  }

  people
}

fn read_row(cells: [Text], this_year: Year) -> Person fails BadRow {
  place = "In “{cells.join(", ")}”:"
  if cells[min(cells.size, 3)..].any(cell => not cell.is_empty()) {
    fail BadRow { message: "{place} There's more here than a name and two years." }
  }

  died = cells.get(2) else ""
  entry = Entry {
    name: cells[0],
    born: cells.get(1) else "",
    died,
    is_living: died.lower_ascii() == still_living,
  }

  entry.to_person(this_year) catch slip { fail BadRow { message: "{place} {slip.message()}" } }
}
