import unicode
import ./helpers { ada, mia }
import ./person { Fate }

test "a list is read as it's typed, or as it's copied from a spreadsheet" {
  expect read("Ada, 1850, 1930\n\nMia, 2016, Living\n") == [ada, mia]
  expect read("Name\tBorn\tDied\r\nAda\t1850\t1930\r\n\t\t\r\nMia\t2016\tliving") == [ada, mia]
  expect read(`Silas "Si" Marsh`)
    == [Person { name: `Silas "Si" Marsh`, born: none, fate: :unknown }]
}

test "a bad row is quoted" {
  expect first_misdated(read("Ada, 1850, 1930\nBen, 2030, living"), 2027)
    == BadRow { message: "In “Ben, 2030, living”: 2030 hasn't come yet." }

  expect read("Ada, 1850, 1870, 1930") fails BadRow { .. }
}

test "years that have run into a name are refused" {
  text = each("Ada 1850 1930", "Ada 1850, 1930", "Aunt Bea\nAda\t1850\t1930")
  expect read(text) fails BadRow { .. }
}

test "a heading is known by its titles, wherever it is" {
  joined = "NAME,Year of birth,Death\nAda,1850,1930\nName,Born,Died\nMia,2016,living"
  expect read(joined) == [ada, mia]
  expect read("Name, 1850, 1930") == [Person { ..ada, name: "Name" }]
  expect read("Name, Born\nMax Born, 1882")
    == [Person { name: "Max Born", born: 1882, fate: :unknown }]
}

test "a heading that names other columns is refused" {
  expect read("Name, Age\nBea, 84") fails BadRow { .. }
  expect read("Name, Died, Born\nBea, 1940,") fails BadRow {
    message: "In “Name, Died, Born”: The columns have to be Name, Born and Died, in that order.",
  }
}

// A title for either year is made of these, with words for birth or for death put in.
const known_titles = [
  "VERB", "NOUN", "Year VERB", "Year of NOUN", "NOUN year", "Date of NOUN", "NOUN date",
]

const title_words = [
  "VERB", "NOUN", "Year", "Date", "year", "date", "of", "at", "Age", "Place", "NOUNplace", "in",
]

fn for_birth(title: Str) -> Text { title.replace("VERB", "Born").replace("NOUN", "birth") }

fn for_death(title: Str) -> Text { title.replace("VERB", "Died").replace("NOUN", "death") }

fn expect_heading(heading: Str, is_known: Bool) {
  for written in [heading, heading.upper_ascii(), heading.lower_ascii()] {
    list = "{written}\nAda, 1850, 1930"
    if is_known {
      expect read(list) == [ada]
    } else {
      message = "In “{written}”: The columns have to be Name, Born and Died, in that order."
      expect (read(list).map(person => person.name).join("") catch bad { bad.message }) == message
    }
  }
}

test "a heading is accepted just when each of its titles is a known one, whole" {
  first = each(title_words)
  var titles: List<Text> = [first]
  for second in title_words {
    titles += ["{first} {second}"] + title_words.map(third => "{first} {second} {third}")
  }

  for title in titles {
    is_known = known_titles.any(known => known.equals_no_case_ascii(title))
    expect_heading("Name, {for_birth(title)}, Died", is_known)
    expect_heading("Name, Born, {for_death(title)}", is_known)
    expect_heading("Name, {for_death(title)}, {for_birth(title)}", false)
  }
}

test "a heading has no other columns, and starts with the name" {
  expect_heading("Name, Born, Died, , ", true)
  for heading in [
    "Name, Born, Died, Notes", "Name, Age, Born, Died", "Name, Born, Age in 2020",
    "Full name, Born, Died", "Born, Died, Name", "Who, Birthplace, Age at death",
  ] {
    expect_heading(heading, false)
  }
}

test "a slip in a relative's row isn't taken for a heading" {
  (row, slip) = each(
    ("Max Born, 1882, died", "died"),
    ("Bea, ?, died young", "died young"),
    ("Ada, Ben, Cleo", "Ben"),
  )
  expect (read(row).map(person => person.name).join("") catch bad { bad.message })
    == "In “{row}”: “{slip}” isn't a year. Write one such as 1921, or leave it blank."
}

test "a row that might be a heading gets the refusal for its first fault, or is a relative" {
  (row, answer) = each(
    ("Name, Born, Died, Notes", "The columns have to be"),
    ("Name, Age in 2020", "The columns have to be"),
    ("Who, Year of birth", "The columns have to be"),
    ("Max Born, 1882, 1970, Breslau", "There's more here"),
    ("Born or died, Name", "A year seems"),
    ("Birth 1850", "A year seems"),
    ("Osborn, unknown, young", "“young” isn't a year"),
    ("Max Born", "Added Max Born"),
    ("Born and died, ?, ?", "Added Born and died"),
  )

  said = ("Added {read(row)[0].name}") catch bad { bad.message.replace("In “{row}”: ", "") }
  expect said.starts_with(answer)
}

test "what's written reads back, whatever is in a name" {
  name = each("Smith, Jr.", `"Pip" O'Neil`, "=Zoë", "a;b;c;d", "'t Hooft", "李")
  people = [
    Person { name, born: none, fate: :died(1940) },
    ada,
    mia,
    Person { name, born: 1900, fate: :unknown },
  ]
  expect read(write(people)) == people
}

// Each of these means something to the reader, or to a spreadsheet.
const awkward = ["Name", "Born", "living", "1850", ",", ";", "\t", "|", "\"", "'", "=", "\n"]

type AwkwardPlace = Int where 0 <= it < 12

test "any family that's written reads back, whatever its names and dates" (
  drawn: List<(Person, List<AwkwardPlace>)>,
) {
  people = drawn
    .map(((person, places)) => {
      name = if places.is_empty() { person.name } else { places.map(at => awkward[at]).join("") }
      Person { ..person, name: unicode.trim(name) }
    })
    .filter(person => not person.name.is_empty())
  expect read(write(people)) == people
}

table Separator | text: Str {
  comma         | ", "
  tab           | "\t"
  semicolon     | ";"
  bar           | "|"
  space         | " "
}

test "however a list is laid out, it's refused or everyone gets their own years" (
  lines: List<(Separator, Year?, Fate)>,
  heading_separator: Separator,
  is_death_first: Bool,
) {
  titles = if is_death_first { ["Name", "Died", "Born"] } else { ["Name", "Born", "Died"] }
  var text = titles.join(heading_separator.text)
  for (separator, born, fate) in lines {
    var cells = cells_of(Person { ..ada, born, fate })
    if is_death_first { cells.swap(1, 2) }
    text.add("\n{cells.join(separator.text)}")
  }

  people = read(text) catch _ {
    expect is_death_first
      or heading_separator is :space
      or lines.any(line => line.0 != heading_separator)
    return
  }

  expect people.map(person => (person.born, person.fate)) == lines.map(line => (line.1, line.2))
}

test "no text makes the reader panic" (text: Text) {
  _ = read(text) catch _ { [] }
}
