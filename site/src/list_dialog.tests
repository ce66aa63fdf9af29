import test_tabs { BrowserTab, css }
import ./helpers {
  ada, add_list, ben, choose_from_more, cleo, dot, gaius, open_with, rex, sid, train_names,
  type_list,
}
import ./person { Person }

with test_tabs

test "a list with a slip adds nobody, and waits to be mended even if the dialog is closed" {
  tab = open_with([ada])
  add_list(tab, "Ben, 1910, 1999\nCleo, 1985, 1920")
  expect tab.has_text(css("dialog [role=alert]"), "In “Cleo, 1985, 1920”")
  tab.press("escape")
  expect train_names(tab) == ["Ada"]

  choose_from_more(tab, "Add a list")
  tab.type(css("#list"), tab.value(css("#list")).replace("1920", "2020\nAda, 1850, 1930"))
  tab.click("Add everyone")
  expect train_names(tab) == ["Ada", "Ben", "Cleo"]
  expect tab.is_visible("Added 2 relatives. The rest were already on the list.")
}

fn open_file(tab: BrowserTab, name: Str, content_type: Str, contents: [u8]) {
  tab.add_file(name, content_type, contents)
  tab.type(css("input[type=file]"), name)
}

// This is what the page advises before a family is replaced.
fn download_and_start_over_from_it(tab: BrowserTab) {
  choose_from_more(tab, "Download the list")
  file = tab.downloads()[0]
  choose_from_more(tab, "Start a new family")
  tab.click("Replace them")
  choose_from_more(tab, "Add a list")
  open_file(tab, file.name, "text/csv", file.body)
  tab.click("Add everyone")
}

test "a downloaded list can be opened again" {
  tab = open_with([ada, ben, sid])
  download_and_start_over_from_it(tab)
  expect tab.downloads()[0]
    .text()
    .ends_with("Name,Born,Died\r\nAda,1850,1930\r\nBen,1910,1999\r\nSid,1900,\r\n")
  expect train_names(tab) == ["Ada", "Ben"] and tab.texts(css(".platform li b")) == ["Sid"]
}

test "a downloaded list brings back a misdated relative too, after a warning" {
  tab = open_with([ada, rex, ben])
  download_and_start_over_from_it(tab)
  expect tab.texts(css("dialog [role=alert]"))
    == ["In “Rex, 1900, 1850”: The year of death is before the year of birth."]
  expect train_names(tab).is_empty()
  tab.click("Add them anyway")
  expect train_names(tab) == ["Ada", "Ben"] and tab.texts(css(".misdated li b")) == ["Rex"]
}

test "a downloaded list brings back a first relative who's called Name" {
  tab = open_with([Person { ..ada, name: "Name" }, ben])
  download_and_start_over_from_it(tab)
  expect train_names(tab) == ["Name", "Ben"]
}

test "a typed line's years aren't lost when a file with tabs is opened above it" {
  tab = open_with([ada])
  type_list(tab, "Cleo, 1985, 2020")
  open_file(tab, "cousins.tsv", "text/plain", "Name\tBorn\tDied\nBen\t1910\t1999\n".bytes)
  tab.click("Add everyone")
  expect tab.texts(css(".platform li b")).is_empty() and train_names(tab) == ["Ada"]
  expect tab.texts(css("dialog [role=alert]")) == [
    "In “Cleo, 1985, 2020”: A year seems to be part of the name. "
      + "Give every line three columns, with the same mark between them, such as a comma.",
  ]
  expect not tab.is_visible("Add them anyway")
}

test "a heading that names other columns adds nobody, and can't be overruled" {
  heading =
    each("Name, Born, Age at death", "Name, Birthplace, Died", "Name, Age at first birth, Death")
  list = "{heading}\n{each("Bea, ?, 101", "Ada, 1850, 80")}"
  tab = open_with([])
  add_list(tab, list)
  expect tab.texts(css("dialog [role=alert]"))
    == ["In “{heading}”: The columns have to be Name, Born and Died, in that order."]
  expect tab.count(css(".passengers")) == 0 and tab.value(css("#list")) == list
  expect not tab.is_visible("Add them anyway")
}

test "a heading with known titles is passed over, with no warning" {
  heading =
    each("Name, Born, Died", "NAME, Year of birth, Death", "Name, Date of birth, Date of death")
  tab = open_with([])
  add_list(tab, "{heading}\nAda, 1850, 1930")
  expect tab.texts(css(".nameplate")) == ["Ada 1850–1930"] and tab.is_visible("Added 1 relative.")
}

test "a half-typed list outlasts a reload, until it's added" {
  tab = open_with([ada])
  type_list(tab, "Ben, 1910, 1999\nCleo, 1985, 2020")
  tab.reload()
  choose_from_more(tab, "Add a list")
  expect tab.value(css("#list")) == "Ben, 1910, 1999\nCleo, 1985, 2020"
  tab.click("Add everyone")
  tab.reload()
  expect train_names(tab) == ["Ada", "Ben", "Cleo"]
  choose_from_more(tab, "Add a list")
  expect tab.value(css("#list")) == ""
}

test "a list can be typed and added though the browser will store nothing" {
  tab = open_with([ada])
  tab.set_storage_full(true)
  add_list(tab, "Ben, 1910, 1999")
  expect train_names(tab) == ["Ada", "Ben"]
}

test "a list's short years are held back, and so are its download's, but both can go ahead" {
  warnings = [
    "In “Gaius, 1, 70”: The years 1 and 70 are in the first century. "
      + "If you meant later ones, write them in full.",
    "In “Julia, 40, 110”: The year 40 is in the first century. "
      + "If you meant a later one, write it in full.",
  ]

  tab = open_with([])
  add_list(tab, "Gaius, 1, 70\nJulia, 40, 110")
  expect train_names(tab).is_empty() and tab.texts(css("dialog [role=alert] p")) == warnings
  expect tab.value(css("#list")) == "Gaius, 1, 70\nJulia, 40, 110"
  tab.click("Add them anyway")
  expect train_names(tab) == ["Gaius", "Julia"] and tab.texts(css(".stub h2")) == ["1 handshake"]
  expect tab.texts(css(".handshake small")) == ["Any of 26 years would do, from 45 to 70."]

  download_and_start_over_from_it(tab)
  expect train_names(tab).is_empty() and tab.texts(css("dialog [role=alert] p")) == warnings
  tab.click("Add them anyway")
  expect tab.texts(css(".nameplate")) == ["Gaius 1–70", "Julia 40–110"]
}

test "a warning about impossible dates doesn't hide one about a short year" {
  tab = open_with([Person { ..gaius, fate: :unknown }, rex])
  download_and_start_over_from_it(tab)
  expect tab.texts(css("dialog [role=alert] p")) == [
    "In “Rex, 1900, 1850”: The year of death is before the year of birth.",
    "In “Gaius, 1, ”: The year 1 is in the first century. If you meant a later one, write it in full.",
  ]
  tab.click("Add them anyway")
  expect tab.texts(css(".platform li small")) == ["1–?", "1900–1850"]
}

test "a heading alone adds nobody" {
  tab = open_with([ada, ben, cleo, dot])
  add_list(tab, "Name, Born, Died")
  expect tab.is_visible("Added 0 relatives.") and tab.count(css(".passengers tbody tr")) == 4
}

test "each kind of bad list adds nobody, and gets its own message" {
  (list, message) = each(
    ("Born, Died", "In “Born, Died”: The columns have to be Name, Born and Died, in that order."),
    (
      "Name Born Died\nGus, 1870, 1950",
      "In “Name Born Died”: A year seems to be part of the name. "
        + "Give every line three columns, with the same mark between them, such as a comma.",
    ),
    (
      "Gus, 1870, 1950, Leeds",
      "In “Gus, 1870, 1950, Leeds”: There's more here than a name and two years.",
    ),
    (`"Gus, 1870, 1950`, "Line 1 can't be read. Check its quotation marks."),
  )

  tab = open_with([ada, ben, cleo, dot])
  add_list(tab, list)
  expect tab.texts(css("dialog [role=alert]")) == [message]
  expect tab.count(css(".passengers tbody tr")) == 4
}

test "a file that isn't UTF-8 is refused, and what was typed stays" {
  zoe_in_latin_1 = concat(["Zo", [0xeb], ",1900"])
  tab = open_with([ada, ben, cleo, dot])
  type_list(tab, "Gus, 1870, 1950")
  open_file(tab, "cousins.csv", "text/csv", zoe_in_latin_1)
  expect tab.texts(css("dialog [role=alert]"))
    == ["That file isn't plain text. Save it as “CSV UTF-8”, and try again."]
  expect tab.value(css("#list")) == "Gus, 1870, 1950"
}
