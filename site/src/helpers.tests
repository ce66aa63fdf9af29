// The relatives, the steps on the page and the ways to read it back that the tests share.
import clock { FakeClock }
import codec
import json
import test_tabs { BrowserTab, css, open_tab, role }
import time
import ./family { Family }
import ./mark { Mark }
import ./person { Person, Year }

// Each of these names is one person in every test. A test that needs other dates for one of them
// says so, as in `Person { ..cleo, born: 1994 }`.
pub const ada = Person { name: "Ada", born: 1850, fate: :died(1930) }
pub const ben = Person { name: "Ben", born: 1910, fate: :died(1999) }
pub const cleo = Person { name: "Cleo", born: 1985, fate: :died(2020) }
pub const dot = Person { name: "Dot", born: 2010, fate: :living }
pub const eve = Person { name: "Eve", born: 1840, fate: :died(1920) }
pub const fay = Person { name: "Fay", born: 1880, fate: :died(1900) }
pub const gus = Person { name: "Gus", born: 1870, fate: :died(1950) }
pub const liv = Person { name: "Liv", born: 1985, fate: :living }
pub const mia = Person { name: "Mia", born: 2016, fate: :living }
pub const baby = Person { name: "Baby", born: 2025, fate: :living }
pub const gaius = Person { name: "Gaius", born: 1, fate: :died(70) }

// These have no train.
pub const bea = Person { name: "Bea", born: none, fate: :died(1940) }
pub const rex = Person { name: "Rex", born: 1900, fate: :died(1850) }
pub const sid = Person { name: "Sid", born: 1900, fate: :unknown }
pub const silas = Person { name: "Silas", born: 1800, fate: :unknown }

pub fn marked(people: [Person], pairs: [(Person, Person)]) -> Family {
  var family = Family(people)
  for (one, other) in pairs { family.mark(Mark { one, other }) }

  family
}

pub fn between(ancestor: Person, child: Person, take family: Family) -> Family {
  (family.chosen_ancestor, family.chosen_child) = (ancestor, child)
  family
}

pub fn this_year() -> Year { Year(time.date(Clock.now()).year) }

// An open page takes this for another tab's change.
pub fn store_family(tab: BrowserTab, family: Family) { store_text(tab, json.encode(family)) }

pub fn store_text(tab: BrowserTab, text: Str, is_heard: Bool = true) {
  tab.store(:local, "family", text, is_heard)
}

pub fn stored_text(tab: BrowserTab) -> Text {
  tab.stored(:local, "family") else panic("no family is saved")
}

pub fn open_with(people: [Person]) -> BrowserTab { open_family(Family(people)) }

pub fn open_family(family: Family) -> BrowserTab {
  tab = open_tab("/")
  store_family(tab, family)
  tab.reload()
  tab
}

pub fn open_between(ancestor: Person, child: Person, family: Family) -> BrowserTab {
  open_family(between(ancestor, child, family))
}

// sharing.tests checks that this is the link that the page would copy.
pub fn link_to(people: [Person]) -> Text { link_holding(json.encode(Family(people))) }

pub fn link_holding(text: Str) -> Text { "/#family={codec.base64_url(text)}" }

pub fn copied_link(tab: BrowserTab) -> Text {
  choose_from_more(tab, "Copy a link to this family")
  link = tab.copied() else panic("nothing was copied")
  "/#{link.cut('#').1 else ""}"
}

pub const progress_slider = "The parcel's progress"
pub const line_up_slider = "Slide the trains to a common start"

pub fn year_slider(card: Int) -> Text { "Year of handshake {card}" }

pub fn pick_year(tab: BrowserTab, card: Int, year: Int) { tab.type(year_slider(card), "{year}") }

// Doing this to the same train again puts the chain back on show.
pub fn spotlight(tab: BrowserTab, name: Str) { tab.click(css(".nameplate b", text: name)) }

pub fn choose(tab: BrowserTab, menu: Str, person: Person) {
  tab.click(menu)
  tab.click(role(:option, "{person.name} {person.dates()}"))
}

pub fn choose_from_more(tab: BrowserTab, item: Str) {
  tab.click("More")
  tab.click(item)
}

pub fn add_relative(tab: BrowserTab, name: Str, born: Str, died: Str) {
  tab.type(role(:field, "Name"), name)
  tab.type(role(:field, "Born"), born)
  tab.type(role(:field, "Died"), died)
  tab.press("enter")
}

pub fn edit_relative(tab: BrowserTab, name: Str, field: Str, typed: Str) {
  tab.click("Edit {name}")
  tab.type(role(:field, field), typed)
  tab.click("Save")
}

pub fn mark_in_the_list(tab: BrowserTab, one: Person, other: Person) {
  choose(tab, "One relative", one)
  choose(tab, "Another relative", other)
  tab.click("Mark them")
}

pub fn type_list(tab: BrowserTab, list: Str) {
  choose_from_more(tab, "Add a list")
  tab.type(css("#list"), list)
}

pub fn add_list(tab: BrowserTab, list: Str) {
  type_list(tab, list)
  tab.click("Add everyone")
}

// The newest toast is first. If `name` was removed more than once, `skip` passes over later Undos.
pub fn press_undo(tab: BrowserTab, name: Str, skip: Int = 0) {
  toasts = tab.texts(css(".toast"))
  places =
    List.filled_by(toasts.size, at => at).filter(at => toasts[at].starts_with("{name} was r"))
  tab.click(css(".toast:nth-child({places[skip] + 1}) button", text: "Undo"))
}

pub fn pairs(tab: BrowserTab) -> List<Text> { tab.texts(css(".never-met li b")) }

pub fn stub(tab: BrowserTab) -> List<Text> { tab.texts(css(".stub > *")) }

pub fn train_names(tab: BrowserTab) -> List<Text> { tab.texts(css(".nameplate b")) }

pub fn ticket_ends(tab: BrowserTab) -> List<Text> { tab.texts(css(".ticket-end b")) }

pub fn card_years(tab: BrowserTab) -> Text { tab.texts(css(".handshake h3")).join(" ") }

// The numbers in an attribute such as a path or a transform.
pub fn numbers(tab: BrowserTab, selector: Str, attribute: Str) -> List<F64> {
  text = tab.attribute(css(selector), attribute) else panic("the attribute is missing")
  var spaced = ""
  for char in text.chars {
    spaced.push_char(if char is '0'..='9' | '.' | '-' { char } else { ' ' })
  }

  spaced.split(' ').list().filter_map(word => word.to_float())
}

// What someone would read off the axis above `x`, going by its first two labels.
pub fn axis_reading(tab: BrowserTab, x: F64) -> Int {
  labels = tab.texts(css(".axis text")).filter_map(label => label.to_float())
  first = numbers(tab, ".axis text:nth-of-type(1)", "x")[0]
  second = numbers(tab, ".axis text:nth-of-type(2)", "x")[0]
  reading = labels[0] + (x - first) / (second - first) * (labels[1] - labels[0])
  (reading + 0.01).floor().to_int() else panic("the axis has no length")
}

// The axis's readings at the first and the last of a train's windows of one kind.
pub fn window_range(tab: BrowserTab, track: Int, kind: Str) -> (Int, Int) {
  train = ".train[data-track='{track}']"
  tail = numbers(tab, train, "transform")[0]
  scale = numbers(tab, "{train} .carriages", "transform")[0]
  path = numbers(tab, "{train} .windows{kind}", "d")
  (axis_reading(tab, tail + path[0] * scale), axis_reading(tab, tail + path[path.size - 3] * scale))
}

pub fn commentary(tab: BrowserTab) -> Text { tab.texts(css(".player .year, .player p")).join(": ") }

pub fn parcel_year(tab: BrowserTab) -> Int {
  axis_reading(tab, numbers(tab, "#parcel", "transform")[0])
}

pub fn new_years_eve() -> FakeClock {
  moment = time.parse("2027-12-31T23:55:00Z") else panic("that's a valid time")
  FakeClock { ms: moment.ms() }
}
