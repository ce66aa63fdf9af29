import test_tabs { BrowserTab, css, open_tab, role }
import ./helpers {
  ada, add_relative, bea, ben, cleo, edit_relative, open_with, sid, this_year, train_names,
}
import ./person { Year }

with test_tabs

fn column(tab: BrowserTab, number: Int) -> List<Text> {
  tab.texts(css(".passengers tbody tr > :nth-child({number})"))
}

test "the list gives everyone's dates and their part in the story" {
  pip = Person { name: "Pip", born: 1880, fate: :died(1882) }
  gran = Person { name: "Gran", born: 1950, fate: :living }
  tab = open_with([bea, cleo, gran, ben, sid, pip, ada])
  expect column(tab, 1) == ["Ada", "Pip", "Sid", "Ben", "Gran", "Cleo", "Bea"]
  expect column(tab, 2) == ["1850", "1880", "1900", "1910", "1950", "1985", "unknown"]
  expect column(tab, 3) == ["1930", "1882", "unknown", "1999", "living", "2020", "1940"]
  expect column(tab, 4) == ["80", "2", "", "89", "{this_year() - 1950}", "35", ""]
  expect column(tab, 5) == [
    "Tells Ben",
    "Left out: too young",
    "Left out: dates unknown",
    "Hears it from Ada, and tells Cleo",
    "Rides alongside",
    "Hears it from Ben",
    "Left out: dates unknown",
  ]
}

test "two tabs that work on one family keep each other's changes" {
  first = open_with([ada, ben])
  second = open_tab("/")
  first.click("Edit Ben")
  first.type("Name", "Benjamin")
  second.click("Remove Ada")
  add_relative(second, "Cleo", "1985", "2020")
  first.click("Save")
  expect train_names(first) == ["Benjamin", "Cleo"]
  expect train_names(second) == ["Benjamin", "Cleo"]
}

test "a form that's left open doesn't bring back dates that another tab has corrected" {
  first = open_with([ada, ben, cleo])
  second = open_tab("/")
  first.click("Edit Ben")
  first.type(role(:field, "Name"), "Benjamin")
  edit_relative(second, "Ben", "Died", "1950")
  first.press("enter")
  expect train_names(second) == ["Ada", "Ben", "Cleo"]
  expect second.texts(css(".stub h2")) == ["The story is lost in 1950"]
  expect first.texts(css("dialog [role=alert]")) == ["Another tab has changed or removed Ben."]
  expect first.value(role(:field, "Name")) == "Benjamin"
}

test "a correction isn't lost if another tab has removed the relative" {
  first = open_with([ada, ben, cleo])
  first.click("Edit Ben")
  first.type(role(:field, "Name"), "Benjamin")
  expect not first.is_visible("Add as a new relative")
  open_tab("/").click("Remove Ben")
  expect first.is_disabled("Save")
  first.click("Add as a new relative")
  expect train_names(first) == ["Ada", "Benjamin", "Cleo"] and first.count(role(:dialog)) == 0
}

test "a short year is asked about even once another tab has removed the relative" {
  first = open_with([ada, ben, sid])
  first.click("Edit Sid")
  first.type(role(:field, "Born"), "21")
  open_tab("/").click("Remove Sid")
  first.click("Add as a new relative")
  expect column(first, 2) == ["1850", "1910"]
  first.click("Add as written")
  expect column(first, 2) == ["21", "1850", "1910"]
}

test "holding Enter on Remove doesn't take a namesake too" {
  tab = open_with([ben, Person { ..ben, born: 1940 }, cleo])
  tab.press_in(css(".passengers tbody tr:first-child button:last-child"), "enter")
  tab.press("enter")
  expect column(tab, 2) == ["1940", "1985"]
}

type RowNumber = Int where 1 <= it <= 4

test "a Remove button removes its own relative and nobody else, however often it's pressed" (
  cousins: [(Bool, Bool); 4],
  row: RowNumber,
) {
  set_time_limit(5m)
  people = List.filled_by(4, place => {
    (is_ben, is_later) = cousins[place]
    born = Year(place + if is_later { 1950 } else { 1900 })
    Person { name: if is_ben { "Ben" } else { "Ada" }, born, fate: :unknown }
  })

  tab = open_with(people)
  var others = column(tab, 2)
  _ = others.remove(row - 1)
  tab.focus(css(".passengers tbody tr:nth-child({row}) button:last-child"))
  for _ in 0..3 { tab.press("enter") }

  expect column(tab, 2) == others
}
