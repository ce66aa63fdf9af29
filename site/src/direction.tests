// test/direction.py checks how some sentences are drawn. These check that no name is left out.
import json
import test_tabs { BrowserTab, css, role }
import ./family { Family }
import ./helpers {
  ada, add_relative, baby, ben, between, choose_from_more, cleo, copied_link, dot, link_holding,
  marked, open_with, progress_slider, sid, spotlight, store_family, stored_text,
}
import ./person { Person }

with test_tabs

// Every name here begins with this letter, which is how it's found on the page.
const alef = 'א'

fn in_hebrew(person: Person) -> Person { Person { ..person, name: "{alef}{person.name}" } }

// A name is on its own if it's between Unicode's isolates, or is all that an isolating element has.
fn expect_every_name_on_its_own(tab: BrowserTab) {
  page = tab.texts(css("body"))[0]
  var outside = 0, rest = page[..]
  while rest.cut_text("{alef}") is (before, some(after)) {
    if before.ends_with("\u{2068}") {
      expect after.cut_text("\u{2069}") is (name, some(_)) and not name.has(' ')
    } else {
      outside += 1
    }

    rest = after
  }

  elements = tab.texts(css("bdi, [dir=auto]")).filter(text => text.starts_with("{alef}"))
  expect page.contains("{alef}") and outside == elements.size
  expect elements.all(text => not text.has(' '))
}

// Between them, these give a journey every outcome, and the ticket both kinds of notice.
const relatives = [
  Person { name: "Pip", born: 1690, fate: :died(1692) },
  Person { name: "Old", born: 1700, fate: :died(1750) },
  ada,
  ben,
  cleo,
  Person { ..dot, name: "Ada" },
  baby,
  sid,
].map(in_hebrew)

test "whatever the journey, every name on the page is on its own" {
  set_time_limit(5m)
  from = each(relatives)
  family = marked(relatives, [(relatives[4], relatives[5])])
  tab = open_with([])
  for to in relatives {
    store_family(tab, between(from, to, family))
    expect_every_name_on_its_own(tab)
    if tab.count(css(".player")) == 0 { continue }
    end = tab.attribute(progress_slider, "max")?.to_int() else panic("a slider has an end")
    for notch in [min(30, end), end] {
      tab.type(progress_slider, "{notch}")
      expect_every_name_on_its_own(tab)
    }
  }
}

test "so is every name in a menu, a toast, the legend or a complaint" {
  set_time_limit(120s)
  people = [ada, ben, cleo].map(in_hebrew)
  tab = open_with(people)
  spotlight(tab, "אBen")
  for menu in ["From the ancestor", "One relative"] {
    tab.click(menu)
    expect_every_name_on_its_own(tab)
    tab.click(role(:option, "אAda 1850–1930"))
  }

  tab.click("Add relatives")
  for (born, died) in [("1900", "1950"), ("1900", ""), ("", "1950"), ("אDot", "")] {
    add_relative(tab, "אGus", born, died)
    expect_every_name_on_its_own(tab)
  }

  tab.click("Remove אCleo")
  tab.click("Edit אBen")
  store_family(tab, Family([people[0]]))
  expect tab.is_visible("Add as a new relative")
  expect_every_name_on_its_own(tab)
  expect tab.count(css("label.name input")) == tab.count(css("label.name input[dir=auto]"))
  tab.click("Cancel")

  choose_from_more(tab, "Add a list")
  for row in ["אRex, 1900, 1850", "1850, אRex, 1900", "אRex, 1, 70"] {
    tab.type(css("#list"), row)
    tab.click("Add everyone")
    expect tab.has_text(css("dialog [role=alert]"), "אRex")
    expect_every_name_on_its_own(tab)
  }
}

test "a name from any right-to-left script is set apart, and others are left as they are" {
  for name in ["שרה", "مريم", "ܡܪܝܡ", "ޢަލީ", "ߊߟߌ", "𞤀𞤤𞤭", "ﻣﺮﻳﻢ", "Sarah (שרה)"] {
    expect isolated(name) == "\u{2068}{name}\u{2069}"
  }

  for name in ["Ada", "Zoë O’Neil", "Nguyễn", "Ольга", "李"] { expect isolated(name) == name }
}

test "saving, searching, a link and a download have the name just as it was typed" {
  name = each("שרה", "مريم")
  tab = open_with([ada, ben])
  tab.click("Add relatives")
  add_relative(tab, name, "1860", "1930")
  saved = json.encode(Family([ada, ben, Person { name, born: 1860, fate: :died(1930) }]))
  expect stored_text(tab) == saved
  expect copied_link(tab) == link_holding(saved)
  choose_from_more(tab, "Download the list")
  expect tab.downloads()[0].text().ends_with("\r\n{name},1860,1930\r\n")
  tab.type("Search", name)
  expect tab.texts(css(".passengers tbody b")) == [name]
  tab.click("From the ancestor")
  expect tab.texts(role(:option))[1] == "{name} 1860–1930"
}
