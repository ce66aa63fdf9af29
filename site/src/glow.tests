import test_tabs { css }
import ./helpers {
  ada, axis_reading, ben, choose, cleo, dot, marked, numbers, open_family, open_with, spotlight,
  store_family, stub, window_range,
}

with test_tabs

const dee = Person { name: "Dee", born: 1920, fate: :died(1960) }

test "each handshake's shared years glow on both trains, and on no other" {
  tab = open_with([ada, ben, dee, cleo])
  expect window_range(tab, 0, ".tone-0") == (1915, 1930)
  expect window_range(tab, 1, ".tone-0") == (1915, 1930)
  expect window_range(tab, 1, ".tone-1") == (1990, 1999)
  expect window_range(tab, 3, ".tone-1") == (1990, 1999)
  expect tab.count(css(".windows.glowing")) == 4
}

test "a beam joins the two trains over their shared years" {
  tab = open_with([cleo, dee, ben, ada])
  corners = numbers(tab, ".beam.tone-1", "points")
  expect [0, 2, 4, 6].map(at => axis_reading(tab, corners[at])) == [1990, 2000, 2000, 1990]
  expect corners[1] == numbers(tab, "[data-track='1']", "transform")[1]
  expect corners[5] == numbers(tab, "[data-track='3']", "transform")[1]
}

test "a gap is marked over the years that nobody bridges" {
  tab = open_with([ada, cleo])
  (left, width) = (numbers(tab, ".silence", "x")[0], numbers(tab, ".silence", "width")[0])
  expect (axis_reading(tab, left), axis_reading(tab, left + width)) == (1930, 1990)
}

test "a spotlit train lights the years that it shares with everyone, until it's pressed again" {
  tab = open_with([ada, ben, dee, cleo])
  spotlight(tab, "Dee")
  expect window_range(tab, 0, ".glowing") == (1925, 1930)
  expect window_range(tab, 1, ".glowing") == (1925, 1960)
  expect tab.texts(css(".nameplate em")) == ["6 shared years", "36 shared years"]
  expect tab.count(css(".beam")) == 0 and tab.is_visible("Carry on")
  spotlight(tab, "Dee")
  expect tab.count(css(".beam")) == 2 and tab.count(css(".nameplate em")) == 0
}

test "beside a spotlit train, those who never met its person say so, and still glow" {
  tab = open_family(marked([ada, ben, cleo, dot], [(ben, cleo), (ben, dot)]))
  spotlight(tab, "Ben")
  expect tab.texts(css(".legend span:has(.glowing)")) == ["shared with Ben"]
  expect tab.texts(css(".nameplate")) == [
    "Ada 1850–1930 16 shared years",
    "Ben 1910–1999",
    "Cleo 1985–2020 10 shared years, never met",
    "Dot b. 2010 never met",
  ]
  expect window_range(tab, 2, ".glowing") == (1990, 1999)

  spotlight(tab, "Cleo")
  expect tab.texts(css(".nameplate em")) == ["10 shared years, never met", "6 shared years"]

  // This makes a new chain, which takes over from the picked train.
  tab.click("Take back: Ben and Cleo")
  spotlight(tab, "Cleo")
  expect tab.texts(css(".nameplate em")) == ["10 shared years", "6 shared years"]
}

// Ida shares just one year with Ada, and Pip has none to share.
test "whichever train is spotlit, every label follows the marks as they change" {
  set_time_limit(120s)
  ida = Person { name: "Ida", born: 1925, fate: :died(1940) }
  pip = Person { name: "Pip", born: 1950, fate: :died(1952) }
  people = [ada, ben, ida, pip, cleo]
  spotlit = each(people)
  tab = open_with(people)
  spotlight(tab, spotlit.name)
  for one in people {
    for other in people.filter(person => person != one) {
      chain = stub(tab)
      store_family(tab, marked(people, [(one, other)]))
      if stub(tab) != chain { spotlight(tab, spotlit.name) }
      expect tab.texts(css(".nameplate")) == people.map(person => {
        never_met = (person, spotlit) == (one, other) or (spotlit, person) == (one, other)
        expected_label(person, spotlit, never_met)
      })
    }
  }
}

fn is_old_enough(person: Person, year: Int) -> Bool {
  person.fate is :died(died) and person.birth_year() + 5 <= year <= died
}

fn expected_label(person: Person, spotlit: Person, never_met: Bool) -> Text {
  years = List.filled_by(200, n => 1850 + n)
  shared = years.count(year => is_old_enough(person, year) and is_old_enough(spotlit, year))
  "{person.name} {person.dates()}" + match (if person == spotlit { 0 } else { shared }, never_met) {
    (0, false) => ""
    (0, true) => " never met"
    (1, false) => " 1 shared year"
    (1, true) => " 1 shared year, never met"
    (count, false) => " {count} shared years"
    (count, true) => " {count} shared years, never met"
  }
}

test "a new chain takes over from a spotlit train" {
  tab = open_with([ada, ben, dee, cleo])
  spotlight(tab, "Dee")
  choose(tab, "To the child", ben)
  expect tab.count(css(".beam")) == 1
}

test "a halo covers just the windows that glow" {
  tab = open_with([ada, ben])
  halo = "[data-track='0'] .halo"
  left = numbers(tab, "[data-track='0']", "transform")[0] + numbers(tab, halo, "x")[0]
  expect axis_reading(tab, left) == 1915
  expect axis_reading(tab, left + numbers(tab, halo, "width")[0]) == 1931
}
