import test_tabs { BrowserTab, css }
import ./helpers {
  ada, ben, cleo, eve, fay, gus, marked, numbers, open_between, open_with, spotlight, window_range,
}
import ./person { Person }

with test_tabs

test "each card gives the year, both ages, and the other years that would do" {
  tab = open_with([ada, ben, Person { ..cleo, born: 1994 }])
  expect tab.texts(css(".handshake h3")) == ["1922", "1999"]
  expect tab.texts(css(".handshake p")) == ["Ada, 72, tells Ben, 12.", "Ben, 89, tells Cleo, 5."]
  expect tab.texts(css(".handshake small"))
    == ["Any of 16 years would do, from 1915 to 1930.", "A close call: no other year would do."]
}

test "a card shows its handshake in the yard" {
  tab = open_with([ada, ben, cleo])
  tab.click("Show handshake 2")
  expect tab.texts(css(".player p")) == ["Ben, 84, tells Cleo, 9."]
  expect tab.texts(css(".crossing h3")) == ["1994"]
  expect numbers(tab, ".handshake.tone-0 .held", "transform")[0] > 0.0
}

fn small_print(tab: BrowserTab, card: Int) -> Text {
  tab.texts(css(".handshake:nth-child({card}) small")).join(" ")
}

test "a card whose years overlap the last one's says that its teller must have heard it first" {
  family = marked([ada, ben, cleo, eve], [(ada, ben)])
  tab = open_between(ada, cleo, family)
  expect [1, 2, 3].map(card => small_print(tab, card)) == [
    "Any of 66 years would do, from 1855 to 1920.",
    "Any of 6 years would do, from 1915 to 1920. Eve must have heard it first.",
    "Any of 10 years would do, from 1990 to 1999.",
  ]

  back = open_between(ben, ada, family)
  expect back.texts(css(".handshake h3")) == ["1917", "1917"]
  expect [1, 2].map(card => small_print(back, card)) == [
    "Any of 6 years would do, from 1915 to 1920.",
    "Any of 6 years would do, from 1915 to 1920. Eve must have heard it first.",
  ]
}

test "one year in common is an overlap" {
  tab = open_between(
    ada,
    ben,
    marked([ada, ben, Person { ..eve, fate: :died(1915) }], [(ada, ben)]),
  )
  expect small_print(tab, 2)
    == "A close call: no other year would do. Eve must have heard it first."
}

test "a card offers only the years that fit the whole chain, and only those glow" {
  tab = open_between(ada, fay, marked([ada, ben, fay, gus], [(ada, fay)]))
  expect tab.texts(css(".handshake h3")) == ["1887", "1892"]
  expect tab.texts(css(".handshake p")) == ["Ada, 37, tells Gus, 17.", "Gus, 22, tells Fay, 12."]
  expect small_print(tab, 1) == "Any of 26 years would do, from 1875 to 1900."
  expect small_print(tab, 2)
    == "Any of 16 years would do, from 1885 to 1900. Gus must have heard it first."
  expect window_range(tab, each(0, 1), ".tone-0") == (1875, 1900)
  spotlight(tab, "Ada")
  expect window_range(tab, 1, ".glowing") == (1875, 1930)
}

test "a detour takes the long way to a go-between if the quick way is too late" {
  hal = Person { name: "Hal", born: 1845, fate: :died(1870) }
  ivy = Person { name: "Ivy", born: 1860, fate: :died(1880) }
  tab = open_between(
    ada,
    fay,
    marked([ada, ben, fay, gus, hal, ivy], [(ada, fay), (ada, gus), (ada, ivy)]),
  )
  expect tab.has_text(css(".stub"), "through Hal, Ivy and Gus.")
  expect tab.texts(css(".handshake h3")) == ["1862", "1867", "1877", "1892"]
}
