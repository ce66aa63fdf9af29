import test_tabs { css, open_tab }
import ./family { Family }
import ./helpers { ada, add_list, ben, card_years, open_with, stub }
import ./person { Person, Year }

with test_tabs

test "README.md's example runs as it's shown" {
  tab = open_tab("/")
  tab.click("Start your own")
  add_list(
    tab,
    "Ada, 1850, 1930\nBen, 1910, 1999\nCleo, 1985, 2020\nDot, 2010, living\nSilas, 1800, ?",
  )

  answer = stub(tab)
  expect answer == [
    "3 handshakes",
    "A story from Ada could have reached Dot, born 160 years later, through Ben and Cleo.",
  ]
  expect card_years(tab) == "1922 1994 2017"
  expect tab.texts(css(".handshake p, .handshake small")) == [
    "Ada, 72, tells Ben, 12.",
    "Any of 16 years would do, from 1915 to 1930.",
    "Ben, 84, tells Cleo, 9.",
    "Any of 10 years would do, from 1990 to 1999.",
    "Cleo, 32, tells Dot, 7.",
    "Any of 6 years would do, from 2015 to 2020.",
  ]
  expect tab.texts(css(".platform li b")) == ["Silas"]

  tab.click("They never met: Ben and Cleo")
  expect stub(tab)[..2] == [
    "A missed connection",
    "Ben could have had the story in time to tell Cleo, but they never met.",
  ]
  tab.click("Take the mark back: Ben and Cleo")
  expect stub(tab) == answer
}

test "the page survives being used at random" {
  set_time_limit(120s)
  tab = open_tab("/")
  tab.set_frame_rate(2)
  tab.run_random_steps(120)
}

// A link can hold dates that the form would refuse.
test "whatever their dates, everyone is on a train or on the platform" (people: [Person; 3]) {
  set_time_limit(5m)
  tab = open_with(people)
  expect tab.count(css(".train")) + tab.count(css(".platform li")) == Family(people).people.size
}

test "a family of three hundred gets its chain" {
  set_time_limit(120s)
  tab = open_with(List.filled_by(300, n => Person {
    name: "Cousin {n}",
    born: Year(1600 + n),
    fate: :died(Year(1665 + n)),
  }))

  // Each can tell someone who's up to 60 years younger, and the ends are 299 years apart.
  expect tab.texts(css(".stub h2")) == ["5 handshakes"]
}

test "a very long name doesn't push the page off a phone" {
  set_time_limit(120s)
  name = "Wolfeschlegelsteinhausen".repeat(5)
  tab = open_with([Person { ..ada, name }, ben, Person { ..ben, name, born: none }])
  tab.resize(340, 700)
  tab.click("Add relatives")
  expect not tab.overflows_horizontally(css("html"))
}
