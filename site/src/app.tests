import test_tabs { css, open_tab }
import ./family { Family }
import ./helpers { ada, ben, open_with }
import ./person { Person, Year }

with test_tabs

test "the page survives being used at random" {
  set_time_limit(120s)
  tab = open_tab("/")
  tab.set_frame_rate(2)
  tab.run_random_steps(120)
}

// A link can hold dates that the form would refuse.
test "whatever their dates, everyone is on a train or on the platform" (people: [Person; 3]) {
  set_time_limit(5m)
  tab = open_with(people)
  expect tab.count(css(".train")) + tab.count(css(".platform li")) == Family(people).people.size
}

test "a family of three hundred gets its chain" {
  set_time_limit(120s)
  tab = open_with(List.filled_by(300, n => Person {
    name: "Cousin {n}",
    born: Year(1600 + n),
    fate: :died(Year(1665 + n)),
  }))

  // Each can tell someone who's up to 60 years younger, and the ends are 299 years apart.
  expect tab.texts(css(".stub h2")) == ["5 handshakes"]
}

test "a very long name doesn't push the page off a phone" {
  set_time_limit(120s)
  name = "Wolfeschlegelsteinhausen".repeat(5)
  tab = open_with([Person { ..ada, name }, ben, Person { ..ben, name, born: none }])
  tab.resize(340, 700)
  tab.click("Add relatives")
  expect not tab.overflows_horizontally(css("html"))
}
