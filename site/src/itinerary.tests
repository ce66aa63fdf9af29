import test_tabs { css }
import ./helpers { ada, ben, cleo, numbers, open_with }
import ./person { Person }

with test_tabs

test "each card gives the year, both ages, and the other years that would do" {
  tab = open_with([ada, ben, Person { ..cleo, born: 1994 }])
  expect tab.texts(css(".handshake h3")) == ["1922", "1999"]
  expect tab.texts(css(".handshake p")) == ["Ada, 72, tells Ben, 12.", "Ben, 89, tells Cleo, 5."]
  expect tab.texts(css(".handshake small"))
    == ["Any of 16 years would do, from 1915 to 1930.", "A close call: no other year would do."]
}

test "a card shows its handshake in the yard" {
  tab = open_with([ada, ben, cleo])
  tab.click("Show handshake 2")
  expect tab.texts(css(".player p")) == ["Ben, 84, tells Cleo, 9."]
  expect tab.texts(css(".crossing h3")) == ["1994"]
  expect numbers(tab, ".handshake.tone-0 .held", "transform")[0] > 0.0
}
