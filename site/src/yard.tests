import test_tabs { css, open_tab }
import ./helpers { ada, ben, cleo, gaius, line_up_slider, open_with, sid, this_year, window_range }
import ./person { Person }

with test_tabs

test "each life has a train under its own years, in order of birth" {
  tab = open_with([cleo, ada, sid, ben])
  expect tab.texts(css(".nameplate b")) == ["Ada", "Ben", "Cleo"]
  expect tab.texts(css(".nameplate small")) == ["1850–1930", "1910–1999", "1985–2020"]
  expect window_range(tab, 0, ".unlit") == (1850, 1930)
  expect window_range(tab, 1, ".unlit") == (1910, 1999)
  expect window_range(tab, 1, ".lit") == (1915, 1999)
}

test "people with unknown dates are listed, and have no train" {
  tab = open_tab("/")
  expect tab.texts(css(".platform li b")) == ["Great-uncle Silas", "Aunt Bea"]
  expect tab.texts(css(".platform li small")) == ["1862–?", "?–1940"]
  expect tab.count(css(".train")) == 10
}

test "a living person's train runs to this year, under steam" {
  tab = open_with([ben, Person { ..cleo, fate: :living }])
  expect window_range(tab, 1, ".unlit") == (1985, this_year())
  expect tab.count(css(".headlight")) == 1
}

test "the remembering age decides which windows are lit" {
  tab = open_with([ada, ben])
  tab.type("Remembers from age", "12")
  expect window_range(tab, 1, ".lit") == (1922, 1999)
}

test "the axis has no year before 1, though ages start at 0" {
  tab = open_with([gaius, Person { name: "Julia", born: 40, fate: :died(110) }])
  expect tab.texts(css(".axis text"))[..2] == ["10", "20"]
  expect window_range(tab, 0, ".unlit") == (1, 70)
  tab.type(line_up_slider, "100")
  expect tab.texts(css(".axis text"))[..2] == ["0", "10"]
}
