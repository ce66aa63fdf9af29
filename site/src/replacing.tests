import json
import test_tabs { css, open_tab, role }
import ./helpers {
  ada, add_relative, ben, choose_from_more, cleo, edit_relative, marked, open_family, open_with,
  store_family, stored_text, train_names,
}

with test_tabs

test "the example makes way for one's own family without a question" {
  tab = open_tab("/")
  tab.click("Start your own")
  expect tab.is_visible("The tracks are empty") and tab.is_focused(role(:field, "Name"))
  expect not tab.is_visible("Start your own")
}

test "one's own family is only replaced after a yes" {
  tab = open_with([ada, ben])
  choose_from_more(tab, "Start a new family")
  tab.click("Keep them")
  expect train_names(tab) == ["Ada", "Ben"]
  choose_from_more(tab, "Example: Galileo to Vera Rubin")
  tab.click("Replace them")
  expect tab.texts(css(".stub > *")) == [
    "6 handshakes",
    "A story from Galileo Galilei could have reached Vera Rubin, born 364 years later, through "
      + "Giovanni Cassini, Émilie du Châtelet, Charles Messier, Mary Somerville and "
      + "Annie Jump Cannon.",
  ]
}

test "a yes doesn't cover relatives whom another tab added after the question" {
  first = open_with([ada, ben])
  choose_from_more(first, "Start a new family")
  second = open_tab("/")
  second.click("Add relatives")
  add_relative(second, "Cleo", "1985", "2020")
  expect first.has_text(css("dialog"), "The 2 relatives on this page")
  first.click("Replace them")
  expect train_names(second) == ["Ada", "Ben", "Cleo"]
  expect first.has_text(css("dialog"), "The 3 relatives on this page")
  first.click("Replace them")
  expect train_names(second).is_empty()
}

test "a family that couldn't be saved can still be replaced, after one yes" {
  tab = open_with([ada, ben, cleo])
  tab.set_storage_full(true)
  edit_relative(tab, "Ben", "Name", "Benjamin")
  choose_from_more(tab, "Example: Galileo to Vera Rubin")
  tab.click("Replace them")
  expect train_names(tab)[0] == "Galileo Galilei"
  choose_from_more(tab, "Example: an invented family")
  expect train_names(tab)[0] == "Eliza Marsh"
}

test "the question says what would be lost, and that only a link keeps marks" {
  example = samples.invented.people
  (family, lost, remedy) = each(
    (Family([ada, ben]), "The 2 relatives", "download the list"),
    (
      marked([ada, ben], [(ada, ben)]),
      "The 2 relatives and 1 “never met” mark",
      "save a link to this family",
    ),
    (
      marked(example, [(example[0], example[3])]),
      "1 “never met” mark",
      "save a link to this family",
    ),
  )

  tab = open_family(family)
  choose_from_more(tab, each("Example: an invented family", "Start a new family"))
  expect tab.texts(css("dialog p")) == [
    "{lost} on this page will be forgotten. To keep a copy, {remedy} first. "
      + "Only a link keeps “never met” marks.",
  ]
  tab.click("Keep them")
  expect stored_text(tab) == json.encode(family)
}

test "a yes doesn't cover a mark that another tab made after the question" {
  tab = open_with([ada, ben])
  choose_from_more(tab, "Start a new family")
  store_family(tab, marked([ada, ben], [(ada, ben)]))
  tab.click("Replace them")
  expect tab.has_text(css("dialog"), "and 1 “never met” mark") and train_names(tab).size == 2
  tab.click("Replace them")
  expect train_names(tab).is_empty()
}
