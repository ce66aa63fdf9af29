import test_tabs { css, role }
import ./helpers {
  ada, add_relative, ben, cleo, dot, edit_relative, gaius, open_with, sid, train_names,
}

with test_tabs

test "a family is entered from nothing, and is still there after a reload" {
  tab = open_with([])
  expect tab.is_visible("The tracks are empty")
  add_relative(tab, "Gran", "1920", "2005")
  expect tab.is_visible("Add one more relative with known dates, and a story can set out.")
  expect tab.is_focused(role(:field, "Name")) and tab.value(role(:field, "Born")) == ""
  tab.type(role(:field, "Name"), "Me")
  tab.type(role(:field, "Born"), "1990")
  tab.click("Still living")
  tab.click("Add")
  expect not tab.is_checked("Still living")
  tab.reload()
  expect tab.texts(css(".stub p")) == ["Gran could have told Me in person."]
}

test "a slip is explained, and what was typed stays to be mended" {
  tab = open_with([ada])
  add_relative(tab, "Ben", "1999", "1910")
  expect tab.texts(css(".advice")) == ["The year of death is before the year of birth."]
  expect train_names(tab) == ["Ada"]
  tab.type(role(:field, "Born"), "1899")
  expect tab.texts(css(".advice")) == ["Leave a year blank if nobody knows it."]
  tab.click("Add")
  expect train_names(tab) == ["Ada", "Ben"]
}

test "the same relative can't be added twice, but a namesake can" {
  tab = open_with([ada])
  add_relative(tab, "Ada", "1850", "1930")
  expect tab.has_text(css(".advice"), "already on the list")
  add_relative(tab, "Ada", "1880", "1930")
  expect train_names(tab) == ["Ada", "Ada"]
}

test "a blank year of death puts someone on the platform, and the page says why" {
  tab = open_with([ada])
  add_relative(tab, "Me", "1990", "")
  expect tab.texts(css(".platform li b")) == ["Me"]
  expect tab.has_text(css(".toast"), "tick “Still living”")
}

test "a half-filled form survives being closed" {
  tab = open_with([ada, ben])
  tab.click("Add relatives")
  expect tab.is_focused(role(:field, "Name"))
  tab.type(role(:field, "Name"), "Cle")
  tab.click("Close")
  tab.click("Add relatives")
  expect tab.value(role(:field, "Name")) == "Cle"
}

test "finding a missing date can bridge a gap, and canceling changes nothing" {
  tab = open_with([ada, sid, cleo])
  tab.click("Add dates for Sid")
  tab.type(role(:field, "Died"), "1990")
  tab.click("Cancel")
  expect tab.texts(css(".stub h2")) == ["The story is lost in 1930"]
  tab.click("Add dates for Sid")
  expect tab.value(role(:field, "Born")) == "1900" and tab.value(role(:field, "Died")) == ""
  tab.type(role(:field, "Died"), "1990")
  tab.click("Save")
  expect tab.texts(css(".stub h2")) == ["2 handshakes"]
  expect tab.count(css(".platform")) == 0 and tab.count(role(:dialog)) == 0
}

test "a correction can't give someone impossible dates, or turn them into another relative" {
  tab = open_with([ada, Person { ..ada, name: "Twin" }])
  edit_relative(tab, "Twin", "Died", "1849")
  expect tab.texts(css("dialog .advice")) == ["The year of death is before the year of birth."]
  tab.type(role(:field, "Died"), "1930")
  tab.type(role(:field, "Name"), "Ada")
  tab.click("Save")
  expect tab.has_text(css("dialog .advice"), "already on the list")
  tab.click("Cancel")
  expect train_names(tab) == ["Ada", "Twin"]
}

test "a short year is held back until it's written in full" {
  tab = open_with([ada, ben, cleo, dot])
  tab.click("Add relatives")
  add_relative(tab, "Gran", "21", "99")
  expect train_names(tab) == ["Ada", "Ben", "Cleo", "Dot"]
  expect tab.texts(css("form [role=alert]")) == [
    "The years 21 and 99 are in the first century. If you meant later ones, write them in full.",
  ]

  // A second Enter isn't a yes.
  tab.press("enter")
  expect ["Name", "Born", "Died"].map(field => tab.value(role(:field, field)))
    == ["Gran", "21", "99"]
  expect train_names(tab) == ["Ada", "Ben", "Cleo", "Dot"]

  add_relative(tab, "Gran", "1921", "1999")
  add_relative(tab, "Ptolemy", "100", "170")
  expect train_names(tab) == ["Ptolemy", "Ada", "Ben", "Gran", "Cleo", "Dot"]
  expect tab.count(css("form [role=alert]")) == 0
}

test "a short year can be added as written, and that yes covers nothing else" {
  tab = open_with([])
  add_relative(tab, "Gaius", "1", "70")
  tab.click("Add as written")
  add_relative(tab, "Twin", "1", "70")
  expect tab.texts(css(".nameplate")) == ["Gaius 1–70"] and tab.is_visible("Add as written")
  tab.type(role(:field, "Died"), "71")
  expect not tab.is_visible("Add as written")
}

test "editing asks only about a year that has changed" {
  tab = open_with([gaius, ada])
  edit_relative(tab, "Gaius", "Name", "Caius")
  expect train_names(tab) == ["Caius", "Ada"]
  edit_relative(tab, "Caius", "Died", "71")
  expect tab.texts(css("dialog [role=alert]"))
    == ["The year 71 is in the first century. If you meant a later one, write it in full."]
  expect tab.texts(css(".nameplate small"))[0] == "1–70" and tab.value(role(:field, "Died")) == "71"
  tab.click("Save as written")
  expect tab.texts(css(".nameplate small"))[0] == "1–71" and tab.count(role(:dialog)) == 0
}

test "a short year that makes the dates impossible is named, and a form can't go ahead with it" {
  tab = open_with([])
  add_relative(tab, "Gran", "1921", "99")
  expect tab.texts(css("form [role=alert]")) == [
    "The year of death is before the year of birth. "
      + "The year 99 is in the first century. If you meant a later one, write it in full.",
  ]
  expect not tab.is_visible("Add as written")
}

test "the page says where each new relative has gone, and takes nobody without a name" {
  tab = open_with([ada, ben, cleo, dot])
  tab.click("Add relatives")
  add_relative(tab, "Bea", "UNKNOWN", "1940")
  expect tab.is_visible("Bea waits on the platform until you give a year of birth.")
  expect tab.texts(css(".platform li b, .platform li small")) == ["Bea", "?–1940"]
  add_relative(tab, " ", "1900", "1950")
  expect tab.texts(css(".advice")) == ["Give this relative a name."]
  add_relative(tab, "Gus", "1870", "1950")
  expect tab.is_visible("Gus is aboard.")
  expect train_names(tab) == ["Ada", "Gus", "Ben", "Cleo", "Dot"]
}
