import test_tabs { BrowserTab, css }
import ./family { Family }
import ./helpers {
  ada, add_relative, ben, cleo, dot, edit_relative, marked, open_family, open_with, pick_from_menu,
  stub,
}
import ./person { Person }

with test_tabs

fn pairs(tab: BrowserTab) -> List<Text> { tab.texts(css(".never-met li b")) }

fn undo(tab: BrowserTab, name: Str) {
  place = tab.texts(css(".toast")).find_where(text => text.starts_with("{name} was"))
    else panic("there's no Undo for {name}")
  tab.click(css(".toast:nth-child({place + 1}) button", text: "Undo"))
}

fn without_ben_and_cleo() -> BrowserTab {
  tab = open_family(marked([ada, ben, cleo, dot], [(ben, cleo)]))
  tab.click("Remove Ben")
  tab.click("Remove Cleo")
  tab
}

test "two Undos give back the mark between their relatives, in either order" {
  tab = without_ben_and_cleo()
  for name in each(["Ben", "Cleo"], ["Cleo", "Ben"]) { undo(tab, name) }

  expect pairs(tab) == ["Ben and Cleo"] and stub(tab)[0] == "A missed connection"
  expect tab.texts(css(".handshake h3")) == ["1922"]
}

test "a mark that's waiting for a second Undo follows a correction" {
  tab = without_ben_and_cleo()
  undo(tab, "Ben")
  edit_relative(tab, "Ben", "Name", "Benjamin")
  undo(tab, "Cleo")
  expect pairs(tab) == ["Benjamin and Cleo"]
}

test "someone who's typed in afresh gets no old mark, before the other's Undo or after it" {
  is_undone_first = each(true, false)
  tab = without_ben_and_cleo()
  if is_undone_first { undo(tab, "Ben") }
  tab.click("Add relatives")
  add_relative(tab, "Cleo", "1985", "2020")
  if not is_undone_first { undo(tab, "Ben") }
  expect pairs(tab).is_empty() and stub(tab)[0] == "3 handshakes"
}

test "two Undos give back the list's order, and so the go-between" {
  tab = open_with([ada, ben, Person { ..ben, name: "Bob" }, cleo])
  answer = stub(tab)
  expect answer[0] == "2 handshakes" and answer[1].ends_with("through Ben.")
  tab.click("Remove Ben")
  tab.click("Remove Bob")
  for name in each(["Ben", "Bob"], ["Bob", "Ben"]) { undo(tab, name) }

  expect stub(tab) == answer
  pick_from_menu(tab, "Download the list")
  expect tab.downloads()[0]
    .text()
    .ends_with("Ada,1850,1930\r\nBen,1910,1999\r\nBob,1910,1999\r\nCleo,1985,2020\r\n")
}
