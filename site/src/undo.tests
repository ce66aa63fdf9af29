// Undo on the page. removals.tests compares it with a slow model.
import json
import test_tabs { BrowserTab, css, open_blank_tab, open_tab, wait }
import ./helpers {
  ada, add_relative, ben, choose, choose_from_more, cleo, copied_link, dot, edit_relative, eve, gus,
  link_to, marked, open_between, open_family, open_with, pairs, pick_year, press_undo, store_text,
  stored_text, stub, ticket_ends, train_names,
}

with test_tabs

test "removing a carrier breaks the chain, and Undo mends it without losing later work" {
  tab = open_with([cleo, ada, ben])
  tab.click("Remove Ben")
  expect tab.texts(css(".stub h2")) == ["The story is lost in 1930"]
  edit_relative(tab, "Ada", "Name", "Adelaide")
  tab.click("Undo")
  expect train_names(tab) == ["Adelaide", "Ben", "Cleo"]
}

test "Undo gives a relative back their part as the child" {
  tab = open_with([ada, ben, cleo])
  choose(tab, "To the child", ben)
  tab.click("Remove Ben")
  tab.click("Undo")
  expect ticket_ends(tab) == ["Ada", "Ben"]
}

test "Undo brings back the same chain, even where another is as short" {
  tab = open_with([ada, ben, Person { ..ben, name: "Twin" }, cleo])
  answer = tab.texts(css(".stub p"))
  expect answer[0].ends_with("through Ben.")
  tab.click("Remove Ben")
  tab.click("Undo")
  expect tab.texts(css(".stub p")) == answer
}

test "a mark follows a relative through corrections, the platform, a removal and Undo" {
  tab = open_between(ada, cleo, marked([ada, ben, cleo, eve], [(ada, ben)]))
  edit_relative(tab, "Ben", "Name", "Benjamin")
  expect pairs(tab) == ["Ada and Benjamin"]
  for died in ["", "1999"] {
    edit_relative(tab, "Benjamin", "Died", died)
    expect pairs(tab) == ["Ada and Benjamin"]
  }

  tab.click("Remove Benjamin")
  expect pairs(tab).is_empty()
  tab.click("Undo")
  expect pairs(tab) == ["Ada and Benjamin"] and stub(tab)[0] == "3 handshakes"
}

test "Undo brings back a mark whose other person has been corrected meanwhile, in any tab" {
  tab = open_family(marked([ada, ben, cleo, eve], [(ada, ben), (ben, eve)]))
  second = open_tab("/")
  tab.click("Remove Ben")
  editor = if each(true, false) { tab } else { second }
  edit_relative(editor, "Ada", "Name", "Adelaide")
  edit_relative(editor, "Adelaide", "Died", "")

  // Someone new in Eve's place isn't Eve.
  second.click("Remove Eve")
  add_relative(second, "Gus", "1870", "1950")
  tab.click("Undo")
  expect pairs(tab) == ["Adelaide and Ben"]
}

fn without_ben_and_cleo() -> BrowserTab {
  tab = open_family(marked([ada, ben, cleo, dot], [(ben, cleo)]))
  tab.click("Remove Ben")
  tab.click("Remove Cleo")
  tab
}

test "two Undos give back the mark between their relatives, in either order" {
  tab = without_ben_and_cleo()
  for name in each(["Ben", "Cleo"], ["Cleo", "Ben"]) { press_undo(tab, name) }

  expect pairs(tab) == ["Ben and Cleo"] and stub(tab)[0] == "A missed connection"
  expect tab.texts(css(".handshake h3")) == ["1922"]
}

test "a mark that's waiting for a second Undo follows a correction" {
  tab = without_ben_and_cleo()
  press_undo(tab, "Ben")
  edit_relative(tab, "Ben", "Name", "Benjamin")
  press_undo(tab, "Cleo")
  expect pairs(tab) == ["Benjamin and Cleo"]
}

test "someone who's typed in afresh gets no old mark, before the other's Undo or after it" {
  is_undone_first = each(true, false)
  tab = without_ben_and_cleo()
  if is_undone_first { press_undo(tab, "Ben") }
  tab.click("Add relatives")
  add_relative(tab, "Cleo", "1985", "2020")
  if not is_undone_first { press_undo(tab, "Ben") }
  expect pairs(tab).is_empty() and stub(tab)[0] == "3 handshakes"
}

test "two Undos give back the list's order, and so the go-between" {
  tab = open_with([ada, ben, Person { ..ben, name: "Bob" }, cleo])
  answer = stub(tab)
  expect answer[0] == "2 handshakes" and answer[1].ends_with("through Ben.")
  tab.click("Remove Ben")
  tab.click("Remove Bob")
  for name in each(["Ben", "Bob"], ["Bob", "Ben"]) { press_undo(tab, name) }

  expect stub(tab) == answer
  choose_from_more(tab, "Download the list")
  expect tab.downloads()[0]
    .text()
    .ends_with("Ada,1850,1930\r\nBen,1910,1999\r\nBob,1910,1999\r\nCleo,1985,2020\r\n")
}

test "an Undo doesn't take the ticket from someone who was chosen later, and removed too" {
  tab = open_with([ada, ben, cleo, dot])
  for person in [ben, cleo] {
    choose(tab, "From the ancestor", person)
    tab.click("Remove {person.name}")
  }

  for name in each(["Ben", "Cleo"], ["Cleo", "Ben"]) { press_undo(tab, name) }

  expect ticket_ends(tab) == ["Cleo", "Dot"]
}

test "two tabs that each remove someone get everything back, if the later one undoes first" {
  family = marked([ada, ben, cleo, dot], [(ben, cleo)])
  (first, second) = (open_family(family), open_tab("/"))
  first.click("Remove Ben")
  second.click("Remove Cleo")
  second.click("Undo")
  first.click("Undo")
  expect stored_text(first) == json.encode(family)
}

test "the compared age drops while the longest life is removed, and Undo gives it back" {
  compared = css(".comparison b, .comparison p, .tag text")
  at_85: List<Text> = ["Everyone at age 85", "Reached by 1 of 4, in the years on the tags.", "1995"]
  tab = open_with([ada, ben, cleo, dot])
  tab.click("Line up by age")
  wait(2s)
  tab.type("Age to compare", "85")
  expect tab.texts(compared) == at_85
  tab.click("Remove Ben")
  expect tab.texts(compared)
    == ["Everyone at age 80", "Reached by 1 of 3, in the years on the tags.", "1930"]
  tab.click("Undo")
  expect tab.texts(compared) == at_85
}

test "Undo doesn't bring back the picks that a removal forgot" {
  tab = open_with([ada, ben, cleo, dot])
  pick_year(tab, 1, 1930)
  expect tab.is_visible("Back to the middle years")
  tab.click("Remove Cleo")
  expect stub(tab)[0] == "The story is lost in 1999" and tab.texts(css(".handshake h3")) == ["1922"]
  tab.click("Undo")
  expect stub(tab)[0] == "3 handshakes" and not tab.is_visible("Back to the middle years")
  expect tab.texts(css(".handshake h3")) == ["1922", "1994", "2017"]
}

test "Undo puts a chosen child back on the platform, with their mark and their notice" {
  shown = css(".notice, .never-met li b, .platform li b, .platform li small")
  at_first: List<Text> = [
    "Cleo was chosen as the child, but their dates are unknown, so Dot stands in.",
    "Ada and Cleo",
    "Cleo",
    "1985–?",
  ]

  tab = open_family(marked([ada, ben, cleo, dot], [(ada, cleo)]))
  choose(tab, "To the child", cleo)
  edit_relative(tab, "Cleo", "Died", "unknown")
  expect tab.texts(shown) == at_first
  tab.click("Remove Cleo")
  expect tab.texts(shown).is_empty()
  tab.click("Undo")
  expect tab.texts(shown) == at_first
}

test "an Undo doesn't carry someone over into the next family" {
  tab = open_with([ada, ben, cleo])
  tab.click("Remove Ben")
  expect tab.is_visible("Undo")
  choose_from_more(tab, "Start a new family")
  tab.click("Replace them")
  expect not tab.is_visible("Undo")
}

fn without_ben() -> BrowserTab {
  tab = open_family(marked([ada, ben, cleo], [(ben, cleo)]))
  tab.click("Remove Ben")
  tab
}

test "Undo is withdrawn when another tab replaces the family" {
  link = link_to([ada, dot])
  first = without_ben()
  second = open_tab(link)
  expect first.is_visible("Undo")
  second.click("Replace them")
  for tab in [first, second] {
    expect not tab.is_visible("Undo") and train_names(tab) == ["Ada", "Dot"]
    expect tab.count(css(".never-met li")) == 0 and stub(tab)[0] == "The story is lost in 1930"
  }
}

test "Undo stays on offer when another tab keeps the family" {
  link = link_to([ada, dot])
  first = without_ben()
  open_tab(link).click("Keep them")
  first.click("Undo")
  expect train_names(first) == ["Ada", "Ben", "Cleo"]
  expect pairs(first) == ["Ben and Cleo"]
}

// Ben has been removed, which leaves Ada and Cleo. Some replacements look just like another change.
table Change                | replaces: Bool {
  link_to_strangers         | true
  link_that_differs_in_one  | true
  link_with_one_more        | true
  link_to_the_same_family   | true
  example                   | true
  new_start                 | true
  new_start_and_a_link_back | true
  declined_new_start        | false
  damaged_link              | false
  reload                    | false
  addition                  | false
  correction                | false
  removal_of_everyone       | false
  choice                    | false
}

fn make(change: Change, tab: BrowserTab) {
  match change {
    :link_to_strangers => tab.visit(link_to([dot, eve, gus]))
    :link_that_differs_in_one => tab.visit(link_to([ada, dot]))
    :link_with_one_more => tab.visit(link_to([ada, cleo, dot]))
    :link_to_the_same_family => tab.visit(copied_link(tab))
    :example => choose_from_more(tab, "Example: an invented family")
    :new_start => choose_from_more(tab, "Start a new family")
    :new_start_and_a_link_back => {
      link = copied_link(tab)
      make(:new_start, tab)
      tab.visit(link)
    }
    :declined_new_start => {
      choose_from_more(tab, "Start a new family")
      tab.click("Keep them")
    }
    :damaged_link => tab.visit("/#family=e")
    :reload => tab.reload()
    :addition => {
      tab.click("Add relatives")
      add_relative(tab, "Gus", "1870", "1950")
    }
    :correction => edit_relative(tab, "Cleo", "Name", "Dot")
    :removal_of_everyone => for name in ["Ada", "Cleo"] { tab.click("Remove {name}") }
    :choice => choose(tab, "From the ancestor", cleo)
  }

  if tab.is_visible("Replace them") { tab.click("Replace them") }
}

test "whatever another tab does, Undo is withdrawn just when the family is replaced" {
  change = each(Change.all)
  first = without_ben()
  make(change, open_tab("/"))
  expect first.is_visible("Undo") == not change.replaces
  if change.replaces { return }
  first.click("Undo")
  expect train_names(first).has("Ben")
}

// The change is made in another browser, since a tab of this one would always be heard.
fn store_after(change: Change, tab: BrowserTab, is_heard: Bool) {
  other = open_blank_tab(browser: "other")
  store_text(other, stored_text(tab))
  other.visit("/")
  make(change, other)
  store_text(tab, stored_text(other), is_heard)
}

test "a tab that slept through the change puts nothing into a family that has replaced its own" {
  change = each(Change.all)
  first = without_ben()
  store_after(change, first, is_heard: false)
  changed = stored_text(first)
  first.click("Undo")
  expect (stored_text(first) == changed) == change.replaces
  expect train_names(first).has("Ben") == not change.replaces
}

test "a removal from the new family can be undone, and brings back nothing of the old" {
  first = without_ben()
  store_after(:link_with_one_more, first, is_heard: each(true, false))
  first.click("Remove Cleo")
  first.click("Undo")
  expect train_names(first) == ["Ada", "Cleo", "Dot"] and first.count(css(".never-met li")) == 0
}
