import json
import test_tabs { BrowserTab, css, open_blank_tab, open_tab, role }
import ./helpers {
  ada, add_relative, ben, choose, cleo, copied_link, dot, edit_relative, eve, gus, marked,
  open_family, open_with, pick_from_menu, stub, train_names,
}
import ./person { Person }

with test_tabs

test "the example makes way for one's own family without a question" {
  tab = open_tab("/")
  tab.click("Start your own")
  expect tab.is_visible("The tracks are empty") and tab.is_focused(role(:field, "Name"))
  expect not tab.is_visible("Start your own")
}

test "one's own family is only replaced after a yes" {
  tab = open_with([ada, ben])
  pick_from_menu(tab, "Start a new family")
  tab.click("Keep them")
  expect train_names(tab) == ["Ada", "Ben"]
  pick_from_menu(tab, "Example: Galileo to Vera Rubin")
  tab.click("Replace them")
  expect tab.texts(css(".stub > *")) == [
    "6 handshakes",
    "A story from Galileo Galilei could have reached Vera Rubin, born 364 years later, through "
      + "Giovanni Cassini, Émilie du Châtelet, Charles Messier, Mary Somerville and "
      + "Annie Jump Cannon.",
  ]
}

test "an Undo doesn't carry someone over into the next family" {
  tab = open_with([ada, ben, cleo])
  tab.click("Remove Ben")
  expect tab.is_visible("Undo")
  pick_from_menu(tab, "Start a new family")
  tab.click("Replace them")
  expect not tab.is_visible("Undo")
}

test "a yes doesn't cover relatives whom another tab added after the question" {
  first = open_with([ada, ben])
  pick_from_menu(first, "Start a new family")
  second = open_tab("/")
  second.click("Add relatives")
  add_relative(second, "Cleo", "1985", "2020")
  expect first.has_text(css("dialog"), "The 2 relatives on this page")
  first.click("Replace them")
  expect train_names(second) == ["Ada", "Ben", "Cleo"]
  expect first.has_text(css("dialog"), "The 3 relatives on this page")
  first.click("Replace them")
  expect train_names(second).is_empty()
}

test "a family that couldn't be saved can still be replaced, after one yes" {
  tab = open_with([ada, ben, cleo])
  tab.set_storage_full(true)
  tab.click("Edit Ben")
  tab.type(role(:field, "Name"), "Benjamin")
  tab.click("Save")
  pick_from_menu(tab, "Example: Galileo to Vera Rubin")
  tab.click("Replace them")
  expect train_names(tab)[0] == "Galileo Galilei"
  pick_from_menu(tab, "Example: an invented family")
  expect train_names(tab)[0] == "Eliza Marsh"
}

fn without_ben() -> BrowserTab {
  tab = open_family(marked([ada, ben, cleo], [(ben, cleo)]))
  tab.click("Remove Ben")
  tab
}

fn link_to(people: [Person]) -> Text {
  tab = open_blank_tab(browser: "cousin")
  tab.store(:local, "family", json.encode(Family(people)))
  tab.visit("/")
  copied_link(tab)
}

test "Undo is withdrawn when another tab replaces the family" {
  link = link_to([ada, dot])
  first = without_ben()
  second = open_tab(link)
  expect first.is_visible("Undo")
  second.click("Replace them")
  for tab in [first, second] {
    expect not tab.is_visible("Undo") and train_names(tab) == ["Ada", "Dot"]
    expect tab.count(css(".never-met li")) == 0 and stub(tab)[0] == "The story is lost in 1930"
  }
}

test "Undo stays on offer when another tab keeps the family" {
  link = link_to([ada, dot])
  first = without_ben()
  open_tab(link).click("Keep them")
  first.click("Undo")
  expect train_names(first) == ["Ada", "Ben", "Cleo"]
  expect first.texts(css(".never-met li b")) == ["Ben and Cleo"]
}

// Ben has been removed, which leaves Ada and Cleo. Some replacements look just like another change.
table Change                | replaces: Bool {
  link_to_strangers         | true
  link_that_differs_in_one  | true
  link_with_one_more        | true
  link_to_the_same_family   | true
  example                   | true
  new_start                 | true
  new_start_and_a_link_back | true
  declined_new_start        | false
  damaged_link              | false
  reload                    | false
  addition                  | false
  correction                | false
  removal_of_everyone       | false
  choice                    | false
}

fn make(change: Change, tab: BrowserTab) {
  match change {
    :link_to_strangers => tab.visit(link_to([dot, eve, gus]))
    :link_that_differs_in_one => tab.visit(link_to([ada, dot]))
    :link_with_one_more => tab.visit(link_to([ada, cleo, dot]))
    :link_to_the_same_family => tab.visit(copied_link(tab))
    :example => pick_from_menu(tab, "Example: an invented family")
    :new_start => pick_from_menu(tab, "Start a new family")
    :new_start_and_a_link_back => {
      link = copied_link(tab)
      make(:new_start, tab)
      tab.visit(link)
    }
    :declined_new_start => {
      pick_from_menu(tab, "Start a new family")
      tab.click("Keep them")
    }
    :damaged_link => tab.visit("/#family=e")
    :reload => tab.reload()
    :addition => {
      tab.click("Add relatives")
      add_relative(tab, "Gus", "1870", "1950")
    }
    :correction => edit_relative(tab, "Cleo", "Name", "Dot")
    :removal_of_everyone => for name in ["Ada", "Cleo"] { tab.click("Remove {name}") }
    :choice => choose(tab, "From the ancestor", cleo)
  }

  if tab.is_visible("Replace them") { tab.click("Replace them") }
}

test "whatever another tab does, Undo is withdrawn just when the family is replaced" {
  change = each(Change.all)
  first = without_ben()
  make(change, open_tab("/"))
  expect first.is_visible("Undo") == not change.replaces
  if change.replaces { return }
  first.click("Undo")
  expect train_names(first).has("Ben")
}

// The change is made in another browser, since a tab of this one would always be heard.
fn store_after(change: Change, tab: BrowserTab, is_heard: Bool) {
  other = open_blank_tab(browser: "other")
  other.store(:local, "family", tab.stored(:local, "family"))
  other.visit("/")
  make(change, other)
  tab.store(:local, "family", other.stored(:local, "family"), is_heard)
}

test "a tab that slept through the change puts nothing into a family that has replaced its own" {
  change = each(Change.all)
  first = without_ben()
  store_after(change, first, is_heard: false)
  changed = first.stored(:local, "family")
  first.click("Undo")
  expect (first.stored(:local, "family") == changed) == change.replaces
  expect train_names(first).has("Ben") == not change.replaces
}

test "a removal from the new family can be undone, and brings back nothing of the old" {
  first = without_ben()
  store_after(:link_with_one_more, first, is_heard: each(true, false))
  first.click("Remove Cleo")
  first.click("Undo")
  expect train_names(first) == ["Ada", "Cleo", "Dot"] and first.count(css(".never-met li")) == 0
}

test "the question says what would be lost, and that only a link keeps marks" {
  example = samples.invented.people
  (family, lost, remedy) = each(
    (Family([ada, ben]), "The 2 relatives", "download the list"),
    (
      marked([ada, ben], [(ada, ben)]),
      "The 2 relatives and 1 “never met” mark",
      "save a link to this family",
    ),
    (
      marked(example, [(example[0], example[3])]),
      "1 “never met” mark",
      "save a link to this family",
    ),
  )

  tab = open_family(family)
  pick_from_menu(tab, each("Example: an invented family", "Start a new family"))
  expect tab.texts(css("dialog p")) == [
    "{lost} on this page will be forgotten. To keep a copy, {remedy} first. "
      + "Only a link keeps “never met” marks.",
  ]
  tab.click("Keep them")
  expect tab.stored(:local, "family") == json.encode(family)
}

test "a yes doesn't cover a mark that another tab made after the question" {
  tab = open_with([ada, ben])
  pick_from_menu(tab, "Start a new family")
  tab.store(:local, "family", json.encode(marked([ada, ben], [(ada, ben)])))
  tab.click("Replace them")
  expect tab.has_text(css("dialog"), "and 1 “never met” mark") and train_names(tab).size == 2
  tab.click("Replace them")
  expect train_names(tab).is_empty()
}
