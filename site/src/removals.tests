import json
import test_tabs { BrowserTab, css }
import ./family { Family }
import ./helpers {
  ada, add_relative, ben, choose, cleo, dot, edit_relative, marked, open_family, open_with,
  pick_from_menu, stub,
}
import ./person { Person }

with test_tabs

fn pairs(tab: BrowserTab) -> List<Text> { tab.texts(css(".never-met li b")) }

// `name` may have been removed more than once, and `skip` counts from the oldest of those Undos.
fn undo(tab: BrowserTab, name: Str, skip: Int = 0) {
  toasts = tab.texts(css(".toast"))
  places =
    List.filled_by(toasts.size, at => at).filter(at => toasts[at].starts_with("{name} was r"))
  tab.click(css(".toast:nth-child({places[skip] + 1}) button", text: "Undo"))
}

fn without_ben_and_cleo() -> BrowserTab {
  tab = open_family(marked([ada, ben, cleo, dot], [(ben, cleo)]))
  tab.click("Remove Ben")
  tab.click("Remove Cleo")
  tab
}

test "two Undos give back the mark between their relatives, in either order" {
  tab = without_ben_and_cleo()
  for name in each(["Ben", "Cleo"], ["Cleo", "Ben"]) { undo(tab, name) }

  expect pairs(tab) == ["Ben and Cleo"] and stub(tab)[0] == "A missed connection"
  expect tab.texts(css(".handshake h3")) == ["1922"]
}

test "a mark that's waiting for a second Undo follows a correction" {
  tab = without_ben_and_cleo()
  undo(tab, "Ben")
  edit_relative(tab, "Ben", "Name", "Benjamin")
  undo(tab, "Cleo")
  expect pairs(tab) == ["Benjamin and Cleo"]
}

test "someone who's typed in afresh gets no old mark, before the other's Undo or after it" {
  is_undone_first = each(true, false)
  tab = without_ben_and_cleo()
  if is_undone_first { undo(tab, "Ben") }
  tab.click("Add relatives")
  add_relative(tab, "Cleo", "1985", "2020")
  if not is_undone_first { undo(tab, "Ben") }
  expect pairs(tab).is_empty() and stub(tab)[0] == "3 handshakes"
}

test "two Undos give back the list's order, and so the go-between" {
  tab = open_with([ada, ben, Person { ..ben, name: "Bob" }, cleo])
  answer = stub(tab)
  expect answer[0] == "2 handshakes" and answer[1].ends_with("through Ben.")
  tab.click("Remove Ben")
  tab.click("Remove Bob")
  for name in each(["Ben", "Bob"], ["Bob", "Ben"]) { undo(tab, name) }

  expect stub(tab) == answer
  pick_from_menu(tab, "Download the list")
  expect tab.downloads()[0]
    .text()
    .ends_with("Ada,1850,1930\r\nBen,1910,1999\r\nBob,1910,1999\r\nCleo,1985,2020\r\n")
}

// A slow model, in which nobody ever leaves. A relative is a number, and a removal only hides them.
data Model {
  everyone: List<Person>,
  marks: List<(Int, Int)>,
  ancestor: Int?,
  child: Int?,
  listed: List<Int>,
  on_offer: List<Int> = [],
}

fn Model.family(self) -> Family {
  shown = @marks.filter(((one, other)) => @listed.has(one) and @listed.has(other))
  var family = marked(
    @listed.sorted().map(number => @everyone[number]),
    shown.map(((one, other)) => (@everyone[one], @everyone[other])),
  )

  if @ancestor is some(number) and @listed.has(number) {
    family.chosen_ancestor = @everyone[number]
  }

  if @child is some(number) and @listed.has(number) { family.chosen_child = @everyone[number] }
  family
}

fn Model.listed_as(self, person: Person) -> Int? {
  @listed.first_where(number => @everyone[number] == person)
}

// The same name and dates are one relative, so whoever was typed in meanwhile gets what was theirs.
fn Model.bring_back(edit self, number: Int) {
  @on_offer.retain(offer => offer != number)
  twin = @listed_as(@everyone[number]) else return @listed.push(number)
  for edit mark in @marks {
    if mark.0 == number { mark.0 = twin }
    if mark.1 == number { mark.1 = twin }
  }

  if @ancestor == number { @ancestor = twin }
  if @child == number { @child = twin }
}

// Names are few and the dates all alike, so that what's typed is often someone who was removed.
const cousins = ["Al", "Bo", "Cy", "Di", "Ed", "Flo"].map(name => Person { ..ben, name })

type Cousin = Int where 0 <= it < 6

type Step =
  | undo(Cousin)
  | remove(Cousin)
  | type_in(Cousin)
  | rename(Cousin, Cousin)
  | toggle_mark(Cousin, Cousin)
  | choose_ancestor(Cousin)
  | choose_child(Cousin)

// Takes the step on the page and in the model, if the page would allow it.
fn Model.take_step(edit self, tab: BrowserTab, step: Step) {
  (everyone, listed) = (copy @everyone, copy @listed)
  match step {
    :undo(at) if not @on_offer.is_empty() => {
      place = at % @on_offer.size
      number = @on_offer[place]
      skip = @on_offer[..place].count(offer => everyone[offer] == everyone[number])
      undo(tab, everyone[number].name, skip)
      @bring_back(number)
    }
    :remove(at) if not listed.is_empty() => {
      number = @listed.remove(at % listed.size)
      tab.click("Remove {everyone[number].name}")
      @on_offer.push(number)
    }
    :type_in(cousin) if @listed_as(cousins[cousin]) is none => {
      tab.click("Add relatives")
      add_relative(tab, cousins[cousin].name, "1910", "1999")
      if tab.is_visible("Close") { tab.click("Close") }
      @listed.push(everyone.size)
      @everyone.push(cousins[cousin])
    }
    // With fewer than two, the form for adding is open too, and has the same fields.
    :rename(at, cousin) if listed.size >= 2 and @listed_as(cousins[cousin]) is none => {
      number = listed[at % listed.size]
      edit_relative(tab, everyone[number].name, "Name", cousins[cousin].name)
      @everyone[number] = cousins[cousin]
    }
    :toggle_mark(at, apart) if listed.size >= 2 => {
      one = listed[at % listed.size]
      other = listed[(at + 1 + apart % (listed.size - 1)) % listed.size]
      if @marks.first_where(mark => mark == (one, other) or mark == (other, one)) is some(found) {
        tab.click("Take back: {everyone[found.0].name} and {everyone[found.1].name}")
        @marks.retain(mark => mark != (one, other) and mark != (other, one))
      } else {
        choose(tab, "One relative", everyone[one])
        choose(tab, "Another relative", everyone[other])
        tab.click("Mark them")
        @marks.push((one, other))
      }
    }
    :choose_ancestor(at) if listed.size >= 2 => {
      choose(tab, "From the ancestor", everyone[listed[at % listed.size]])
      @ancestor = listed[at % listed.size]
    }
    :choose_child(at) if listed.size >= 2 => {
      choose(tab, "To the child", everyone[listed[at % listed.size]])
      @child = listed[at % listed.size]
    }
    else => return
  }

  expect json.try_decode<Family>(tab.stored(:local, "family") else "") == @family()
}

test "whatever is done meanwhile, Undo leaves the family as if that removal had never been" (
  removed: [Cousin; 2],
  meanwhile: [Step; 6],
  undone: [Cousin; 4],
) {
  set_time_limit(5m)
  var model = Model {
    everyone: cousins[..5],
    marks: [(0, 1), (3, 4), (2, 1), (0, 3)],
    ancestor: 1,
    child: 3,
    listed: [0, 1, 2, 3, 4],
  }

  tab = open_family(model.family())
  for at in removed { model.take_step(tab, :remove(at)) }
  for step in meanwhile { model.take_step(tab, step) }
  for at in undone { model.take_step(tab, :undo(at)) }
}

test "an Undo doesn't take the ticket from someone who was chosen later, and removed too" {
  tab = open_with([ada, ben, cleo, dot])
  for person in [ben, cleo] {
    choose(tab, "From the ancestor", person)
    tab.click("Remove {person.name}")
  }

  for name in each(["Ben", "Cleo"], ["Cleo", "Ben"]) { undo(tab, name) }

  expect tab.texts(css(".picker b")) == ["Cleo", "Dot"]
}
