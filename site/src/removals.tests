import json
import random
import test_tabs { BrowserTab, css, open_tab, wait }
import ./helpers {
  ada, add_relative, ben, choose, cleo, dot, edit_relative, marked, open_family, open_with,
  pick_from_menu, stub,
}

with test_tabs

fn pairs(tab: BrowserTab) -> List<Text> { tab.texts(css(".never-met li b")) }

// The newest toast is first. If `name` was removed more than once, `skip` passes over later Undos.
fn undo(tab: BrowserTab, name: Str, skip: Int = 0) {
  toasts = tab.texts(css(".toast"))
  places =
    List.filled_by(toasts.size, at => at).filter(at => toasts[at].starts_with("{name} was r"))
  tab.click(css(".toast:nth-child({places[skip] + 1}) button", text: "Undo"))
}

fn without_ben_and_cleo() -> BrowserTab {
  tab = open_family(marked([ada, ben, cleo, dot], [(ben, cleo)]))
  tab.click("Remove Ben")
  tab.click("Remove Cleo")
  tab
}

test "two Undos give back the mark between their relatives, in either order" {
  tab = without_ben_and_cleo()
  for name in each(["Ben", "Cleo"], ["Cleo", "Ben"]) { undo(tab, name) }

  expect pairs(tab) == ["Ben and Cleo"] and stub(tab)[0] == "A missed connection"
  expect tab.texts(css(".handshake h3")) == ["1922"]
}

test "a mark that's waiting for a second Undo follows a correction" {
  tab = without_ben_and_cleo()
  undo(tab, "Ben")
  edit_relative(tab, "Ben", "Name", "Benjamin")
  undo(tab, "Cleo")
  expect pairs(tab) == ["Benjamin and Cleo"]
}

test "someone who's typed in afresh gets no old mark, before the other's Undo or after it" {
  is_undone_first = each(true, false)
  tab = without_ben_and_cleo()
  if is_undone_first { undo(tab, "Ben") }
  tab.click("Add relatives")
  add_relative(tab, "Cleo", "1985", "2020")
  if not is_undone_first { undo(tab, "Ben") }
  expect pairs(tab).is_empty() and stub(tab)[0] == "3 handshakes"
}

test "two Undos give back the list's order, and so the go-between" {
  tab = open_with([ada, ben, Person { ..ben, name: "Bob" }, cleo])
  answer = stub(tab)
  expect answer[0] == "2 handshakes" and answer[1].ends_with("through Ben.")
  tab.click("Remove Ben")
  tab.click("Remove Bob")
  for name in each(["Ben", "Bob"], ["Bob", "Ben"]) { undo(tab, name) }

  expect stub(tab) == answer
  pick_from_menu(tab, "Download the list")
  expect tab.downloads()[0]
    .text()
    .ends_with("Ada,1850,1930\r\nBen,1910,1999\r\nBob,1910,1999\r\nCleo,1985,2020\r\n")
}

test "an Undo doesn't take the ticket from someone who was chosen later, and removed too" {
  tab = open_with([ada, ben, cleo, dot])
  for person in [ben, cleo] {
    choose(tab, "From the ancestor", person)
    tab.click("Remove {person.name}")
  }

  for name in each(["Ben", "Cleo"], ["Cleo", "Ben"]) { undo(tab, name) }

  expect tab.texts(css(".picker b")) == ["Cleo", "Dot"]
}

test "two tabs that each remove someone get everything back, if the later one undoes first" {
  family = marked([ada, ben, cleo, dot], [(ben, cleo)])
  (first, second) = (open_family(family), open_tab("/"))
  first.click("Remove Ben")
  second.click("Remove Cleo")
  second.click("Undo")
  first.click("Undo")
  expect first.stored(:local, "family") == json.encode(family)
}

test "the compared age drops while the longest life is removed, and Undo gives it back" {
  compared = css(".comparison b, .comparison p, .tag text")
  at_85: List<Text> = ["Everyone at age 85", "Reached by 1 of 4, in the years on the tags.", "1995"]
  tab = open_with([ada, ben, cleo, dot])
  tab.click("Line up by age")
  wait(2s)
  tab.type("Age to compare", "85")
  expect tab.texts(compared) == at_85
  tab.click("Remove Ben")
  expect tab.texts(compared)
    == ["Everyone at age 80", "Reached by 1 of 3, in the years on the tags.", "1930"]
  tab.click("Undo")
  expect tab.texts(compared) == at_85
}

test "Undo doesn't bring back the picks that a removal forgot" {
  tab = open_with([ada, ben, cleo, dot])
  tab.type("Year of handshake 1", "1930")
  expect tab.is_visible("Back to the middle years")
  tab.click("Remove Cleo")
  expect stub(tab)[0] == "The story is lost in 1999" and tab.texts(css(".handshake h3")) == ["1922"]
  tab.click("Undo")
  expect stub(tab)[0] == "3 handshakes" and not tab.is_visible("Back to the middle years")
  expect tab.texts(css(".handshake h3")) == ["1922", "1994", "2017"]
}

test "Undo puts a chosen child back on the platform, with their mark and their notice" {
  shown = css(".notice, .never-met li b, .platform li b, .platform li small")
  at_first: List<Text> = [
    "Cleo was chosen as the child, but their dates are unknown, so Dot stands in.",
    "Ada and Cleo",
    "Cleo",
    "1985–?",
  ]

  tab = open_family(marked([ada, ben, cleo, dot], [(ada, cleo)]))
  choose(tab, "To the child", cleo)
  edit_relative(tab, "Cleo", "Died", "unknown")
  expect tab.texts(shown) == at_first
  tab.click("Remove Cleo")
  expect tab.texts(shown).is_empty()
  tab.click("Undo")
  expect tab.texts(shown) == at_first
}

// Names are few and the dates all alike, so that what's typed is often someone who was removed.
const cousins = ["Al", "Bo", "Cy", "Di", "Ed"].map(name => Person { ..ben, name })

type Cousin = Int where 0 <= it < 5
type Removal = Int where 0 <= it < 5

type Step =
  | undo(Removal)
  | remove(Cousin)
  | type_in(Cousin)
  | rename(Cousin, Cousin)
  | toggle_mark(Cousin, Cousin)
  | choose_ancestor(Cousin)
  | choose_child(Cousin)

// A slow model, in which nobody ever leaves. A relative is a number, and a removal only hides them.
data Model {
  everyone: List<Person> = cousins[..4],
  marks: List<(Int, Int)> = [(0, 1), (2, 3), (2, 1), (0, 3)],
  ancestor: Int = 1,
  child: Int = 3,
  listed: List<Int> = [0, 1, 2, 3],
  removed: List<Int?> = [],
  has_taken_back: Bool = false,
}

fn Model.family(self) -> Family {
  shown = @marks.filter(((one, other)) => @listed.has(one) and @listed.has(other))
  var family = marked(
    @listed.sorted().map(number => @everyone[number]),
    shown.map(((one, other)) => (@everyone[one], @everyone[other])),
  )

  if @listed.has(@ancestor) { family.chosen_ancestor = @everyone[@ancestor] }
  if @listed.has(@child) { family.chosen_child = @everyone[@child] }
  family
}

fn Model.number_of(self, person: Person) -> Int? {
  @listed.first_where(number => @everyone[number] == person)
}

fn Model.on_offer_from(self, removal: Removal) -> List<Person> {
  @removed[removal..].filter_map(number => @everyone[try number])
}

// Returns false for a step that the page doesn't offer. With fewer than two, it has no ticket.
fn Model.take_step(edit self, step: Step) -> Bool {
  match step {
    :undo(removal) => {
      number = (@removed.get(removal) else return false) else return false
      @removed[removal] = none
      @bring_back(number)
    }
    :remove(cousin) => {
      number = @number_of(cousins[cousin]) else return false
      if @listed.size == 2 { return false }
      @listed.retain(other => other != number)
      @removed.push(number)
    }
    :type_in(cousin) => {
      if @number_of(cousins[cousin]) is not none { return false }
      @listed.push(@everyone.size)
      @everyone.push(cousins[cousin])
    }
    :rename(before, after) => {
      number = @number_of(cousins[before]) else return false
      if @number_of(cousins[after]) is not none { return false }
      @everyone[number] = cousins[after]
    }
    :toggle_mark(first, second) => {
      one = @number_of(cousins[first]) else return false
      other = @number_of(cousins[second]) else return false
      if one == other { return false }
      if @marks.has((one, other)) or @marks.has((other, one)) {
        @marks.retain(mark => mark != (one, other) and mark != (other, one))
        @has_taken_back = true
      } else {
        @marks.push((one, other))
      }
    }
    :choose_ancestor(cousin) => @ancestor = @number_of(cousins[cousin]) else return false
    :choose_child(cousin) => @child = @number_of(cousins[cousin]) else return false
  }

  true
}

// The same name and dates are one relative, so whoever was typed in meanwhile gets what was theirs.
fn Model.bring_back(edit self, number: Int) {
  twin = @number_of(@everyone[number]) else return @listed.push(number)
  for edit mark in @marks {
    if mark.0 == number { mark.0 = twin }
    if mark.1 == number { mark.1 = twin }
  }

  if @ancestor == number { @ancestor = twin }
  if @child == number { @child = twin }
}

fn Model.expect_same_as(self, family: Family) {
  expected = @family()
  expect family.people == expected.people
  expect family.chosen_ancestor == expected.chosen_ancestor
  expect family.chosen_child == expected.chosen_child

  // No rule says where in the list a mark belongs once it has been taken back and made again.
  expect family.marks.size == expected.marks.size
  expect family.marks.all(mark => expected.has_mark(mark))
  expect @has_taken_back or family.marks == expected.marks
}

fn session(removed: [Cousin], meanwhile: [Step], undone: [Removal]) -> List<Step> {
  removed.map(cousin => Step.remove(cousin)) + meanwhile + undone.map(at => Step.undo(at))
}

test "whatever is done meanwhile, Undo leaves the family as if that removal had never been" (
  removed: [Cousin; 2],
  meanwhile: [Step; 24],
  undone: [Removal; 8],
) {
  var model = Model {}, family = Model {}.family(), removals = Removals()
  for step in session(removed, meanwhile, undone) {
    earlier = copy model
    if not model.take_step(step) { continue }
    match step {
      :undo(removal) => removals.undo(edit family, earlier.on_offer_from(removal)[0], removal)
      :remove(cousin) => removals.remove(edit family, cousins[cousin])
      :type_in(cousin) => family.add(cousins[cousin])
      :rename(before, after) => {
        expect family.correct(cousins[before], cousins[after])
        removals.correct(cousins[before], cousins[after])
      }
      :toggle_mark(one, other) => {
        mark = Mark { one: cousins[one], other: cousins[other] }
        if family.has_mark(mark) { family.unmark(mark) } else { family.mark(mark) }
      }
      :choose_ancestor(cousin) => family.chosen_ancestor = cousins[cousin]
      :choose_child(cousin) => family.chosen_child = cousins[cousin]
    }

    model.expect_same_as(family)
  }
}

fn any_step(edit rng: random.Rng) -> Step {
  (one, other) = (Cousin(rng.below(5)), Cousin(rng.below(5)))
  steps: List<Step> = [
    :undo(one), :remove(one), :type_in(one), :rename(one, other), :toggle_mark(one, other),
    :choose_ancestor(one), :choose_child(one),
  ]

  steps[rng.below(steps.size)]
}

// A session on the page takes seconds, so there are only a few, each from a seed.
test "the page's Undo does the same" {
  set_time_limit(5m)
  var rng = random.new(each(0..12)), model = Model {}, undone: List<Removal> = [0, 1, 2, 3, 4]
  rng.shuffle(edit undone)
  removed = [Cousin(rng.below(2)), Cousin(2 + rng.below(2))]
  var meanwhile = List<Step>()
  for _ in 0..16 { meanwhile.push(any_step(edit rng)) }

  tab = open_family(model.family())
  tab.set_frame_rate(1)
  tab.click("Add relatives")
  for step in session(removed, meanwhile, undone) {
    earlier = copy model
    if not model.take_step(step) { continue }
    take_on_the_page(tab, step, earlier)
    model.expect_same_as(json.decode<Family>(tab.stored(:local, "family") else ""))
  }
}

fn take_on_the_page(tab: BrowserTab, step: Step, earlier: Model) {
  match step {
    :undo(removal) => {
      names = earlier.on_offer_from(removal).map(person => person.name)
      undo(tab, names[0], skip: names[1..].count(name => name == names[0]))
    }
    :remove(cousin) => tab.click("Remove {cousins[cousin].name}")
    :type_in(cousin) => add_relative(tab, cousins[cousin].name, "1910", "1999")
    :rename(before, after) => edit_relative(tab, cousins[before].name, "Name", cousins[after].name)
    :toggle_mark(one, other) => {
      marks = earlier.family().marks
      if marks.first_where(mark => mark.is_between(cousins[one], cousins[other])) is some(mark) {
        return tab.click("Take back: {mark.one.name} and {mark.other.name}")
      }

      choose(tab, "One relative", cousins[one])
      choose(tab, "Another relative", cousins[other])
      tab.click("Mark them")
    }
    :choose_ancestor(cousin) => choose(tab, "From the ancestor", cousins[cousin])
    :choose_child(cousin) => choose(tab, "To the child", cousins[cousin])
  }
}
