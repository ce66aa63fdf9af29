// Undo's rules, and the page, against a slow model. undo.tests has the page's own cases.
import json
import random
import test_tabs { BrowserTab }
import ./helpers {
  ada, add_relative, ben, choose, cleo, edit_relative, mark_in_the_list, marked, open_family,
  press_undo, sid, stored_text,
}

with test_tabs

test "a removal drops its marks, and Undo brings back those whose other person is still listed" {
  var family = marked([ada, ben, cleo, sid], [(ada, ben), (ben, cleo), (ada, sid)])
  var removals = Removals()
  removals.remove(edit family, ben)
  expect family.marks == [Mark { one: ada, other: sid }]
  family.remove(cleo)
  family.unmark(Mark { one: ada, other: sid })
  removals.undo(edit family, ben, 0)
  expect family.marks == [Mark { one: ada, other: ben }]
}

// Names are few and the dates all alike, so that what's typed is often someone who was removed.
const cousins = ["Al", "Bo", "Cy", "Di", "Ed"].map(name => Person { ..ben, name })

type Cousin = Int where 0 <= it < 5
type Removal = Int where 0 <= it < 5

type Step =
  | undo(Removal)
  | remove(Cousin)
  | type_in(Cousin)
  | rename(Cousin, Cousin)
  | toggle_mark(Cousin, Cousin)
  | choose_ancestor(Cousin)
  | choose_child(Cousin)

// A slow model, in which nobody ever leaves. A relative is a number, and a removal only hides them.
data Model {
  everyone: List<Person> = cousins[..4],
  marks: List<(Int, Int)> = [(0, 1), (2, 3), (2, 1), (0, 3)],
  ancestor: Int = 1,
  child: Int = 3,
  listed: List<Int> = [0, 1, 2, 3],
  removed: List<Int?> = [],
  has_taken_back: Bool = false,
}

fn Model.family(self) -> Family {
  shown = @marks.filter(((one, other)) => @listed.has(one) and @listed.has(other))
  var family = marked(
    @listed.sorted().map(number => @everyone[number]),
    shown.map(((one, other)) => (@everyone[one], @everyone[other])),
  )

  if @listed.has(@ancestor) { family.chosen_ancestor = @everyone[@ancestor] }
  if @listed.has(@child) { family.chosen_child = @everyone[@child] }
  family
}

fn Model.number_of(self, person: Person) -> Int? {
  @listed.first_where(number => @everyone[number] == person)
}

fn Model.on_offer_from(self, removal: Removal) -> List<Person> {
  @removed[removal..].filter_map(number => @everyone[try number])
}

// Returns false for a step that the page doesn't offer. With fewer than two, it has no ticket.
fn Model.take_step(edit self, step: Step) -> Bool {
  match step {
    :undo(removal) => {
      number = (@removed.get(removal) else return false) else return false
      @removed[removal] = none
      @bring_back(number)
    }
    :remove(cousin) => {
      number = @number_of(cousins[cousin]) else return false
      if @listed.size == 2 { return false }
      @listed.retain(other => other != number)
      @removed.push(number)
    }
    :type_in(cousin) => {
      if @number_of(cousins[cousin]) is not none { return false }
      @listed.push(@everyone.size)
      @everyone.push(cousins[cousin])
    }
    :rename(before, after) => {
      number = @number_of(cousins[before]) else return false
      if @number_of(cousins[after]) is not none { return false }
      @everyone[number] = cousins[after]
    }
    :toggle_mark(first, second) => {
      one = @number_of(cousins[first]) else return false
      other = @number_of(cousins[second]) else return false
      if one == other { return false }
      if @marks.has((one, other)) or @marks.has((other, one)) {
        @marks.retain(mark => mark != (one, other) and mark != (other, one))
        @has_taken_back = true
      } else {
        @marks.push((one, other))
      }
    }
    :choose_ancestor(cousin) => @ancestor = @number_of(cousins[cousin]) else return false
    :choose_child(cousin) => @child = @number_of(cousins[cousin]) else return false
  }

  true
}

// The same name and dates are one relative, so whoever was typed in meanwhile gets what was theirs.
fn Model.bring_back(edit self, number: Int) {
  twin = @number_of(@everyone[number]) else return @listed.push(number)
  for edit mark in @marks {
    if mark.0 == number { mark.0 = twin }
    if mark.1 == number { mark.1 = twin }
  }

  if @ancestor == number { @ancestor = twin }
  if @child == number { @child = twin }
}

fn Model.expect_same_as(self, family: Family) {
  expected = @family()
  expect family.people == expected.people
  expect family.chosen_ancestor == expected.chosen_ancestor
  expect family.chosen_child == expected.chosen_child

  // No rule says where in the list a mark belongs once it has been taken back and made again.
  expect family.marks.size == expected.marks.size
  expect family.marks.all(mark => expected.has_mark(mark))
  expect @has_taken_back or family.marks == expected.marks
}

fn session(removed: [Cousin], meanwhile: [Step], undone: [Removal]) -> List<Step> {
  removed.map(cousin => Step.remove(cousin)) + meanwhile + undone.map(at => Step.undo(at))
}

test "whatever is done meanwhile, Undo leaves the family as if that removal had never been" (
  removed: [Cousin; 2],
  meanwhile: [Step; 24],
  undone: [Removal; 8],
) {
  var model = Model {}, family = Model {}.family(), removals = Removals()
  for step in session(removed, meanwhile, undone) {
    earlier = copy model
    if not model.take_step(step) { continue }
    match step {
      :undo(removal) => removals.undo(edit family, earlier.on_offer_from(removal)[0], removal)
      :remove(cousin) => removals.remove(edit family, cousins[cousin])
      :type_in(cousin) => family.add(cousins[cousin])
      :rename(before, after) => {
        expect family.correct(cousins[before], cousins[after])
        removals.correct(cousins[before], cousins[after])
      }
      :toggle_mark(one, other) => {
        mark = Mark { one: cousins[one], other: cousins[other] }
        if family.has_mark(mark) { family.unmark(mark) } else { family.mark(mark) }
      }
      :choose_ancestor(cousin) => family.chosen_ancestor = cousins[cousin]
      :choose_child(cousin) => family.chosen_child = cousins[cousin]
    }

    model.expect_same_as(family)
  }
}

fn any_step(edit rng: random.Rng) -> Step {
  (one, other) = (Cousin(rng.below(5)), Cousin(rng.below(5)))
  steps: List<Step> = [
    :undo(one), :remove(one), :type_in(one), :rename(one, other), :toggle_mark(one, other),
    :choose_ancestor(one), :choose_child(one),
  ]

  steps[rng.below(steps.size)]
}

// A session on the page takes seconds, so there are only a few, each from a seed.
test "the page's Undo does the same" {
  set_time_limit(5m)
  var rng = random.new(each(0..12)), model = Model {}, undone: List<Removal> = [0, 1, 2, 3, 4]
  rng.shuffle(edit undone)
  removed = [Cousin(rng.below(2)), Cousin(2 + rng.below(2))]
  var meanwhile = List<Step>()
  for _ in 0..16 { meanwhile.push(any_step(edit rng)) }

  tab = open_family(model.family())
  tab.set_frame_rate(1)
  tab.click("Add relatives")
  for step in session(removed, meanwhile, undone) {
    earlier = copy model
    if not model.take_step(step) { continue }
    take_on_the_page(tab, step, earlier)
    model.expect_same_as(json.decode<Family>(stored_text(tab)))
  }
}

fn take_on_the_page(tab: BrowserTab, step: Step, earlier: Model) {
  match step {
    :undo(removal) => {
      names = earlier.on_offer_from(removal).map(person => person.name)
      press_undo(tab, names[0], skip: names[1..].count(name => name == names[0]))
    }
    :remove(cousin) => tab.click("Remove {cousins[cousin].name}")
    :type_in(cousin) => add_relative(tab, cousins[cousin].name, "1910", "1999")
    :rename(before, after) => edit_relative(tab, cousins[before].name, "Name", cousins[after].name)
    :toggle_mark(one, other) => {
      marks = earlier.family().marks
      if marks.first_where(mark => mark.is_between(cousins[one], cousins[other])) is some(mark) {
        return tab.click("Take back: {mark.one.name} and {mark.other.name}")
      }

      mark_in_the_list(tab, cousins[one], cousins[other])
    }
    :choose_ancestor(cousin) => choose(tab, "From the ancestor", cousins[cousin])
    :choose_child(cousin) => choose(tab, "To the child", cousins[cousin])
  }
}
