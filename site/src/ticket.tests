import test_tabs { BrowserTab, css, open_tab }
import ./family { Family }
import ./helpers {
  ada, baby, ben, choose, cleo, copied_link, dot, edit_relative, eve, fay, gus, marked,
  open_between, open_with, sid, store_family, stub, this_year, ticket_ends,
}
import ./person { Person }

with test_tabs

const pip = Person { name: "Pip", born: 1848, fate: :died(1850) }

fn notices(tab: BrowserTab) -> List<Text> { tab.texts(css(".stub .notice")) }

test "the first screen has a chain, which a younger remembering age shortens" {
  tab = open_tab("/")
  opening = "A story from Eliza Marsh could have reached Mia Reyes, born 198 years later, through "
  expect stub(tab) == ["4 handshakes", opening + "Hattie Quinn, Walter Lind and Amara Lind."]
  tab.type("Remembers from age", "4")
  expect stub(tab)[0] == "4 handshakes"
  tab.type("Remembers from age", "3")
  expect stub(tab) == ["3 handshakes", opening + "Samuel Okafor and Amara Lind."]
}

test "the choices are kept after a reload" {
  tab = open_with([ada, ben, cleo])
  choose(tab, "From the ancestor", ben)
  tab.type("Remembers from age", "9")
  tab.reload()
  expect stub(tab) == ["1 handshake", "Ben could have told Cleo in person."]
  expect ticket_ends(tab) == ["Ben", "Cleo"]
  expect tab.value("Remembers from age") == "9"
}

test "someone with unknown dates can't be chosen" {
  tab = open_with([ada, sid, ben])
  tab.click("To the child")
  expect tab.texts(css(".ticket-end [role=option]")) == ["Ada 1850–1930", "Ben 1910–1999"]
}

test "a gap says whom to look for" {
  expect stub(open_with([ada, sid, cleo])) == [
    "The story is lost in 1930",
    "Ada died that year, and nobody after was old enough until 1990. "
      + "Look for a relative who was born by 1925 and lived past 1930.",
  ]
}

test "choosing one person twice, or two the wrong way round, is explained" {
  tab = open_with([ada, ben, cleo])
  choose(tab, "From the ancestor", cleo)
  choose(tab, "To the child", cleo)
  expect stub(tab)[1] == "Cleo already has the story. Choose two different people."
  choose(tab, "To the child", ada)
  expect stub(tab) == ["No trains run backward", "Ada died before Cleo was old enough to tell it."]
}

test "a child who's too young is told when they won't be" {
  tab = open_with([ben, Person { ..baby, born: this_year() }])
  expect stub(tab) == ["Too young for stories", "Baby won't turn 5 until {this_year() + 5}."]
}

test "a child who died too young never heard it" {
  tab = open_with([ben, Person { name: "Pip", born: 1950, fate: :died(1954) }])
  expect stub(tab) == ["Too young for stories", "Pip died before the age of 5."]
}

test "a chosen child who loses their train is named, until the dates are mended" {
  tab = open_with([ada, ben, cleo, dot])
  choose(tab, "To the child", cleo)
  edit_relative(tab, "Cleo", "Died", "")
  said = stub(tab)
  expect ticket_ends(tab) == ["Ada", "Dot"] and said[0] == "The story is lost in 1999"
  expect notices(tab)
    == ["Cleo was chosen as the child, but their dates are unknown, so Dot stands in."]

  tab.reload()
  cousin = open_tab(copied_link(tab), browser: "cousin")
  expect ticket_ends(tab) == ["Ada", "Dot"] and stub(tab) == said
  expect ticket_ends(cousin) == ["Ada", "Dot"] and stub(cousin) == said

  edit_relative(tab, "Cleo", "Died", "2020")
  expect ticket_ends(tab) == ["Ada", "Cleo"]
    and stub(tab)[0] == "2 handshakes"
    and notices(tab).is_empty()
}

test "choosing the stand-in ends the notice, and they keep the part" {
  tab = open_with([ada, ben, cleo, dot])
  choose(tab, "From the ancestor", ada)
  edit_relative(tab, "Ada", "Died", "")
  expect stub(tab) == [
    "2 handshakes",
    "A story from Ben could have reached Dot, born 100 years later, through Cleo.",
    "Ada was chosen as the ancestor, but their dates are unknown, so Ben stands in.",
  ]

  choose(tab, "From the ancestor", ben)
  expect notices(tab).is_empty()
  edit_relative(tab, "Ada", "Died", "1930")
  expect ticket_ends(tab) == ["Ben", "Dot"]
}

test "removing the chosen relative just drops the choice" {
  tab = open_with([ada, ben, cleo, dot])
  choose(tab, "To the child", cleo)
  edit_relative(tab, "Cleo", "Died", each("2020", ""))
  tab.click("Remove Cleo")
  expect ticket_ends(tab) == ["Ada", "Dot"] and notices(tab).is_empty()
}

// All that can have become of a choice. A link can name someone who isn't in its family.
table Choice | reason: Str {
  unmade     | ""
  aboard     | ""
  no_birth   | "their dates are unknown"
  no_death   | "their dates are unknown"
  reversed   | "their dates can't be right"
  foretold   | "their dates can't be right"
  too_old    | "their dates can't be right"
  stranger   | "they aren't on the passenger list"
}

fn Choice.make(self, name: Str, edit saved: Family) -> Person? {
  person = Person { name, born: 1900, fate: :died(1980) }
  chosen = match self {
    :unmade => return none
    :stranger => return person
    :aboard => person
    :no_birth => Person { ..person, born: none }
    :no_death => Person { ..person, fate: :unknown }
    :reversed => Person { ..person, fate: :died(1899) }
    :foretold => Person { ..person, born: 2000, fate: :died(2028) }
    :too_old => Person { ..person, fate: :living }
  }

  saved.add(chosen)
  chosen
}

test "whatever has become of the two who were chosen, each is on the ticket or it says why not" {
  set_time_limit(120s)
  from = each(Choice.all)
  tab = open_with([])
  for to in Choice.all {
    var saved = Family([ada, cleo])
    saved.chosen_ancestor = from.make("Una", edit saved)
    saved.chosen_child = to.make("Vic", edit saved)
    store_family(tab, saved)

    var expected = List<Text>()
    for index, (choice, name, part) in [(from, "Una", "ancestor"), (to, "Vic", "child")] {
      shown = ticket_ends(tab)[index]
      expect (shown == name) == (choice is :aboard)
      if choice is not (:unmade | :aboard) {
        expected.push("{name} was chosen as the {part}, but {choice.reason}, so {shown} stands in.")
      }
    }

    expect notices(tab) == expected
  }
}

test "those who are too young don't stand in, though they can be chosen" {
  tab = open_with([ada, ben, cleo, dot, pip, baby])
  expect ticket_ends(tab) == ["Ada", "Dot"] and stub(tab)[0] == "3 handshakes"
  expect notices(tab) == ["Pip and Baby are too young to stand in."]
  tab.type("Remembers from age", "0")
  expect ticket_ends(tab) == ["Pip", "Baby"]
    and stub(tab)[0] == "5 handshakes"
    and notices(tab).is_empty()
  tab.type("Remembers from age", "5")
  choose(tab, "To the child", baby)
  expect stub(tab)
    == ["Too young for stories", "Baby won't turn 5 until 2030.", "Pip is too young to stand in."]
}

test "a stand-in isn't the person at the other end of the ticket" {
  tab = open_with([ada, ben, cleo, dot, baby])
  choose(tab, "From the ancestor", dot)
  expect ticket_ends(tab) == ["Dot", "Cleo"] and stub(tab)[0] == "1 handshake"
  expect tab.texts(css(".handshake small")) == ["Any of 6 years would do, from 2015 to 2020."]
  expect notices(tab) == ["Baby is too young to stand in."]
}

test "while fewer than two are old enough, the first and the last born stand in" {
  tab = open_with([dot, baby])
  expect ticket_ends(tab) == ["Dot", "Baby"]
  expect stub(tab) == ["Too young for stories", "Baby won't turn 5 until 2030."]
  choose(tab, "To the child", dot)
  expect ticket_ends(tab) == ["Dot", "Dot"] and notices(tab).is_empty()
}

test "the ticket can say both who was replaced and who was passed over" {
  tab = open_with([ada, ben, cleo, dot, baby])
  choose(tab, "To the child", cleo)
  edit_relative(tab, "Cleo", "Born", "")
  expect notices(tab) == [
    "Cleo was chosen as the child, but their dates are unknown, so Dot stands in.",
    "Baby is too young to stand in.",
  ]
}

test "a detour says what it would take without the marks, and can reach someone older" {
  twin = Person { ..ada, name: "Twin" }
  family = marked([ada, ben, cleo, eve], [(ada, ben)])
  expect stub(open_between(ada, cleo, family)) == [
    "3 handshakes",
    "A story from Ada could have reached Cleo, born 135 years later, through Eve and Ben.",
    "It would take 2 handshakes without the marks.",
  ]
  expect stub(open_between(ben, ada, family)) == [
    "2 handshakes",
    "A story from Ben could have reached Ada, born 60 years earlier, through Eve.",
    "It would take 1 handshake without the marks.",
  ]
  expect stub(open_between(ada, twin, marked([ada, twin, eve], [(ada, twin)])))[1]
    == "A story from Ada could have reached Twin, born the same year, through Eve."
}

test "a go-between who would hear it too late doesn't mend a missed connection" {
  tab = open_between(ada, fay, marked([ada, ben, fay, gus], [(ada, fay), (ada, gus)]))
  expect stub(tab)[..2] == [
    "A missed connection",
    "Ada could have had the story in time to tell Fay, but they never met.",
  ]
  expect tab.count(css(".handshake")) == 0
}

test "a story that's lost anyway is a missed connection only if the marks lose it sooner" {
  expect stub(open_between(ada, dot, Family([ada, ben, dot])))[0] == "The story is lost in 1999"
  expect stub(open_between(ada, dot, marked([ada, ben, dot], [(ada, ben)])))[..2] == [
    "A missed connection",
    "Ada could have had the story in time to tell Ben, but they never met.",
  ]
  tab = open_between(ada, dot, marked([ada, ben, dot, eve], [(ada, ben)]))
  expect stub(tab) == [
    "The story is lost in 1999",
    "Ben died that year, and nobody after was old enough until 2015. "
      + "Look for a relative who was born by 1994 and lived past 1999.",
  ]
  expect tab.texts(css(".handshake p")) == ["Ada, 37, tells Eve, 47.", "Eve, 77, tells Ben, 7."]
}
