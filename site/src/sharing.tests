import test_tabs { css, open_tab, role }
import ./helpers {
  ada, ben, choose, cleo, copied_link, gaius, link_holding, link_to, marked, mia, open_with, rex,
  sid, ticket_ends, train_names,
}
import ./mark { Mark }
import ./person { Person }

with test_tabs

test "a link shows a cousin the same family and chain, which they can then change" {
  tab = open_with([ada, ben, Person { ..cleo, name: "Zoë?>" }])
  choose(tab, "From the ancestor", ben)
  tab.type("Remembers from age", "8")
  cousin = open_tab(copied_link(tab), browser: "cousin")
  expect cousin.texts(css(".stub p")) == ["Ben could have told Zoë?> in person."]
  expect cousin.value("Remembers from age") == "8"
  cousin.click("Remove Ada")
  cousin.reload()
  expect train_names(cousin) == ["Ben", "Zoë?>"]
}

test "a link asks before it takes the place of anyone who was entered here" {
  link = copied_link(open_tab("/", browser: "cousin"))
  open_with([ada, ben]).close()
  tab = open_tab(link)
  tab.click("Keep them")
  expect train_names(tab) == ["Ada", "Ben"]
  tab.visit(link)
  tab.click("Replace them")
  expect train_names(tab)[0] == "Eliza Marsh"
}

test "a link that loses nobody opens without asking" {
  tab = open_with([ada, ben])
  tab.visit(link_to([ada, ben, cleo]))
  expect train_names(tab) == ["Ada", "Ben", "Cleo"]
}

test "a link doesn't say how often the family was replaced" {
  tab = open_tab(link_to([ada, ben]))
  expect copied_link(tab) == link_to([ada, ben])
}

test "a link that was cut short changes nothing" {
  tab = open_with([ada, ben])
  tab.visit(copied_link(tab).first_bytes(60))
  expect tab.is_visible("That link is damaged or cut short. Ask for it again.")
  expect train_names(tab) == ["Ada", "Ben"]
}

test "a link can't have someone who was born in 1700 tell a story today" {
  tab = open_tab(link_to([Person { ..ada, born: 1700, fate: :living }, mia]))
  expect tab.count(css(".ticket")) == 0 and train_names(tab) == ["Mia"]
  expect tab.texts(css(".misdated li b")) == ["Ada"]
  expect tab.texts(css(".misdated .flaw"))
    == ["That would make them 327 years old. Check the years."]
}

test "a link's impossible dates are explained as a form would, and aren't called unknown" {
  foretold = Person { name: "Flo", born: 1920, fate: :died(2030) }
  unborn = Person { name: "Una", born: 2040, fate: :living }
  tab = open_tab(link_to([ada, rex, sid, foretold, unborn, mia]))
  expect tab.texts(css(".stub h2")) == ["The story is lost in 1930"]
  expect tab.texts(css(".undated li b")) == ["Sid"]
  expect tab.texts(css(".misdated li b")) == ["Rex", "Flo", "Una"]
  expect tab.texts(css(".misdated .flaw")) == [
    "The year of death is before the year of birth.",
    "2030 hasn't come yet.",
    "2040 hasn't come yet.",
  ]
}

test "someone whom a link misdated is kept, and gets a train once the dates are fixed" {
  tab = open_tab(link_to([Person { ..ada, born: 1950 }, ben]))
  tab.reload()
  expect tab.has_text(css(".passengers"), "Left out: dates can't be right")
  expect tab.texts(css(".platform p"))
    == ["Their dates can't be right, so they're left out of every chain."]
  tab.click("Fix dates for Ada")
  tab.type(role(:field, "Born"), "1850")
  tab.click("Save")
  expect tab.texts(css(".stub p")) == ["Ada could have told Ben in person."]
  expect tab.count(css(".platform")) == 0
}

test "a link can't put someone on the ticket who has no train" {
  var shared = Family([ada, ben, Person { ..mia, born: 1700 }])
  (shared.chosen_ancestor, shared.chosen_child) = (shared.people[2], cleo)
  tab = open_tab(link_holding(json.encode(shared)))
  expect ticket_ends(tab) == ["Ada", "Ben"]
}

test "a link that no page could have made changes nothing" {
  (sound, forged) = each(
    (`"Twin"`, `"Cleo"`),
    (`"Twin"`, `" "`),
    (`"born":1985`, `"born":0`),
    (`"remembering_age":5`, `"remembering_age":19`),
    (`"remembering_age":5`, `"remembering_age":-1`),
  )

  text = json.encode(Family([cleo, Person { ..cleo, name: "Twin" }]))
  tab = open_with([ada, ben])
  tab.visit(link_holding(text.replace(sound, forged)))
  expect tab.is_visible("That link is damaged or cut short. Ask for it again.")
  expect train_names(tab) == ["Ada", "Ben"]
}

test "a link's short years open without a question, and so do a saved family's" {
  tab = open_tab(link_to([gaius]))
  expect tab.texts(css(".nameplate")) == ["Gaius 1–70"]
  tab.reload()
  expect tab.texts(css(".nameplate")) == ["Gaius 1–70"]
}

test "a link that marks a stranger, someone with themselves or one pair twice is damaged" {
  sound = Mark { one: ada, other: ben }
  shared = marked([ada, ben, cleo], [(ada, ben), (ben, cleo)])
  (one, other) = each((ada, mia), (mia, ben), (ada, ada), (cleo, ben))
  tab = open_with([ada])
  tab.visit(
    link_holding(json.encode(shared).replace(json.encode(sound), json.encode(Mark { one, other })))
  )
  expect tab.is_visible("That link is damaged or cut short. Ask for it again.")
  expect train_names(tab) == ["Ada"]
  tab.visit(link_holding(json.encode(shared)))
  expect train_names(tab) == ["Ada", "Ben", "Cleo"]
}
