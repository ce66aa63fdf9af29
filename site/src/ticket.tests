import test_tabs { BrowserTab, css, open_tab }
import ./helpers { ada, ben, choose, cleo, open_with, silas, this_year }
import ./person { Person }

with test_tabs

fn stub(tab: BrowserTab) -> List<Text> { tab.texts(css(".stub > *")) }

test "the first screen has a chain, which a younger remembering age shortens" {
  tab = open_tab("/")
  opening = "A story from Eliza Marsh could have reached Mia Reyes, born 198 years later, through "
  expect stub(tab) == ["4 handshakes", opening + "Hattie Quinn, Walter Lind and Amara Lind."]
  tab.type("Remembers from age", "4")
  expect stub(tab)[0] == "4 handshakes"
  tab.type("Remembers from age", "3")
  expect stub(tab) == ["3 handshakes", opening + "Samuel Okafor and Amara Lind."]
}

test "the choices are kept after a reload" {
  tab = open_with([ada, ben, cleo])
  choose(tab, "From the ancestor", ben)
  tab.type("Remembers from age", "9")
  tab.reload()
  expect stub(tab) == ["1 handshake", "Ben could have told Cleo in person."]
  expect tab.texts(css(".picker b")) == ["Ben", "Cleo"]
  expect tab.value("Remembers from age") == "9"
}

test "someone with unknown dates can't be chosen" {
  tab = open_with([ada, silas, ben])
  tab.click("To the child")
  expect tab.texts(css(".picker [role=option]")) == ["Ada 1850–1930", "Ben 1910–1999"]
}

test "a gap says whom to look for" {
  expect stub(open_with([ada, silas, cleo])) == [
    "The story is lost in 1930",
    "Ada died that year, and nobody after was old enough until 1990. "
      + "Look for a relative who was born by 1925 and lived past 1930.",
  ]
}

test "choosing one person twice, or two the wrong way round, is explained" {
  tab = open_with([ada, ben, cleo])
  choose(tab, "From the ancestor", cleo)
  expect stub(tab)[1] == "Cleo already has the story. Choose two different people."
  choose(tab, "To the child", ada)
  expect stub(tab) == ["No trains run backward", "Ada died before Cleo was old enough to tell it."]
}

test "a child who's too young is told when they won't be" {
  tab = open_with([ben, Person { name: "Baby", born: this_year(), fate: :living }])
  expect stub(tab) == ["Too young for stories", "Baby won't turn 5 until {this_year() + 5}."]
}

test "a child who died too young never heard it" {
  tab = open_with([ben, Person { name: "Pip", born: 1950, fate: :died(1954) }])
  expect stub(tab) == ["Too young for stories", "Pip died before the age of 5."]
}
