import test_tabs { css, open_tab }
import ./family { Family }
import ./helpers {
  ada, add_list, add_relative, ben, choose, cleo, copied_link, dot, eve, gus, mark_in_the_list,
  marked, open_between, open_family, open_with, pairs, sid, stub,
}
import ./samples

with test_tabs

test "a card marks its pair, who are listed once, and taking that back restores the chain" {
  [eliza, thomas, nora, hattie, ..] = samples.invented.people else panic("the example has twelve")
  answer = css(".stub, .handshake")
  tab = open_tab("/")
  at_first = tab.texts(answer)
  mark_in_the_list(tab, thomas, nora)
  expect tab.texts(answer) == at_first

  tab.click("They never met: Eliza Marsh and Hattie Quinn")
  expect stub(tab) == [
    "4 handshakes",
    "A story from Eliza Marsh could have reached Mia Reyes, born 198 years later, through "
      + "Nora Quinn, Samuel Okafor and Amara Lind.",
  ]
  expect tab.texts(css(".handshake h3")) == ["1879", "1910", "1977", "2024"]

  mark_in_the_list(tab, hattie, eliza)
  expect pairs(tab) == ["Thomas Marsh and Nora Quinn", "Eliza Marsh and Hattie Quinn"]
  tab.click("Take back: Eliza Marsh and Hattie Quinn")
  expect tab.texts(answer) == at_first and pairs(tab) == ["Thomas Marsh and Nora Quinn"]
}

test "the ticket offers to take back the mark that's in the way" {
  tab = open_between(ada, dot, Family([ada, ben, cleo, dot]))
  mark_in_the_list(tab, cleo, ben)
  expect stub(tab) == [
    "A missed connection",
    "Ben could have had the story in time to tell Cleo, but they never met.",
    "Take the mark back",
  ]
  expect tab.texts(css(".handshake h3, .handshake p")) == ["1922", "Ada, 72, tells Ben, 12."]
  tab.click("Take the mark back: Ben and Cleo")
  expect stub(tab)[0] == "3 handshakes" and pairs(tab).is_empty()
}

test "a mark outlasts a reload, reaches other tabs and links, and isn't lost to an earlier link" {
  set_time_limit(120s)
  tab = open_between(ada, cleo, Family([ada, ben, cleo, eve]))
  second = open_tab("/")
  earlier_link = copied_link(tab)
  tab.click("They never met: Ada and Ben")
  tab.reload()
  cousin = open_tab(copied_link(tab), browser: "cousin")
  expect tab.is_visible("Link copied. Anyone who has it can see these names, years and marks.")
  tab.visit(earlier_link)
  tab.click("Keep them")
  for shown in [tab, second, cousin] {
    expect pairs(shown) == ["Ada and Ben"] and stub(shown)[0] == "3 handshakes"
  }

  tab.visit(earlier_link)
  tab.click("Replace them")
  expect pairs(second).is_empty() and stub(second)[0] == "2 handshakes"
}

test "a link that has every mark opens without asking, whichever way round it has them" {
  link = copied_link(open_family(marked([ada, ben, cleo], [(ben, ada), (ben, cleo)])))
  tab = open_family(marked([ada, ben], [(ada, ben)]))
  tab.visit(link)
  expect pairs(tab) == ["Ben and Ada", "Ben and Cleo"]
}

test "any two different relatives can be marked, and namesakes get their dates" {
  junior = Person { ..ben, name: "Ada" }
  tab = open_with([ada, junior, sid])
  choose(tab, "One relative", ada)
  expect tab.is_disabled("Mark them")
  choose(tab, "Another relative", ada)
  expect tab.is_disabled("Mark them") and tab.is_visible("Choose two different people.")
  mark_in_the_list(tab, sid, junior)
  mark_in_the_list(tab, ada, junior)
  expect pairs(tab) == ["Sid and Ada (1910–1999)", "Ada (1850–1930) and Ada (1910–1999)"]
  expect stub(tab)[1]
    == "Ada (1850–1930) could have had the story in time to tell Ada (1910–1999), but they never met."
}

test "two tabs keep each other's marks, and neither marks someone whom the other has removed" {
  set_time_limit(120s)
  first = open_with([ada, ben, cleo, eve])
  second = open_tab("/")
  choose(first, "One relative", ada)
  choose(first, "Another relative", cleo)
  mark_in_the_list(second, ben, eve)
  first.click("Mark them")
  expect pairs(second) == ["Ben and Eve", "Ada and Cleo"]
  choose(first, "One relative", ada)
  choose(first, "Another relative", eve)
  second.click("Remove Eve")
  expect first.is_disabled("Mark them") and pairs(first) == ["Ada and Cleo"]
}

test "neither a double click nor a held Enter goes on to the next pair" {
  (button, expected) = each(
    ("They never met: Ada and Ben", "Eve and Cleo, Gus and Cleo, Ada and Ben"),
    ("Take back: Eve and Cleo", "Gus and Cleo"),
  )

  tab = open_between(ada, cleo, marked([ada, ben, cleo, eve, gus], [(eve, cleo), (gus, cleo)]))
  if each(true, false) {
    tab.double_click(button)
  } else {
    tab.press_in(button, "enter")
    tab.press("enter")
  }

  expect pairs(tab).join(", ") == expected
}

test "long names in a mark don't push the page off a phone" {
  set_time_limit(120s)
  wolfe = Person { ..ada, name: "Wolfeschlegelsteinhausen".repeat(5) }
  tab = open_family(marked([wolfe, ben], [(wolfe, ben)]))
  tab.resize(340, 700)
  choose(tab, "One relative", wolfe)
  expect not tab.overflows_horizontally(css("html"))
}

test "a mark's menu offers the trains and then the platform, and the ticket's just the trains" {
  tab = open_with([ada, ben, cleo, dot])
  add_list(tab, "Rex, 1900, 1850")
  tab.click("Add them anyway")
  tab.click("Add relatives")
  add_relative(tab, "Silas", "1800", "")
  trains: List<Text> = ["Ada 1850–1930", "Ben 1910–1999", "Cleo 1985–2020", "Dot b. 2010"]
  tab.click("One relative")
  expect tab.texts(css("[role=listbox] [role=option]"))
    == trains + ["Silas 1800–?", "Rex 1900–1850"]
  tab.press("escape")
  tab.click("To the child")
  expect tab.texts(css("[role=listbox] [role=option]")) == trains
}
