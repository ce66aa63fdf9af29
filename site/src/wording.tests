import test_tabs { BrowserTab, css }
import ./family { Family }
import ./helpers { ada, baby, ben, between, cleo, open_with, progress_slider, sid, store_family }

with test_tabs

const elder = Person { ..ada, name: "John Smith" }
const younger = Person { ..ben, name: "John Smith" }

test "namesakes are given their dates, and others aren't" {
  tab = open_with([elder, younger, cleo])
  expect tab.texts(css(".stub p")) == [
    "A story from John Smith (1850–1930) could have reached Cleo, born 135 years later, "
      + "through John Smith (1910–1999).",
  ]
  expect tab.texts(css(".handshake p")) == [
    "John Smith (1850–1930), 72, tells John Smith (1910–1999), 12.",
    "John Smith (1910–1999), 84, tells Cleo, 9.",
  ]
  expect tab.texts(css(".passengers tbody tr > :nth-child(5)")) == [
    "Tells John Smith (1910–1999)",
    "Hears it from John Smith (1850–1930), and tells Cleo",
    "Hears it from John Smith (1910–1999)",
  ]
  tab.type(progress_slider, "50")
  expect tab.texts(css(".player p")) == ["John Smith (1910–1999), 48, carries the story."]
}

test "a phone shows namesakes' dates too, on the ticket and in the commentary" {
  set_time_limit(120s)
  tab = open_with([elder, younger, cleo])
  tab.resize(340, 700)
  expect tab.is_visible(css(".ticket-end b + small", text: "1850–1930"))
  expect not tab.is_visible(css(".ticket-end b + small", text: "1985–2020"))
  tab.type(progress_slider, "30")
  expect not tab.overflows_horizontally(css(".player p"))
  expect not tab.overflows_horizontally(css("html"))
}

// Between them, these can give a journey every outcome, and the ticket both kinds of notice.
const lives = [
  Person { name: "Pip", born: 1690, fate: :died(1692) },
  Person { name: "Old", born: 1700, fate: :died(1750) },
  ada,
  ben,
  cleo,
  baby,
  sid,
]

fn all_that_is_said(tab: BrowserTab, people: [Person], from: Int, to: Int) -> List<Text> {
  store_family(tab, between(people[from], people[to], Family(people)))
  var said = tab.texts(css(".stub p, .handshake p, .passengers tbody tr > :nth-child(5)"))
  if tab.count(css(".player")) == 0 { return said }

  last_notch = tab.attribute(progress_slider, "max") else panic("a slider has an end")
  for notch in 0..=(last_notch.to_int() else panic("that's a number")) by 20 {
    tab.type(progress_slider, "{notch}")
    said += tab.texts(css(".player p"))
  }

  said
}

test "whatever is said of a namesake, it's as if their dates were part of their name" {
  set_time_limit(5m)
  from = each(0..lives.size)
  namesakes = lives.map(life => Person { ..life, name: "Jo" })
  spelled_out = lives.map(life => Person { ..life, name: "Jo ({life.dates()})" })
  tab = open_with([])
  for to in 0..lives.size {
    expect all_that_is_said(tab, namesakes, from, to)
      == all_that_is_said(tab, spelled_out, from, to)
    expect tab.has_text(css(".stub"), "Jo (")
  }
}
