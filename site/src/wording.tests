import json
import test_tabs { BrowserTab, css }
import ./family { Family }
import ./helpers { ada, ben, cleo, open_with, silas }

with test_tabs

const elder = Person { ..ada, name: "John Smith" }
const younger = Person { ..ben, name: "John Smith" }

test "namesakes are given their dates, and others aren't" {
  tab = open_with([elder, younger, cleo])
  expect tab.texts(css(".stub p")) == [
    "A story from John Smith (1850–1930) could have reached Cleo, born 135 years later, "
      + "through John Smith (1910–1999).",
  ]
  expect tab.texts(css(".handshake p")) == [
    "John Smith (1850–1930), 72, tells John Smith (1910–1999), 12.",
    "John Smith (1910–1999), 84, tells Cleo, 9.",
  ]
  expect tab.texts(css(".passengers tbody tr > :nth-child(5)")) == [
    "Tells John Smith (1910–1999)",
    "Hears it from John Smith (1850–1930), and tells Cleo",
    "Hears it from John Smith (1910–1999)",
  ]
  tab.type("The parcel's progress", "50")
  expect tab.texts(css(".player p")) == ["John Smith (1910–1999), 48, carries the story."]
}

test "a phone shows namesakes' dates too, on the ticket and in the commentary" {
  set_time_limit(120s)
  tab = open_with([elder, younger, cleo])
  tab.resize(340, 700)
  expect tab.is_visible(css(".picker b + small", text: "1850–1930"))
  expect not tab.is_visible(css(".picker b + small", text: "1985–2020"))
  tab.type("The parcel's progress", "30")
  expect not tab.overflows_horizontally(css(".player p"))
  expect not tab.overflows_horizontally(css("html"))
}
