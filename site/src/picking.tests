import test_tabs { BrowserTab, css, open_blank_tab, open_tab, wait }
import ./family { Family }
import ./helpers {
  ada, add_relative, axis_reading, ben, card_years, choose, cleo, commentary, copied_link, dot,
  edit_relative, fay, gus, line_up_slider, mark_in_the_list, marked, new_years_eve, numbers,
  open_between, open_with, parcel_year, pick_year, progress_slider, spotlight, stub, window_range,
  year_slider,
}
import ./person { Person }
import ./samples

with test_tabs

const back_button = "Back to the middle years"

fn tellings(tab: BrowserTab) -> List<Text> { tab.texts(css(".handshake p")) }

// What the axis says where the dotted line leaves one train, and where it joins the next.
fn handoff_in_the_yard(tab: BrowserTab, card: Int) -> (Int, Int) {
  points = numbers(tab, ".trail", "points")
  (axis_reading(tab, points[4 * card - 2]), axis_reading(tab, points[4 * card]))
}

test "a picked year is on the card, in the yard and in the commentary, and nothing else changes" {
  tab = open_tab("/")
  unmoved = css(".stub, .handshake small, .passengers tbody tr")
  at_first = tab.texts(unmoved)
  expect tab.value(year_slider(1)) == "1893"
  pick_year(tab, 1, 1897)
  expect tellings(tab)[0] == "Eliza Marsh, 79, tells Hattie Quinn, 13."
  expect card_years(tab) == "1897 1956 1994 2024" and tab.texts(unmoved) == at_first
  expect at_first.has("Any of 9 years would do, from 1889 to 1897.")
  expect window_range(tab, 0, ".tone-0") == (1889, 1897)
  tab.click("Show handshake 1")
  expect commentary(tab) == "1897: Eliza Marsh, 79, tells Hattie Quinn, 13."
  expect parcel_year(tab) == 1897 and handoff_in_the_yard(tab, 1) == (1897, 1897)

  pick_year(tab, 1, 1889)
  expect tellings(tab)[0] == "Eliza Marsh, 71, tells Hattie Quinn, 5."
  expect commentary(tab) == "1889: Eliza Marsh, 71, tells Hattie Quinn, 5."
  expect parcel_year(tab) == 1889 and tab.is_visible("Carry on")
}

test "neither the keys nor the buttons go past the years on offer" {
  tab = open_tab("/")
  (end, outward, inward, onward, back, year, next) = each(
    ("home", "left", "right", "earlier", "later", 1889, 1890),
    ("end", "right", "left", "later", "earlier", 1897, 1896),
  )

  tab.press_in(year_slider(1), end)
  tab.press(outward)
  expect card_years(tab) == "{year} 1956 1994 2024"
  expect tab.is_disabled("A year {onward} for handshake 1")
  tab.click("A year {back} for handshake 1")
  expect card_years(tab) == "{next} 1956 1994 2024" and tab.value(year_slider(1)) == "{next}"
  tab.press_in(year_slider(1), inward)
  expect card_years(tab) == "{2 * next - year} 1956 1994 2024"
}

test "a year that's picked by the keyboard ends the parcel's run, by year and by age" {
  tab = open_tab("/")
  tab.set_frame_rate(4)
  tab.focus("Show handshake 4")
  for key in ["tab", "left", "left", "left"] { tab.press(key) }

  wait(12s)
  expect commentary(tab) == "2021: The story reaches Mia Reyes, aged 5."
  expect parcel_year(tab) == 2021
  tab.click("Line up by age")
  wait(2s)
  expect handoff_in_the_yard(tab, 4) == (50, 5) and parcel_year(tab) == 5
}

test "picking leaves the parcel running, or at its end" {
  tab = open_between(ada, cleo, Family([ada, ben, cleo]))
  tab.set_frame_rate(4)
  wait(3s)
  before = tab.value(progress_slider)
  pick_year(tab, 1, 1930)
  expect before != "0" and tab.value(progress_slider) == before and tab.is_visible("Pause")
  wait(3s)
  pick_year(tab, 2, 1990)
  expect commentary(tab) == "1990: The story reaches Cleo, aged 5." and tab.is_visible("Send again")
}

test "a close call has no control, and a card's picture follows its pick" {
  short_lived = Person { ..ada, fate: :died(1915) }
  tab = open_between(short_lived, cleo, Family([short_lived, ben, cleo]))
  expect card_years(tab) == "1915 1994"
  expect [1, 2].map(card => tab.count(css(".handshake:nth-child({card}) .year-picker"))) == [0, 1]
  listener = ".tone-1 [transform='scale(-1 1)'] .figure > path:first-child"
  height_at_nine = numbers(tab, listener, "transform")[2]
  pick_year(tab, 2, 1999)
  expect tellings(tab) == ["Ada, 65, tells Ben, 5.", "Ben, 89, tells Cleo, 14."]
  expect numbers(tab, listener, "transform")[2] > height_at_nine
}

test "a lost story's card can be picked, and it's lost in the same year" {
  tab = open_between(ada, dot, Family([ada, ben, dot]))
  expect card_years(tab) == "1922"
  pick_year(tab, 1, 1930)
  expect tellings(tab) == ["Ada, 80, tells Ben, 20."]
  expect stub(tab)[0] == "The story is lost in 1999"
  tab.type(progress_slider, "60")
  expect commentary(tab) == "1999: The story ends with Ben." and parcel_year(tab) == 1999
  expect handoff_in_the_yard(tab, 1) == (1930, 1930)
}

test "a missed connection's card can be picked, and the parcel waits in the same year" {
  tab = open_between(ada, dot, marked([ada, ben, cleo, dot], [(ben, cleo)]))
  pick_year(tab, 1, 1915)
  expect tellings(tab) == ["Ada, 65, tells Ben, 5."] and stub(tab)[0] == "A missed connection"
  tab.type(progress_slider, "60")
  expect commentary(tab) == "1994: Ben never met Cleo." and parcel_year(tab) == 1994
}

test "on a detour, the next card makes way for a pick, so that the parcel never runs backward" {
  tab = open_between(ada, fay, marked([ada, fay, gus], [(ada, fay)]))
  pick_year(tab, 1, 1899)
  expect tellings(tab) == ["Ada, 49, tells Gus, 29.", "Gus, 29, tells Fay, 19."]
  expect tab.value(year_slider(2)) == "1899"
  tab.type(progress_slider, "50")
  expect commentary(tab) == "1899: Gus, 29, carries the story."
  pick_year(tab, 2, 1885)
  tab.type(progress_slider, "80")
  expect card_years(tab) == "1885 1885" and tab.value(year_slider(1)) == "1885"
  expect [1, 2].map(card => handoff_in_the_yard(tab, card)) == [(1885, 1885), (1885, 1885)]
}

test "a mouse or a finger drags the slider, and nothing moves under it" {
  set_time_limit(120s)
  is_phone = each(false, true)
  tab = open_blank_tab()
  if is_phone { tab.add_touch_screen() }
  tab.visit("/")
  tab.resize(if is_phone { 340 } else { 1280 }, 700)
  tab.type(progress_slider, "70")
  tab.focus(year_slider(2))
  (box, yard) = (tab.bounding_box(year_slider(2)), tab.bounding_box(css(".extent")))
  (middle, level) = (box.width / 2.0, box.height / 2.0)
  if is_phone {
    tab.finger_down(year_slider(2), middle, level)
    tab.finger_move(year_slider(2), 1.0, level)
    tab.finger_up()
    tab.tap("A year later for handshake 2")
  } else {
    tab.point_at(year_slider(2), middle, level)
    tab.pointer_down()
    tab.point_at(year_slider(2), 1.0, level)
    tab.pointer_up()
    tab.click("A year later for handshake 2")
  }

  expect card_years(tab) == "1893 1952 1994 2024" and parcel_year(tab) == 1952
  expect tab.bounding_box(year_slider(2)) == box and tab.bounding_box(css(".extent")) == yard
  expect not tab.overflows_horizontally(css("html"))
}

test "a button forgets all the picks, and leaves the parcel where it is in its run" {
  tab = open_tab("/")
  expect not tab.is_visible(back_button)
  pick_year(tab, 1, 1889)
  pick_year(tab, 4, 2021)
  tab.click("Show handshake 1")
  tab.click(back_button)
  expect card_years(tab) == "1893 1956 1994 2024" and tab.value(year_slider(1)) == "1893"
  expect commentary(tab) == "1893: Eliza Marsh, 75, tells Hattie Quinn, 9."
  expect not tab.is_visible(back_button) and tab.is_focused(css(".itinerary"))
}

test "picks outlast changes that leave the cards alone, and once forgotten don't come back" {
  set_time_limit(120s)
  [_, thomas, nora, ..] = samples.invented.people else panic("the example has twelve")
  tab = open_tab("/")
  pick_year(tab, 2, 1951)
  pick_year(tab, 3, 1980)
  tab.click("Only the chain")
  tab.click("Add relatives")
  add_relative(tab, "Zed", "1900", "1910")
  mark_in_the_list(tab, thomas, nora)
  edit_relative(tab, "Zed", "Died", "1911")
  spotlight(tab, "Walter Lind")
  tab.type(line_up_slider, "100")
  expect card_years(tab) == "1893 1951 1980 2024" and tab.is_visible(back_button)
  for age in ["6", "5"] {
    tab.type("Remembers from age", age)
    expect card_years(tab) == "1893 1956 1994 2024" and not tab.is_visible(back_button)
  }
}

test "picks stay in their own tab, and go when the chain changes" {
  set_time_limit(120s)
  tab = open_tab("/")
  pick_year(tab, 4, 2027)
  (second, linked) = (open_tab("/"), open_tab(copied_link(tab)))
  expect card_years(tab) == "1893 1956 1994 2027"
  tab.reload()
  for shown in [second, linked, tab] { expect card_years(shown) == "1893 1956 1994 2024" }

  pick_year(tab, 4, 2027)
  tab.click("They never met: Eliza Marsh and Hattie Quinn")
  expect card_years(tab) == "1879 1910 1977 2024" and not tab.is_visible(back_button)
}

test "correcting someone in the chain forgets every pick, though the same years are on offer" {
  tab = open_between(ada, cleo, Family([ada, ben, cleo]))
  (field, typed) = each(("Name", "Clio"), ("Died", "2021"))
  pick_year(tab, 1, 1930)
  edit_relative(tab, "Cleo", field, typed)
  expect card_years(tab) == "1922 1994" and not tab.is_visible(back_button)
}

test "each tab has its own picks, which a change in another forgets even while it's hidden" {
  first = open_between(ada, cleo, Family([ada, ben, cleo]))
  second = open_tab("/")
  pick_year(first, 1, 1930)
  pick_year(second, 2, 1990)
  expect [first, second].map(card_years) == ["1930 1994", "1922 1990"]
  first.hide()
  second.type("Remembers from age", "6")
  second.type("Remembers from age", "5")
  first.show()
  expect [first, second].map(card_years) == ["1922 1994", "1922 1994"]
}

test "a lost story keeps its picks when another child is chosen, if its cards stay the same" {
  pip = Person { ..dot, name: "Pip" }
  tab = open_between(ada, dot, Family([ada, ben, dot, pip]))
  pick_year(tab, 1, 1930)
  choose(tab, "To the child", pip)
  expect card_years(tab) == "1930"
}

test "New Year forgets the picks only if it gives a card another year"
    with test_tabs, Clock = new_years_eve() {
  gran = Person { name: "Gran", born: 1990, fate: :living }
  (ancestor, shown) = each((cleo, "2015"), (gran, "2021"))
  tab = open_between(ancestor, dot, Family([ancestor, dot]))
  tab.set_frame_rate(1)
  pick_year(tab, 1, 2015)
  wait(11m)
  expect card_years(tab) == shown
}

// A browser holds a slider's value within its ends, so the order in which they change could matter.
test "a slider shows its card's year after the chain moves to other years" {
  set_time_limit(120s)
  tab = open_between(ada, cleo, Family([ada, ben, cleo]))
  expect tab.bounding_box(year_slider(1)).width > 100.0
  pick_year(tab, 1, 1930)
  for (ancestor, year) in [(ben, "1994"), (ada, "1922")] {
    choose(tab, "From the ancestor", ancestor)
    expect tab.value(year_slider(1)) == year
  }
}

test "going back to the middle years doesn't scroll a phone" {
  set_time_limit(120s)
  tab = open_tab("/")
  tab.resize(390, 700)
  pick_year(tab, 4, 2027)
  tab.focus(back_button)
  box = tab.bounding_box(year_slider(4))
  tab.tap(back_button)
  expect card_years(tab) == "1893 1956 1994 2024" and tab.bounding_box(year_slider(4)) == box
}

test "showing a handshake again finds a parcel that a pick has taken off a phone's screen" {
  set_time_limit(120s)
  elder = Person { name: "Elder", born: 1800, fate: :died(1900) }
  twin = Person { ..elder, name: "Twin" }
  tab = open_between(elder, twin, Family([elder, twin, dot]))
  tab.resize(390, 800)
  for year in [1805, 1900] {
    pick_year(tab, 1, year)
    tab.click("Show handshake 1")
    expect 0.0 < tab.bounding_box(css("#parcel")).x < 370.0
  }
}

test "going back to the chain from a train keeps the picks, and the parcel waits" {
  tab = open_with([ada, ben, cleo, dot])
  expect tab.is_visible("Pause")
  pick_year(tab, 1, 1930)
  spotlight(tab, "Cleo")
  expect tab.count(css(".nameplate em")) == 2 and tab.count(css(".beam")) == 0
  tab.click("Back to the chain")
  expect tab.texts(css(".legend span:has(.glowing)")) == ["shared along the chain"]
  expect tab.count(css(".nameplate em")) == 0 and tab.count(css(".beam")) == 3
  expect card_years(tab) == "1930 1994 2017" and tab.texts(css(".player button")) == ["Carry on"]
}
