import test_tabs { BrowserTab, css }
import ./helpers {
  ada, ben, choose, cleo, dot, eve, fay, gus, line_up_slider, marked, numbers, open_between,
  open_with, progress_slider, spotlight, store_family, stub, train_names, window_range,
}
import ./person { Fate, Person, Year }

with test_tabs

fn height_of(tab: BrowserTab, selector: Str) -> F64 { numbers(tab, selector, "transform")[1] }

test "the switch leaves just the chain's trains, follows the chain, and changes no answer" {
  answers = css(".stub, .handshake, .passengers tbody tr")
  tab = open_between(ada, cleo, marked([ada, ben, cleo, dot, eve, fay], []))
  at_first = tab.texts(answers)
  expect not tab.is_checked("Only the chain") and train_names(tab).size == 6
  tab.click("Only the chain")
  expect train_names(tab) == ["Ada", "Ben", "Cleo"] and tab.count(css(".train")) == 3
  expect tab.texts(answers) == at_first
  tab.click("They never met: Ada and Ben")
  expect train_names(tab) == ["Eve", "Ada", "Ben", "Cleo"]
  choose(tab, "From the ancestor", dot)
  choose(tab, "To the child", fay)
  expect stub(tab)[0] == "No trains run backward" and train_names(tab) == ["Fay", "Dot"]
  tab.click("Only the chain")
  expect train_names(tab).size == 6
}

test "a missed connection's pair keep their trains" {
  others: List<Person> = if each(false, true) { [fay, gus] } else { [] }
  tab = open_between(ada, dot, marked(others + [ada, ben, cleo, dot], [(ben, cleo)]))
  tab.click("Only the chain")
  expect train_names(tab) == ["Ada", "Ben", "Cleo", "Dot"]
}

test "the glows, beams, parcel, colors and tags go with their trains, by year and by age" {
  tab = open_with([ada, gus, fay, ben, cleo])
  tab.click("Only the chain")
  tab.type(progress_slider, "50")
  bens_track = height_of(tab, ".livery-3[data-track='1']")
  expect window_range(tab, 1, ".tone-1") == (1990, 1999)
  expect height_of(tab, "#parcel") == bens_track
  expect numbers(tab, ".beam.tone-1", "points")[1] == bens_track

  tab.type(line_up_slider, "100")
  tab.type("Age to compare", "40")
  expect window_range(tab, 1, ".tone-1") == (80, 89)
  expect tab.texts(css(".tag text")) == ["1890", "1950"]
  expect tab.is_visible("Reached by 3 of 5. The tags give the years for the trains shown.")
}

test "a spotlit train that the switch hides is no longer spotlit" {
  tab = open_with([ada, gus, ben, cleo])
  spotlight(tab, "Gus")
  expect tab.count(css(".beam")) == 0
  for _ in 0..2 {
    tab.click("Only the chain")
    expect tab.count(css(".beam")) == 2
  }
}

test "the last train stays when there's no ticket" {
  tab = open_with([ada, ben])
  tab.click("Only the chain")
  tab.click("Remove Ben")
  expect train_names(tab) == ["Ada"] and not tab.is_visible("Only the chain")
}

test "a family of three hundred gets its detour, whose trains fit on a phone's screen" {
  set_time_limit(120s)
  people = List.filled_by(300, n => {
    fate: Fate = if 1770 + n > 2027 { :living } else { :died(Year(1770 + n)) }
    Person { name: "P{n}", born: Year(1700 + n), fate }
  })

  tab = open_with(people)
  tab.set_frame_rate(2)
  expect stub(tab)[0] == "5 handshakes"
  store_family(tab, marked(people, people[2..66].map(other => (people[0], other))))
  expect stub(tab)[0] == "6 handshakes"
    and tab.texts(css(".handshake p"))[0] == "P0, 38, tells P1, 37."
  tab.resize(340, 700)
  tab.click("Only the chain")
  expect tab.count(css(".train")) == 7 and tab.has_text(css(".passengers"), "of 300")
  expect tab.bounding_box(css(".extent")).height < 350.0
    and not tab.overflows_horizontally(css("html"))
}
