// The proofs stop at the rules' answers. These check what the page asks them, and what it shows.
import test_tabs { css, open_blank_tab }
import ./helpers { open_with, store_family, store_text, ticket_ends }
import ./person { Year }

// Dates go in steps of five years, so that lives often touch, tie and just miss each other.
type Step = Int where 0 <= it <= 7
type Place = Int where 0 <= it <= 4
type Age = Int where 4 <= it <= 6

data Life { name: Text, born: Int, died: Int }

fn Life.is_there(self, year: Int, age: Int) -> Bool { @born + age <= year <= @died }

// A slow model, which lives through every year and lets everyone there tell everyone else.
fn expected_headline(lives: [Life], from: Int, to: Int, age: Int) -> Text {
  if from == to { return "No handshake needed" }
  if [lives[from], lives[to]].any(life => life.died - life.born < age) {
    return "Too young for stories"
  }

  var hands = Map<Text, Int>(), last_held = 0
  hands[lives[from].name] = 0
  for year in 1800..=1900 {
    present = lives.filter(life => life.is_there(year, age))
    nearest = present.filter_map(life => hands.get(life.name)).min() else continue
    last_held = year
    for life in present {
      hands[life.name] = min(hands.get(life.name) else lives.size, nearest + 1)
    }
  }

  match hands.get(lives[to].name) {
    some(1) => "1 handshake"
    some(count) => "{count} handshakes"
    none if lives[to].died < last_held => "No trains run backward"
    none => "The story is lost in {last_held}"
  }
}

test "the ticket and the cards agree with living through every year" (
  dates: [(Step, Step); 5],
  from: Place,
  places_from_last: Place,
  age: Age,
) with test_tabs {
  set_time_limit(5m)

  // Generated numbers tend to be small, so these are arranged for that to mean a long chain.
  to = 4 - places_from_last
  lives = List.filled_by(5, place => {
    born = 1800 + 5 * (dates[place].0 / 2 + 2 * place)
    Life { name: "Cousin {place}", born, died: born + 5 * (7 - dates[place].1) }
  })

  people = lives.map(life => Person {
    name: life.name,
    born: Year(life.born),
    fate: :died(Year(life.died)),
  })

  var entered = Family(people.reversed())
  (entered.chosen_ancestor, entered.chosen_child) = (people[from], people[to])
  entered.remembering_age = age
  tab = open_blank_tab()
  store_family(tab, entered)
  tab.visit("/")
  expect ticket_ends(tab) == [lives[from].name, lives[to].name]
  expect tab.texts(css(".stub h2")) == [expected_headline(lives, from, to, age)]

  for index, telling in tab.texts(css(".handshake p")) {
    pair = lives.filter(life => telling.contains(life.name))
    shared =
      List.filled_by(101, n => 1800 + n).filter(year => pair.all(life => life.is_there(year, age)))
    (first, last) = (shared[0], shared[shared.size - 1])
    expect pair.size == 2 and tab.texts(css(".handshake h3"))[index] == "{(first + last) / 2}"
    expect tab.texts(css(".handshake small"))[index]
      == if first == last {
        "A close call: no other year would do."
      } else {
        "Any of {shared.size} years would do, from {first} to {last}."
      }
  }
}

test "a saved family that can't be read isn't quietly swapped for the example" with test_tabs {
  tab = open_with([])
  expect tab.count(css(".toast")) == 0
  store_text(tab, `{"people":[{"name":"Ada","born":18`)
  tab.reload()
  expect tab.is_visible(
    "The family that's saved in this browser can't be read, so this is the example."
  )
}
