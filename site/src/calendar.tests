import test_tabs { css, open_blank_tab, wait }
import ./family { Family }
import ./helpers { new_years_eve, open_with, store_family, train_names }
import ./person { Person }

test "at New Year a child comes of age, and someone still living at 126 leaves their train"
    with test_tabs, Clock = new_years_eve() {
  tab = open_with([
    Person { name: "Elder", born: 1902, fate: :living },
    Person { name: "Gran", born: 1950, fate: :living },
    Person { name: "Pip", born: 2023, fate: :living },
  ])
  tab.set_frame_rate(1)
  expect train_names(tab) == ["Elder", "Gran", "Pip"]
  expect tab.texts(css(".stub p"))
    == ["Elder could have told Gran in person.", "Pip is too young to stand in."]
  wait(11m)
  expect tab.texts(css(".stub p")) == ["Gran could have told Pip in person."]
  expect tab.texts(css(".handshake h3")) == ["2028"]
  expect tab.texts(css(".misdated li b")) == ["Elder"]
}

test "the year is the one where the reunion is" with test_tabs, Clock = new_years_eve() {
  (zone, headline) = each(("Asia/Tokyo", "1 handshake"), ("America/Lima", "Too young for stories"))
  gran = Person { name: "Gran", born: 1950, fate: :living }
  tab = open_blank_tab()
  tab.set_time_zone(zone)
  store_family(tab, Family([gran, Person { ..gran, name: "Pip", born: 2023 }]))
  tab.visit("/")
  expect tab.texts(css(".stub h2")) == [headline]
}
