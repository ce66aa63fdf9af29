import ./helpers { ada, gaius }

fn enter(born: Str, died: Str, is_living: Bool = false) -> Person {
  Entry { name: " Ada ", born, died, is_living }.to_person(2027)
}

test "years are read, and a blank or a question mark is unknown" {
  expect enter(" 1850", "1930 ") == ada
  expect enter("?", "") == Person { ..ada, born: none, fate: :unknown }
  expect enter("2027", "2027").fate == :died(2027)
}

test "a year of death is ignored for someone who's living" {
  expect enter("1950", "19x", is_living: true).fate == :living
}

test "slips are refused" {
  expect Entry { name: " " }.to_person(2027) fails Slip.no_name
  expect enter("c. 1850", "") fails Slip.not_a_year("c. 1850")
  expect enter("0", "") fails Slip.not_a_year("0")
  expect enter("1950", "2028") fails Slip.impossible(:in_the_future(2028))
  expect enter("1950", "1949") fails Slip.impossible(:died_before_birth)
  expect enter("1800", "1926") fails Slip.impossible(:too_old(126))
  expect enter("1850", "", is_living: true) fails Slip.impossible(:too_old(177))
}

test "a year is short below 100, and is new if it has moved to the other field" {
  expect enter("99", "100") fails Slip.short_years([99], none)
  expect enter("0021", "21") fails Slip.short_years([21], none)
  expect enter("21", "99", is_living: true) fails Slip.short_years([21], some(:too_old(2006)))
  expect Entry { name: "Gaius", born: "70", died: "70" }.to_person(
    2027,
    gaius,
  ) fails Slip.short_years([70], none)
}
