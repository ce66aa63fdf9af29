import ./helpers { ada, ben, liv, silas }
import ./person { Fate }

test "the story goes from the first born to the last until others are chosen" {
  var family = Family([liv, silas, ada, ben])
  expect ends(family, 2027) == (ada, liv)
  family.chosen_child = ben
  expect ends(family, 2027) == (ada, ben)
  family.remove(ben)
  family.add(ben)
  expect ends(family, 2027) == (ada, liv)
  expect ends(Family([ada, silas]), 2027) is none
}

test "of those born in one year, the first to die is the ancestor, and then the list decides" {
  twin = Person { ..ada, name: "Twin" }
  brief = Person { ..ada, name: "Brief", fate: :died(1855) }
  infant = Person { ..ada, name: "Infant", fate: :died(1854) }
  expect ends(Family([ada, twin, infant]), 2027) == (ada, twin)

  var family = Family([ada, twin, brief, infant])
  expect ends(family, 2027) == (brief, twin)
  family.chosen_ancestor = twin
  expect ends(family, 2027) == (twin, ada)
}

// These are small, so that generated lives often tie, and often just miss the remembering age.
type Few = Int where 0 <= it <= 3

test "the ends agree with picking them by hand" (
  dates: List<(Few, Few?)>,
  from: Few?,
  to: Few?,
  age: Few,
) {
  var family = Family(), ranks = List<(Int, Int, Int)>()
  for place, (start, length) in dates {
    fate: Fate = if length is some(years) { :died(Year(1900 + start + years)) } else { :unknown }
    family.add(Person { name: "{place}", born: Year(1900 + start), fate })
    if length is some(years) { ranks.push((start, years, place)) }
  }

  family.remembering_age = age
  if from is some(place) { family.chosen_ancestor = family.people.get(place) }
  if to is some(place) { family.chosen_child = family.people.get(place) }
  if ranks.size < 2 {
    expect ends(family, 2027) is none
    return
  }

  anyone_will_do = ranks.count(rank => rank.1 >= age) < 2
  ancestor = ranks.first_where(rank => rank.2 == from)
    else ranks.filter(rank => anyone_will_do or (rank.1 >= age and rank.2 != to)).min()
  child = ranks.first_where(rank => rank.2 == to)
    else ranks.filter(rank => anyone_will_do or (rank.1 >= age and rank != ancestor)).max()
  expect ends(family, 2027).map(((first, last)) => (first.name.to_int(), last.name.to_int()))
    == (ancestor?.2, child?.2)
}
