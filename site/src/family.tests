const ada = Person { name: "Ada", born: 1850, fate: :died(1930) }
const ben = Person { name: "Ben", born: 1910, fate: :died(1999) }
const cleo = Person { name: "Cleo", born: 1985, fate: :living }
const silas = Person { name: "Silas", born: 1800, fate: :unknown }

test "namesakes are kept apart, but the same relative is only entered once" {
  junior = Person { ..ben, born: 1940 }
  expect Family([ben, junior, ben]).people == [ben, junior]
}

test "everyone either rides, in order of birth, or is listed as undated" {
  family = Family([cleo, silas, ada, ben])
  expect family.riders(2027).map(rider => rider.person) == [ada, ben, cleo]
  expect family.undated() == [silas]
}

test "the story goes from the first born to the last until others are chosen" {
  var family = Family([cleo, silas, ada, ben])
  expect family.ends(2027) == (ada, cleo)
  family.chosen_child = ben
  expect family.ends(2027) == (ada, ben)
  family.remove(ben)
  family.add(ben)
  expect family.ends(2027) == (ada, cleo)
  expect Family([ada, silas]).ends(2027) is none
}

test "a corrected relative stays chosen while their dates are known" {
  var family = Family([ada, ben, cleo])
  benjamin = Person { ..ben, name: "Benjamin" }
  family.chosen_ancestor = ben
  expect family.correct(ben, benjamin)
  expect family.correct(benjamin, benjamin)
  expect family.people == [ada, benjamin, cleo] and family.ends(2027) == (benjamin, cleo)
  expect family.correct(benjamin, Person { ..benjamin, born: none })
  expect family.ends(2027) == (ada, cleo)
}

test "a correction is refused if the relative was removed meanwhile" {
  var family = Family([ada])
  expect not family.correct(ben, cleo)
  expect family.people == [ada]
}
