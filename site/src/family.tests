import ./boarding
import ./helpers { ada, ben, liv, marked, silas }
import ./stand_ins

test "namesakes are kept apart, but the same relative is only entered once" {
  junior = Person { ..ben, born: 1940 }
  expect Family([ben, junior, ben]).people == [ben, junior]
}

test "everyone either rides, in order of birth, or is listed as undated" {
  family = Family([liv, silas, ada, ben])
  expect boarding.riders(family, 2027).map(rider => rider.person) == [ada, ben, liv]
  expect boarding.undated(family) == [silas]
}

test "a corrected relative stays chosen while their dates are known" {
  var family = Family([ada, ben, liv])
  benjamin = Person { ..ben, name: "Benjamin" }
  family.chosen_ancestor = ben
  expect family.correct(ben, benjamin)
  expect family.correct(benjamin, benjamin)
  expect family.people == [ada, benjamin, liv] and stand_ins.ends(family, 2027) == (benjamin, liv)
  expect family.correct(benjamin, Person { ..benjamin, born: none })
  expect stand_ins.ends(family, 2027) == (ada, liv)
}

test "a correction is refused if the relative was removed meanwhile" {
  var family = Family([ada])
  expect not family.correct(ben, liv)
  expect family.people == [ada]
}

test "a mark is listed once, works both ways, and needs two different relatives" {
  var family =
    marked([ada, ben, silas], [(ada, ben), (ben, ada), (ada, ada), (ada, liv), (silas, ben)])
  expect family.marks == [Mark { one: ada, other: ben }, Mark { one: silas, other: ben }]
  family.unmark(Mark { one: ben, other: ada })
  expect family.marks == [Mark { one: silas, other: ben }]
}

test "a correction that makes one relative of two leaves no mark twice, and none with themselves" {
  var family = marked([ada, ben, liv], [(ada, ben), (ben, liv), (liv, ada)])
  expect family.correct(ben, liv)
  expect family.marks == [Mark { one: ada, other: liv }]
}

test "a family that was saved before there were marks has none" {
  saved = `{"people":[{"name":"Ada","born":1850,"fate":{"died":1930}}],"remembering_age":5}`
  expect json.try_decode<Family>(saved) == Family([ada])
}
