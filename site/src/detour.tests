import ./person { Year }

const terms = Terms { remembering_age: 1, this_year: 2027 }

// These are small, so that generated lives often touch, tie and just miss each other.
type Start = Int where 0 <= it <= 4
type Cut = Int where 0 <= it <= 7

data Life { first: Int, last: Int }

// A slow model, which lists every chain that has nobody in it twice. The shortest come first, and
// then those whose listeners were entered earliest. Each has the first year in which it could end.
fn every_chain(lives: [Life], strangers: [(Int, Int)], from: Int) -> List<(List<Int>, Int)> {
  var found: List<(List<Int>, Int)> = [([from], lives[from].first)], done = 0
  while done < found.size {
    (hands, heard) = copy found[done]
    teller = hands[hands.size - 1]
    for listener, life in lives {
      year = max(heard, life.first)
      is_marked = strangers.has((teller, listener)) or strangers.has((listener, teller))
      if year <= min(life.last, lives[teller].last) and not is_marked and not hands.has(listener) {
        found.push((hands + [Int(listener)], year))
      }
    }

    done += 1
  }

  found
}

fn end_of(hands: [Int]) -> Int { hands[hands.size - 1] }

fn last_held(lives: [Life], chains: [(List<Int>, Int)]) -> Int {
  chains.map(((hands, _)) => lives[end_of(hands)].last).max() else panic("there's always one")
}

test "the search agrees with trying every chain" (dates: [(Start, Cut); 6], have_met: [Bool; 15]) {
  set_time_limit(120s)
  lives = List.filled_by(6, place => {
    born = 1900 + dates[place].0 + 2 * (place * 5 % 6)
    Life { first: born + 1, last: born + 8 - dates[place].1 }
  })

  people = List.filled_by(6, place => Person {
    name: "{place}",
    born: Year(lives[place].first - 1),
    fate: :died(Year(lives[place].last)),
  })

  var strangers = List<(Int, Int)>()
  for one in 0..6 {
    for other in 0..one {
      if not have_met[one * (one - 1) / 2 + other] { strangers.push((one, other)) }
    }
  }

  marks = strangers.map(((one, other)) => Mark { one: people[one], other: people[other] })
  for from in 0..people.size {
    (kept, unmarked) = (every_chain(lives, strangers, from), every_chain(lives, [], from))
    lost_in = last_held(lives, kept)
    for to in 0..people.size {
      (found, without_marks) =
        (shortest(people, terms, marks, from, to), chain.shortest(people, terms, from, to))
      hands = [Int(from)] + found.handoffs.map(step => Int(step.listener))
      hands_without_marks = [Int(from)] + without_marks.handoffs.map(step => Int(step.listener))
      if kept.any(rival => rival.0 == hands_without_marks) {
        expect found == without_marks
      } else if kept.first_where(rival => end_of(rival.0) == to) is some(best) {
        expect found.arrives and found.missed is none and hands == best.0
      } else if unmarked.any(rival => end_of(rival.0) == to)
          or last_held(lives, unmarked) > lost_in {
        second = found.missed else panic("the marks are to blame")
        expect not found.arrives and (second == to or lives[second].last > lost_in)
        expect hands
          == kept.first_where(((rival, heard)) => {
            max(heard, lives[second].first) <= min(lives[end_of(rival)].last, lives[second].last)
          })?.0
      } else {
        expect not found.arrives and found.missed is none
        expect hands == kept.first_where(rival => lives[end_of(rival.0)].last == lost_in)?.0
      }
    }
  }
}
