// A run of whole years, which includes both of its ends.
pub data Span { first: Int, last: Int } where first <= last

pub fn Span.between(first: Int, last: Int) -> Span? {
  if first <= last { Span { first, last } } else { none }
}

pub fn Span.has(self, year: Int) -> Bool { @first <= year <= @last }

pub fn Span.year_count(self) -> Int { @last - @first + 1 }

pub fn Span.shared_with(self, other: Span) -> Span? {
  claim every year: Int {
    (result is some(shared) and shared.has(year)) == (@has(year) and other.has(year))
  }

  Span.between(max(@first, other.first), min(@last, other.last))
}

pub fn Span.middle(self) -> Int {
  claim @has(result)

  @first + (@last - @first) / 2
}
