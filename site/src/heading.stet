// Whether a row of a list is a heading. All that's known of headings comes from these titles.

// README.md lists these. Only a whole title will do, since "Age at death" is no year.
const name_titles: List<Text> = ["name"]

const born_titles: List<Text> = [
  "born", "birth", "year born", "year of birth", "birth year", "date of birth", "birth date",
]

const died_titles: List<Text> = [
  "died", "death", "year died", "year of death", "death year", "date of death", "death date",
]

const columns = [name_titles, born_titles, died_titles]

const one_word_titles =
  (name_titles + born_titles + died_titles).filter(title => not title.has(' '))

pub type Heading =
  // Each column has one of its titles, as in "Name, Birth, Death". It may stop after any of them.
  | accepted
  // Its titles aren't kept apart by the list's separator, as in "Name Born Died".
  | run_together
  // It may name other columns, as "Name, Age" does. Or it may be a relative, such as "Max Born".
  | suspected

pub fn heading_in(cells: [Text]) -> Heading? {
  first = cells[0].lower_ascii()
  if name_titles.has(first) {
    return if has_only_titles(cells) { :accepted } else { :suspected }
  }

  if lacks_a_column(cells) and first.contains(born_titles[0]) and first.contains(died_titles[0]) {
    return :run_together
  }

  if not cells.any(may_hold_a_year) and cells.any(mentions_a_title) { :suspected } else { none }
}

pub fn lacks_a_column(cells: [Text]) -> Bool { cells.size < columns.size }

pub fn has_more_columns(cells: [Text]) -> Bool {
  cells[min(cells.size, columns.size)..].any(cell => not cell.is_empty())
}

fn has_only_titles(cells: [Text]) -> Bool {
  for at in 0..min(cells.size, columns.size) {
    if not columns[at].has(cells[at].lower_ascii()) { return false }
  }

  not has_more_columns(cells)
}

fn may_hold_a_year(cell: Text) -> Bool { cell.bytes.any(byte => byte.is_digit() or byte == '?') }

fn mentions_a_title(cell: Text) -> Bool {
  cell.words().any(word => one_word_titles.any(title => title.equals_no_case_ascii(word)))
}
