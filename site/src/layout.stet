// Where the trains stand, in pixels. A year is one window wide, and a life has its own track.
import ./span { Span }

pub const track_height = 42.0

// From the top of a track to the middle of its windows.
pub const window_level = 27.0

const left_margin = 24.0
const engine_room = 64.0
const narrowest_year = 2.5
const scrolling_year = 4.0
const least_tick_gap = 46.0

pub data Tick { key number: Int, x: F64 }

// `slide` is 0 when the trains stand at their calendar years, and 1 when they all start together.
pub type Layout { years: Span, ages: Span, year_scale: F64, age_scale: F64, slide: F64 }
  claim @years.first >= 1 and @ages.first == 0

pub fn Layout.new(lives: [Span], frame_width: F64, slide: F64) -> Layout {
  latest = lives.map(life => life.last).max() else 0
  earliest = min(lives.map(life => life.first).min() else 0, latest - 80)

  // There's no year before 1, so an axis that can't reach 80 years back runs forward instead.
  years = Span { first: max(earliest.floor_div(10) * 10, 1), last: max(latest, 81) }
  ages = Span { first: 0, last: max(lives.map(life => life.last - life.first).max() else 0, 80) }
  room = frame_width - left_margin - engine_room

  Layout {
    years,
    ages,
    year_scale: scale_for(years, room),
    age_scale: scale_for(ages, room),
    slide,
  }
}

// An axis fills the frame, unless that would make the windows too narrow to see. Then it scrolls.
fn scale_for(axis: Span, room: F64) -> F64 {
  fitted = room / F64(axis.year_count())
  if fitted >= narrowest_year { fitted } else { scrolling_year }
}

pub fn blend(from: F64, to: F64, amount: F64) -> F64 { from + (to - from) * amount }

// How wide a year is.
pub fn Layout.scale(self) -> F64 { blend(@year_scale, @age_scale, @slide) }

pub fn Layout.width(self) -> F64 {
  by_year = F64(@years.year_count()) * @year_scale
  by_age = F64(@ages.year_count()) * @age_scale
  (left_margin + blend(by_year, by_age, @slide) + engine_room).round()
}

// Where a year begins, on the train of someone who was born in `born`.
pub fn Layout.x(self, born: Int, year: Int) -> F64 {
  tail = blend(F64(born - @years.first) * @year_scale, 0.0, @slide)
  left_margin + tail + F64(year - born) * @scale()
}

pub fn Layout.window_x(self, born: Int, year: Int) -> F64 { @x(born, year) + @scale() / 2.0 }

// The middle of the windows for an age, once the trains are lined up.
pub fn Layout.age_x(self, age: Int) -> F64 { left_margin + (F64(age) + 0.5) * @age_scale }

pub fn window_y(track: Int) -> F64 { F64(track) * track_height + window_level }

pub fn Layout.year_ticks(self) -> List<Tick> {
  claim every tick in result { tick.number >= 1 }

  ticks(@years, @year_scale)
}

pub fn Layout.age_ticks(self) -> List<Tick> { ticks(@ages, @age_scale) }

fn ticks(axis: Span, scale: F64) -> List<Tick> {
  step = if scale * 10.0 >= least_tick_gap { 10 } else { 20 }
  var found = List<Tick>()
  for number in axis.first..=axis.last {
    if number % step == 0 {
      found.push(Tick { number, x: left_margin + F64(number - axis.first) * scale })
    }
  }

  found
}
