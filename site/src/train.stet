// One life, drawn as a train with a window for each year and a carriage for each decade.
import ./boarding { Rider }
import ./glow { Glow }
import ./layout { Layout, window_y }
import ./person { Person, Terms }
import ./reunion
import ./span { Span }

// style.css has a class for each livery.
const livery_count = 5

// A train keeps its color whichever others are shown.
pub fn livery_of(person: Person) -> Int {
  boarding.place_among(reunion.riders, person) % livery_count
}

pub view Train(rider: Rider, track: Int, layout: Layout, terms: Terms, glows: [Glow]) {
  live born = rider.life.first
  live length = rider.life.year_count()
  live carriages = List.filled_by(@length.ceil_div(10), n => (n * 10, min(10, @length - n * 10)))

  <g
    class="train livery-{livery_of(rider.person)}"
    class.bystander={glows.is_empty()}
    data-track={track}
    transform="translate({layout.x(@born, @born)} {window_y(track)})"
  >
    // In here one unit across is one year, so a slide only has to change this scale.
    <g class="carriages" transform="scale({layout.scale()} 1)">
      <path class="coupling" d="M0.5 5H{@length + 1}"/>
      <path class="wheels" d={wheels(@carriages)}/>
      for (start, years) in @carriages key start {
        <rect
          class="body"
          x={F64(start) + 0.12}
          y="-8"
          width={F64(years) - 0.24}
          height="16"
          rx="0.5"
          ry="4"
        />
      }
      <path class="windows unlit" d={windows(rider.life, @born)}/>
      if rider.person.story_years(terms) is some(years) {
        <path class="windows lit" d={windows(years, @born)}/>
      }
      for index, glow in glows key index {
        <path class="windows glowing tone-{glow.tone}" d={windows(glow.years, @born)}/>
      }
    </g>
    for index, glow in glows key index {
      <rect
        class="halo tone-{glow.tone}"
        x={F64(glow.years.first - @born) * layout.scale()}
        y="-7"
        width={F64(glow.years.year_count()) * layout.scale()}
        height="13"
      />
    }
    <g transform="translate({F64(@length) * layout.scale() + 2.0} 0)">
      <Engine is_steaming={rider.person.fate is :living}/>
    </g>
  </g>
}

view Engine(is_steaming: Bool) {
  if is_steaming {
    <path class="headlight" d="M27 0L58 -7V9Z"/>
    for puff in 0..3 { <circle class="steam puff-{puff}" cx="21" cy="-13" r="3"/> }
  }
  <path class="body" d="M-1 -11H11V-9H10V-4H19L18 -11H24L23 -4Q28 -3 27 4L31 10H25L24 7H0V-9H-1Z"/>
  <rect class="cab" x="2.5" y="-7" width="5" height="5" rx="1"/>
  <circle class="driver" cx="6" cy="7" r="4"/>
  <circle class="driver" cx="15" cy="8.5" r="2.5"/>
  <circle class="driver" cx="21.5" cy="8.5" r="2.5"/>
}

// An upright stroke in the middle of each year.
fn windows(years: Span, born: Int) -> Text {
  List.filled_by(years.year_count(), n => "M{years.first - born + n}.5 -4v7").join("")
}

// A stroke of no length has only its round ends, which stay round however the train is stretched.
fn wheels(carriages: [(Int, Int)]) -> Text {
  var path = ""
  for (start, years) in carriages {
    for axle in [1, 2, years - 3, years - 2] {
      path.add("M{start + axle.clamp(0, years - 1)}.5 9h0")
    }
  }

  path
}
