// The trains side by side on their tracks, under an axis.
import ./family { Rider }
import ./layout { Layout, Tick, track_height, window_y }
import ./reunion
import ./train { Train }

// These match `main` in style.css, with some room for scroll bars.
const widest_frame = 1400
const frame_margin = 64

fn measure_frame() -> F64 {
  window_width = Window.size().0
  F64(
    if window_width < 700 { window_width } else { min(window_width, widest_frame) - frame_margin }
  )
}

pub view Yard() {
  var frame_width = measure_frame()
  live layout = Layout(reunion.riders.map(rider => rider.life), @frame_width, 0.0)
  live height = F64(reunion.riders.size) * track_height + 10.0

  task follow_the_window {
    loop {
      await Window.wait_for(["resize"])
      @frame_width = measure_frame()
    }
  }

  <div id="yard" tabindex="0" role="group" aria-label="The trains">
    <div class="extent" style.width="{@layout.width()}px">
      <svg class="axis" width={@layout.width()} height="28" aria-hidden="true">
        <Axis ticks={@layout.year_ticks()}/>
      </svg>
      <div class="tracks">
        <svg width={@layout.width()} height={@height} role="img" aria-label="A train for each life">
          <Gridlines ticks={@layout.year_ticks()} height={@height}/>
          for track, rider in reunion.riders key track {
            <Rail y={window_y(track) + 12.0}/>
            <Train rider={rider} track={track} layout={@layout} terms={reunion.terms}/>
          }
        </svg>
        <div class="nameplates">
          for track, rider in reunion.riders key track {
            <Nameplate rider={rider} layout={@layout}/>
          }
        </div>
      </div>
    </div>
  </div>
}

view Axis(ticks: [Tick]) {
  for tick in ticks { <text x={tick.x} y="18">"{tick.number}"</text> }
}

view Gridlines(ticks: [Tick], height: F64) {
  <path class="gridlines" d={ticks.map(tick => "M{tick.x} 0V{height}").join("")}/>
}

view Rail(y: F64) {
  <line class="sleepers" x2="100%" y1={y + 1.5} y2={y + 1.5}/>
  <line class="rail" x2="100%" y1={y} y2={y}/>
}

// A name is HTML over the drawing, so that it can stay in view while its train is scrolled.
view Nameplate(rider: Rider, layout: Layout) {
  <div class="track" style.height="{track_height}px">
    <span style.width="{layout.x(rider.life.first, rider.life.first)}px"></span>
    <div class="nameplate" style.min-width="{F64(rider.life.year_count()) * layout.scale()}px">
      <span><b>{rider.person.name}</b>" "<small>{rider.person.dates()}</small></span>
    </div>
  </div>
}
