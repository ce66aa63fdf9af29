// The trains side by side on their tracks, under an axis.
import ./beams { Beam, Silence }
import ./glow
import ./layout { Tick, track_height, window_y }
import ./nameplate { Nameplate }
import ./parcel { TravelingParcel }
import ./playback
import ./reunion
import ./scene
import ./train { Train }

pub view Yard() {
  // Someone who scrolls the yard while the parcel is moving isn't pulled back to it.
  var is_looking_around = false

  task follow_the_parcel {
    restart on playback.progress, playback.is_playing

    if not @is_looking_around { scroll_to_parcel() }
    if not playback.is_playing { @is_looking_around = false }
  }

  <div
    id="yard"
    tabindex="0"
    role="group"
    aria-label="The trains"
    on.wheel={@is_looking_around = playback.is_playing}
    on.pointerdown={@is_looking_around = playback.is_playing}
  >
    <div class="extent" style.width="{scene.layout.width()}px">
      <svg class="axis" width={scene.layout.width()} height="28" aria-hidden="true">
        <Axis ticks={scene.layout.year_ticks()}/>
      </svg>
      <div class="tracks">
        <Drawing/>
        <div class="nameplates">
          for track, rider in reunion.riders key track {
            <Nameplate rider={rider} layout={scene.layout}/>
          }
        </div>
      </div>
    </div>
  </div>
}

fn scroll_to_parcel() {
  (x, y) = parcel.position(playback.leg else return)
  left = x - scene.frame_width / 2.0
  top = y - F64(Window.size().1) / 3.0
  Window.scroll("yard", left.round().to_int() else 0, top.round().to_int() else 0)
}

view Drawing() {
  live height = F64(reunion.riders.size) * track_height + 10.0

  <svg width={scene.layout.width()} height={@height} role="img" aria-label="A train for each life">
    <Gridlines ticks={scene.layout.year_ticks()} height={@height}/>
    for track in 0..reunion.riders.size { <Rail y={window_y(track) + 12.0}/> }
    if scene.spotlit is none {
      if reunion.trip?.outcome is some(:gap(gap)) {
        <Silence gap={gap} layout={scene.layout} height={@height}/>
      }
      for index, meeting in reunion.meetings key index {
        <Beam meeting={meeting} tone={glow.tone_of(index)} layout={scene.layout}/>
      }
    }
    for track, rider in reunion.riders key track {
      <Train
        rider={rider}
        track={track}
        layout={scene.layout}
        terms={reunion.terms}
        glows={scene.glows[track]}
      />
    }
    if scene.spotlit is none and playback.leg is some(leg) { <TravelingParcel leg={leg}/> }
  </svg>
}

view Axis(ticks: [Tick]) {
  for tick in ticks { <text x={tick.x} y="18">"{tick.number}"</text> }
}

view Gridlines(ticks: [Tick], height: F64) {
  <path class="gridlines" d={ticks.map(tick => "M{tick.x} 0V{height}").join("")}/>
}

view Rail(y: F64) {
  <line class="sleepers" x2="100%" y1={y + 1.5} y2={y + 1.5}/>
  <line class="rail" x2="100%" y1={y} y2={y}/>
}
