// The trains side by side on their tracks, under an axis.
import ./beams { Beam, Silence }
import ./glow
import ./layout { Tick, track_height, window_y }
import ./nameplate { Nameplate }
import ./reunion
import ./scene
import ./train { Train }

pub view Yard() {
  <div id="yard" tabindex="0" role="group" aria-label="The trains">
    <div class="extent" style.width="{scene.layout.width()}px">
      <svg class="axis" width={scene.layout.width()} height="28" aria-hidden="true">
        <Axis ticks={scene.layout.year_ticks()}/>
      </svg>
      <div class="tracks">
        <Drawing/>
        <div class="nameplates">
          for track, rider in reunion.riders key track {
            <Nameplate rider={rider} layout={scene.layout}/>
          }
        </div>
      </div>
    </div>
  </div>
}

view Drawing() {
  live height = F64(reunion.riders.size) * track_height + 10.0

  <svg width={scene.layout.width()} height={@height} role="img" aria-label="A train for each life">
    <Gridlines ticks={scene.layout.year_ticks()} height={@height}/>
    for track in 0..reunion.riders.size { <Rail y={window_y(track) + 12.0}/> }
    if scene.spotlit is none {
      if reunion.trip?.outcome is some(:gap(gap)) {
        <Silence gap={gap} layout={scene.layout} height={@height}/>
      }
      for index, meeting in reunion.meetings key index {
        <Beam meeting={meeting} tone={glow.tone_of(index)} layout={scene.layout}/>
      }
    }
    for track, rider in reunion.riders key track {
      <Train
        rider={rider}
        track={track}
        layout={scene.layout}
        terms={reunion.terms}
        glows={scene.glows[track]}
      />
    }
  </svg>
}

view Axis(ticks: [Tick]) {
  for tick in ticks { <text x={tick.x} y="18">"{tick.number}"</text> }
}

view Gridlines(ticks: [Tick], height: F64) {
  <path class="gridlines" d={ticks.map(tick => "M{tick.x} 0V{height}").join("")}/>
}

view Rail(y: F64) {
  <line class="sleepers" x2="100%" y1={y + 1.5} y2={y + 1.5}/>
  <line class="rail" x2="100%" y1={y} y2={y}/>
}
