// The trains side by side on their tracks, under an axis.
import ./beams { Beam, Silence }
import ./glow
import ./layout { track_height, window_y }
import ./lineup { AgeMarker }
import ./nameplate { Nameplate }
import ./parcel { Trail, TravelingParcel }
import ./playback
import ./reunion
import ./scene
import ./train { Train }

live ticks = if scene.slide < 0.5 { scene.layout.year_ticks() } else { scene.layout.age_ticks() }

// Partway through a slide neither axis is true, so each fades out as the trains leave it.
live axis_opacity = max(1.0 - 8.0 * min(scene.slide, 1.0 - scene.slide), 0.0)

pub view Yard() {
  // Someone who scrolls the yard while the parcel is moving isn't pulled back to it.
  var is_looking_around = false

  task follow_the_parcel {
    restart on playback.progress, playback.is_playing, scene.shows_only_the_chain

    if not @is_looking_around { scroll_to_parcel() }
    if not playback.is_playing { @is_looking_around = false }
  }

  <div
    id="yard"
    tabindex="0"
    role="group"
    aria-label="The trains"
    on.wheel={@is_looking_around = playback.is_playing}
    on.pointerdown={@is_looking_around = playback.is_playing}
  >
    <div class="extent" style.width="{scene.layout.width()}px">
      <svg class="axis" width={scene.layout.width()} height="28" aria-hidden="true">
        <Axis/>
      </svg>
      <div class="tracks">
        <Drawing/>
        <div class="nameplates">
          for track, rider in scene.riders key track {
            <Nameplate rider={rider} layout={scene.layout}/>
          }
        </div>
      </div>
    </div>
  </div>
}

pub fn scroll_to_parcel() {
  (x, y) = parcel.position(playback.leg else return)
  left = x - scene.frame_width / 2.0
  top = y - F64(Window.size().1) / 3.0
  Window.scroll("yard", left.round().to_int() else 0, top.round().to_int() else 0)
}

view Drawing() {
  live height = F64(scene.riders.size) * track_height + 10.0

  <svg width={scene.layout.width()} height={@height} role="img" aria-label="A train for each life">
    <Gridlines height={@height}/>
    for track in 0..scene.riders.size { <Rail y={window_y(track) + 12.0}/> }
    if scene.spotlit is none {
      if reunion.trip?.outcome is some(:gap(gap)) and scene.slide == 0.0 {
        <Silence gap={gap} layout={scene.layout} height={@height}/>
      }
      for index, meeting in reunion.meetings key index {
        <Beam meeting={meeting} tone={glow.tone_of(index)} layout={scene.layout}/>
      }
      if playback.leg is some(leg) { <Trail leg={leg}/> }
    }
    for track, rider in scene.riders key track {
      <Train
        rider={rider}
        track={track}
        layout={scene.layout}
        terms={reunion.terms}
        glows={scene.glows[track]}
      />
    }
    if scene.is_lined_up { <AgeMarker height={@height}/> }
    if scene.spotlit is none and playback.leg is some(leg) { <TravelingParcel leg={leg}/> }
  </svg>
}

view Axis() {
  for tick in @ticks {
    <text x={tick.x} y="18" opacity={@axis_opacity}>"{tick.number}"</text>
  }
}

view Gridlines(height: F64) {
  <path
    class="gridlines"
    opacity={@axis_opacity}
    d={@ticks.map(tick => "M{tick.x} 0V{height}").join("")}
  />
}

view Rail(y: F64) {
  <line class="sleepers" x2="100%" y1={y + 1.5} y2={y + 1.5}/>
  <line class="rail" x2="100%" y1={y} y2={y}/>
}
