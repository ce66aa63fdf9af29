// The yard, with its controls above it and its legend below.
import ./legend { Legend }
import ./lineup { AgeControl, SlideControl }
import ./playback
import ./player { Player }
import ./reunion
import ./scene
import ./yard { Yard }

pub view Railway() {
  <section class="railway" aria-label="The railway">
    if reunion.riders.is_empty() {
      <div class="empty">
        <h2>"The tracks are empty"</h2>
        <p>"Begin with the oldest relative whose years you know, and then the youngest."</p>
      </div>
    } else {
      <div class="controls">
        if playback.leg is some(leg) { <Player leg={leg}/> }
        if reunion.trip is none {
          <span>"Add one more relative with known dates, and a story can set out."</span>
        } else {
          <label>
            <input
              type="checkbox"
              role="switch"
              checked={scene.shows_only_the_chain}
              on.change={scene.show_only_the_chain(checked)}
            />
            "Only the chain"
          </label>
        }
        <SlideControl/>
      </div>
      if scene.is_lined_up { <AgeControl/> }
      <Yard/>
      <Legend/>
    }
  </section>
}
