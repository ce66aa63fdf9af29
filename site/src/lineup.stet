// Sliding the trains to a common start, and comparing everyone at one age.
import ./layout { window_y }
import ./reunion
import ./scene

pub view SlideControl() {
  live percent = (scene.slide * 100.0).round().to_int_clamped(0, 100)

  <div class="slide">
    <button aria-pressed={@percent == 0} on.click={scene.glide_to(0.0)}>"By year"</button>
    <input
      type="range"
      aria-label="Slide the trains to a common start"
      min="0"
      max="100"
      value={@percent}
      on.input={scene.slide_to(F64(value) / 100.0)}
    />
    <button aria-pressed={@percent == 100} on.click={scene.glide_to(1.0)}>"Line up by age"</button>
  </div>
}

pub view AgeControl() {
  live age = scene.compared_age
  live reached = reunion.riders.count(rider => rider.year_at_age(@age) is not none)

  <div class="comparison">
    <b>"Everyone at age {@age}"</b>
    <input
      type="range"
      aria-label="Age to compare"
      min="0"
      max={scene.oldest_age}
      value={@age}
      on.input={scene.compare_at(value)}
    />
    <p>
      "Reached by {@reached} of {reunion.riders.size}"
      if scene.riders.size == reunion.riders.size {
        ", in the years on the tags."
      } else {
        ". The tags give the years for the trains shown."
      }
    </p>
  </div>
}

// A line down the yard at the compared age, with a tag for the year in which each person reached
// it.
pub view AgeMarker(height: F64) {
  x = scene.layout.age_x(scene.compared_age)

  <line class="age-line" x1={x} x2={x} y2={height}/>
  for track, rider in scene.riders key track {
    year = rider.year_at_age(scene.compared_age) else continue
    <g class="tag" transform="translate({x} {window_y(track)})">
      <rect x="-18" y="-8" width="36" height="16" rx="4"/>
      <text y="4">"{year}"</text>
    </g>
  }
}
