// A name is HTML over the drawing, so that it can be a button and stay in view while its train is
// scrolled.
import ./family { Rider }
import ./layout { Layout, track_height }
import ./person { Person }
import ./playback
import ./reunion
import ./scene

pub view Nameplate(rider: Rider, layout: Layout) {
  <div class="track" style.height="{track_height}px">
    <span style.width="{layout.x(rider.life.first, rider.life.first)}px"></span>
    <button
      class="plain nameplate"
      style.min-width="{F64(rider.life.year_count()) * layout.scale()}px"
      aria-pressed={scene.spotlit == rider.person}
      on.click={pick(rider.person)}
    >
      <span>
        <b dir="auto">{rider.person.name}</b>
        " "
        <small>{rider.person.dates()}</small>
        if years_with_spotlit(rider.person) is some(count) {
          " "
          <em>{count.with_noun("shared year", "shared years")}</em>
        }
      </span>
    </button>
  </div>
}

// The parcel is hidden while a train is picked, so it waits where it is.
fn pick(person: Person) {
  playback.pause_at(playback.progress)
  scene.toggle_spotlight(person)
}

fn years_with_spotlit(person: Person) -> Int? {
  if scene.spotlit == person { return none }
  person.years_shared_with(try scene.spotlit, reunion.terms)?.year_count()
}
