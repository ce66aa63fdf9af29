// A name is HTML over the drawing, so that it can be a button and stay in view while its train is
// scrolled.
import ./boarding { Rider }
import ./layout { Layout, track_height }
import ./mark { Mark }
import ./names { Name }
import ./person { Person }
import ./playback
import ./reunion
import ./scene
import ./wording

pub view Nameplate(rider: Rider, layout: Layout) {
  <div class="track" style.height="{track_height}px">
    <span style.width="{layout.x(rider.life.first, rider.life.first)}px"></span>
    <button
      class="plain nameplate"
      style.min-width="{F64(rider.life.year_count()) * layout.scale()}px"
      aria-pressed={scene.spotlit == rider.person}
      on.click={pause_and_toggle_spotlight(rider.person)}
    >
      <span>
        <Name person={rider.person}/>
        " "
        <small>{rider.person.dates()}</small>
        if beside_spotlit(rider.person) is some(label) {
          " "
          <em>{label}</em>
        }
      </span>
    </button>
  </div>
}

// The parcel is hidden while a train is spotlit, so it waits where it is.
fn pause_and_toggle_spotlight(person: Person) {
  playback.pause_at(playback.progress)
  scene.toggle_spotlight(person)
}

fn beside_spotlit(person: Person) -> Text? {
  other = try scene.spotlit
  if other == person { return none }
  never_met = reunion.family.has_mark(Mark { one: person, other })
  wording.in_common(person.years_shared_with(other, reunion.terms), never_met)
}
