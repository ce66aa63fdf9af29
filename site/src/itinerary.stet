// The chain, with a card for each handshake.
import ./closeup { Closeup }
import ./glow
import ./journey { Meeting }
import ./mark { Mark }
import ./marking { PairButton }
import ./playback
import ./reunion
import ./scene
import ./wording

pub view Itinerary() {
  if not reunion.meetings.is_empty() {
    <ol aria-label="The handshakes" tabindex="-1">
      for index, meeting in reunion.meetings key index {
        <Handshake meeting={meeting} index={index}/>
      }
    </ol>
  }
}

view Handshake(meeting: Meeting, index: Int) {
  // The parcel rides along a train before each handoff.
  live leg_start = F64(2 * index + 1)
  live crossed = (playback.progress - @leg_start).clamp(0.0, 1.0)
  live pair = Mark { one: meeting.teller, other: meeting.listener }

  fn show_in_the_yard() {
    scene.clear_spotlight()
    playback.pause_at(@leg_start + 0.5)
    Window.scroll_into_view("yard")
  }

  <li class="handshake tone-{glow.tone_of(index)}" class.crossing={0.0 < @crossed < 1.0}>
    <Closeup meeting={meeting} crossed={@crossed}/>
    <div class="words">
      <header>
        <h3>"{meeting.year}"</h3>
        <button class="ghost small" on.click={show_in_the_yard()}>
          "Show handshake {index + 1}"
        </button>
      </header>
      <p>
        {wording.telling(meeting.teller, meeting.listener, meeting.year, reunion.family.people)}
      </p>
      <small>{wording.leeway(meeting.offered)}</small>
      if reunion.meetings.get(index - 1) is some(heard)
          and wording.proviso(heard, meeting, reunion.family.people) is some(proviso) {
        <small class="proviso">{proviso}</small>
      }
    </div>
    <footer>
      <PairButton label="They never met" mark={@pair} on.press={marking.mark_and_say_so(@pair)}/>
    </footer>
  </li>
}
