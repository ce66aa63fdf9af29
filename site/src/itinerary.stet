// The chain, with a card for each handshake.
import icons { Icon }
import ./closeup { Closeup }
import ./glow
import ./journey { Meeting }
import ./mark { Mark }
import ./marking { PairButton }
import ./picking
import ./playback
import ./reunion
import ./scene
import ./span { Span }
import ./wording
import ./yard

pub view Itinerary() {
  live meetings = picking.meetings_with_picks

  if not @meetings.is_empty() {
    <div class="itinerary" tabindex="-1">
      <ol aria-label="The handshakes" tabindex="-1">
        for index, meeting in @meetings key index {
          <Handshake
            meeting={meeting}
            index={index}
            offered_before={@meetings.get(index - 1)?.offered}
          />
        }
      </ol>
      // Above the cards, this would push a slider out from under the finger that's moving it.
      if picking.has_picks {
        <button class="back" on.click={picking.forget()}>
          <Icon name={icons.rotate_ccw}/>"Back to the middle years"
        </button>
      }
    </div>
  }
}

// `offered_before` is the years that the card before this one offers.
view Handshake(meeting: Meeting, index: Size, offered_before: Span?) {
  // The parcel rides along a train before each handoff.
  live leg_start = F64(2 * index + 1)
  live crossed = (playback.progress - @leg_start).clamp(0.0, 1.0)
  live pair = Mark { one: meeting.teller, other: meeting.listener }

  fn show_in_the_yard() {
    scene.clear_spotlight()
    playback.pause_at(@leg_start + 0.5)

    // The yard follows the parcel's progress, but not a pick, which may have moved it out of view.
    yard.scroll_to_parcel()
    Window.scroll_into_view("yard")
  }

  <li class="handshake tone-{glow.tone_of(index)}" class.crossing={0.0 < @crossed < 1.0}>
    <Closeup meeting={meeting} crossed={@crossed}/>
    <div class="words">
      <header>
        <h3>"{meeting.year}"</h3>
        <button class="ghost small" on.click={show_in_the_yard()}>
          "Show handshake {index + 1}"
        </button>
      </header>
      if meeting.offered.year_count() > 1 {
        <YearPicker card={index} year={meeting.year} offered={meeting.offered}/>
      }
      <p>
        {wording.telling(meeting.teller, meeting.listener, meeting.year, reunion.family.people)}
      </p>
      <small>{wording.leeway(meeting.offered)}</small>
      if offered_before is some(heard_in)
          and wording.proviso(heard_in, meeting, reunion.family.people) is some(proviso) {
        <small class="proviso">{proviso}</small>
      }
    </div>
    <footer>
      <PairButton label="They never met" mark={@pair} on.press={marking.mark_and_say_so(@pair)}/>
    </footer>
  </li>
}

// A finger can't hit one year in a hundred on a slider, so there's a button on each side. The
// keyboard has the slider's arrow keys instead.
view YearPicker(card: Size, year: Int, offered: Span) {
  <div class="year-picker">
    <button
      class="ghost icon"
      tabindex="-1"
      aria-label="A year earlier for handshake {card + 1}"
      disabled={year == offered.first}
      on.click={picking.pick(card, year - 1)}
    >
      <Icon name={icons.minus}/>
    </button>
    <input
      type="range"
      aria-label="Year of handshake {card + 1}"
      aria-valuetext="{year}"
      min={offered.first}
      max={offered.last}
      value={year}
      on.input={picking.pick(card, value)}
    />
    <button
      class="ghost icon"
      tabindex="-1"
      aria-label="A year later for handshake {card + 1}"
      disabled={year == offered.last}
      on.click={picking.pick(card, year + 1)}
    >
      <Icon name={icons.plus}/>
    </button>
  </div>
}
