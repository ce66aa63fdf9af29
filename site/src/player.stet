// The controls for the parcel, and a line on what it's doing.
import icons { Icon }
import ./playback
import ./reunion
import ./route { Leg }
import ./scene
import ./wording

const notches_per_leg = 20

pub view Player(leg: Leg) {
  live last_notch = playback.leg_count * notches_per_leg
  live notch = (playback.progress * F64(notches_per_leg)).round().to_int_clamped(0, @last_notch)
  live people = reunion.family.people
  live has_namesakes = playback.stops.any(stop => stop.holder.has_namesake(@people))

  <div class="player">
    <button
      class="primary"
      on.click={
        scene.clear_spotlight()
        playback.play_or_pause()
      }
    >
      if playback.is_playing {
        <Icon name={icons.pause}/>"Pause"
      } else if playback.has_ended {
        <Icon name={icons.rotate_ccw}/>"Send again"
      } else {
        <Icon name={icons.play}/>"Carry on"
      }
    </button>
    <b class="year">"{leg.year()}"</b>
    <div class="commentary">
      <p class.namesakes={@has_namesakes}>
        {wording.commentary(leg, playback.has_ended, reunion.trip?.outcome, @people)}
      </p>
      <input
        type="range"
        aria-label="The parcel's progress"
        aria-valuetext="{leg.year()}"
        min="0"
        max={@last_notch}
        value={@notch}
        on.input={
          scene.clear_spotlight()
          playback.pause_at(F64(value) / F64(notches_per_leg))
        }
      />
    </div>
  </div>
}
