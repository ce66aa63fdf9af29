// The parcel in the yard, and the thread that it leaves behind.
import ./layout { blend, window_y }
import ./playback
import ./route { Leg, Stop }
import ./scene

pub view TravelingParcel(leg: Leg) {
  (x, y) = position(leg)

  // It swells as it crosses between two windows.
  size = if leg.is_handoff() { 1.0 + 2.4 * leg.amount * (1.0 - leg.amount) } else { 1.0 }

  <g id="parcel" transform="translate({x} {y}) scale({size})">
    <circle class="aura" r="15"/>
    <Parcel/>
  </g>
}

pub view Trail(leg: Leg) {
  passed = playback.progress.floor().to_int_clamped(0, playback.leg_count)
  points = playback.stops[..passed + 1].map(window_of) + [position(leg)]

  <polyline class="trail" points={points.map(((x, y)) => "{x},{y}").join(" ")}/>
}

pub view Parcel() {
  <rect class="paper" x="-9" y="-7" width="18" height="14" rx="2"/>
  <path class="string" d="M-9 0H9M0 7V-7C-8 -15 -9 -5 0 -7C8 -15 9 -5 0 -7"/>
}

pub fn position(leg: Leg) -> (F64, F64) {
  (from, to) = (window_of(leg.from), window_of(leg.to))
  (blend(from.0, to.0, leg.amount), blend(from.1, to.1, leg.amount))
}

fn window_of(stop: Stop) -> (F64, F64) {
  x = scene.layout.window_x(stop.holder.birth_year(), stop.year)
  (x, window_y(scene.track_of(stop.holder)))
}
