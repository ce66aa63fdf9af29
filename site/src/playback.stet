// How far the parcel has got, and whether it's moving.
import ./motion
import ./picking
import ./reunion
import ./route

const seconds_per_leg = 1.4

pub var progress = 0.0
pub var is_playing = false

// Picking a year moves some stops, but doesn't make it a new route.
live stops_without_picks = reunion.trip.map(trip => route.stops(trip, reunion.terms)) else []

pub live stops = picking.trip_with_picks.map(trip => route.stops(trip, reunion.terms)) else []
pub live leg_count = max(@stops.size - 1, 0)
pub live leg = route.leg_at(@stops, @progress.floor() + motion.ease(@progress - @progress.floor()))
pub live has_ended = @progress >= F64(@leg_count)

pub fn play_or_pause() {
  if @has_ended { @progress = 0.0 }
  @is_playing = not @is_playing
}

pub fn pause_at(legs: F64) {
  @is_playing = false
  @progress = legs
}

task send_along_each_new_route {
  restart on @stops_without_picks

  @is_playing = @leg_count > 0 and not motion.is_unwanted()
  @progress = if @is_playing { 0.0 } else { F64(@leg_count) }
}

task travel {
  run while @is_playing

  var last_frame = await Window.next_frame()
  while not @has_ended {
    now = await Window.next_frame()
    step = motion.seconds_between(last_frame, now) / seconds_per_leg
    @progress = min(@progress + step, F64(@leg_count))
    last_frame = now
  }

  @is_playing = false
}
