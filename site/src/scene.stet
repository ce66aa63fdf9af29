// How the trains are being looked at. None of this is saved.
import ./boarding
import ./glow { Glow }
import ./layout { Layout, blend }
import ./motion
import ./person { Person }
import ./reunion
import ./tracks

// These match `main` in style.css, with some room for scroll bars.
const phone_width = 700
const widest_page = 1400
const page_margins = 64

const glide_seconds = 1.3

// The page invites you to "pick" a train. Here that's the spotlight, and a pick is always a year.
var spotlight: Person? = none
var chosen_age = 30

pub var frame_width = measure_frame()
pub var slide = 0.0
pub var shows_only_the_chain = false

// Whose train is on each track.
pub live riders = match reunion.trip {
  some(trip) if @shows_only_the_chain => tracks.of_chain(reunion.riders, trip)
  else => reunion.riders
}

// Whoever the spotlight is on, while their train is shown.
pub live spotlit = @riders.first_where(rider => rider.person == @spotlight)?.person

pub live layout = Layout(reunion.riders.map(rider => rider.life), @frame_width, @slide)
pub live is_lined_up = @slide == 1.0
pub live oldest_age = reunion.riders.map(rider => rider.life.last - rider.life.first).max() else 0
pub live compared_age = min(@chosen_age, @oldest_age)

// The glows of each track's train.
pub live glows: List<List<Glow>> = @riders.map(rider => match @spotlit {
  some(other) => glow.beside(rider.person, other, reunion.terms)
  none => glow.along_chain(rider.person, reunion.meetings)
})

pub fn track_of(person: Person) -> Int { boarding.place_among(@riders, person) }

pub fn show_only_the_chain(is_on: Bool) {
  @shows_only_the_chain = is_on
  if @spotlit is none { clear_spotlight() }
}

pub fn toggle_spotlight(person: Person) {
  @spotlight = if @spotlight == person { none } else { person }
}

pub fn clear_spotlight() { @spotlight = none }

pub fn compare_at(age: Int) { @chosen_age = age }

pub fn slide_to(amount: F64) {
  glide_to.stop()
  @slide = amount
}

pub action glide_to(goal: F64) {
  restart if running

  start = @slide
  var done = if motion.is_unwanted() { 1.0 } else { 0.0 }
  var last_frame = await Window.next_frame()
  while done < 1.0 {
    @slide = blend(start, goal, motion.ease(done))
    now = await Window.next_frame()
    done += motion.seconds_between(last_frame, now) / glide_seconds
    last_frame = now
  }

  @slide = goal
}

// Whoever changes the chain wants to see it.
task show_each_new_chain {
  restart on reunion.trip

  clear_spotlight()
}

task follow_the_window {
  loop {
    await Window.wait_for(["resize"])
    @frame_width = measure_frame()
  }
}

fn measure_frame() -> F64 {
  width = Window.size().0
  F64(if width < phone_width { width } else { min(width, widest_page) - page_margins })
}
