// How the trains are being looked at. None of this is saved.
import ./glow { Glow }
import ./layout { Layout }
import ./person { Person }
import ./reunion

// These match `main` in style.css, with some room for scroll bars.
const phone_width = 700
const widest_page = 1400
const page_margins = 64

var clicked: Person? = none

pub var frame_width = measure_frame()
pub live spotlit = reunion.riders.first_where(rider => rider.person == @clicked)?.person
pub live layout = Layout(reunion.riders.map(rider => rider.life), @frame_width, 0.0)

// The glows of each track's train.
pub live glows: List<List<Glow>> = reunion.riders.map(rider => match @spotlit {
  some(other) => glow.beside(rider.person, other, reunion.terms)
  none => glow.along_chain(rider.person, reunion.meetings)
})

pub fn toggle_spotlight(person: Person) {
  @clicked = if @clicked == person { none } else { person }
}

pub fn clear_spotlight() { @clicked = none }

// Whoever changes the chain wants to see it.
task show_each_new_chain {
  restart on reunion.trip

  clear_spotlight()
}

task follow_the_window {
  loop {
    await Window.wait_for(["resize"])
    @frame_width = measure_frame()
  }
}

fn measure_frame() -> F64 {
  width = Window.size().0
  F64(if width < phone_width { width } else { min(width, widest_page) - page_margins })
}
