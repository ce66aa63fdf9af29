// The light between two trains in a handshake's years, and the dark where nobody bridges a gap.
import ./journey { Gap, Meeting }
import ./layout { Layout, window_y }
import ./person { Person }
import ./scene

pub view Beam(meeting: Meeting, tone: Int, layout: Layout) {
  (teller, listener) = (meeting.teller, meeting.listener)
  (start, end) = (meeting.offered.first, meeting.offered.last + 1)
  corners = [(teller, start), (teller, end), (listener, end), (listener, start)]

  <polygon
    class="beam tone-{tone}"
    points={corners.map(((person, year)) => corner(layout, person, year)).join(" ")}
  />
}

fn corner(layout: Layout, person: Person, year: Int) -> Text {
  "{layout.x(person.birth_year(), year)},{window_y(scene.track_of(person))}"
}

// This runs from the keeper's last window to the next window that's lit on any train.
pub view Silence(gap: Gap, layout: Layout, height: F64) {
  left = layout.window_x(gap.keeper.birth_year(), gap.lost_in)
  right = layout.window_x(gap.keeper.birth_year(), gap.resumes_in)

  <rect class="silence" x={left} y="-2" width={right - left} height={height + 4.0}/>
}
