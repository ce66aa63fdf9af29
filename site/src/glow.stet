// Which of a train's windows glow, and in what color.
import ./journey { Meeting }
import ./person { Person, Terms, can_take_part }
import ./span { Span }

// style.css has a class for each tone.
const tone_count = 5

pub data Glow { years: Span, tone: Int }

// Each handshake has its own tone, by which its two ends can be matched once the trains slide.
pub fn tone_of(meeting_index: Int) -> Int { meeting_index % tone_count }

// A go-between's two glows can be told apart.
pub proof fn neighbors_differ_in_tone(meeting_index: Size) {
  claim tone_of(meeting_index) != tone_of(meeting_index + 1)
  claim 0 <= tone_of(meeting_index) < tone_count
}

pub fn along_chain(person: Person, meetings: [Meeting]) -> List<Glow> {
  // A train glows for each handshake that its person is in, in that one's tone, and for no other.
  claim every glow: Glow {
    result.has(glow) == any i in 0..meetings.size {
      Meeting { teller, listener, offered, .. } = meetings[i]
      [teller, listener].has(person) and glow.years == offered and glow.tone == tone_of(i)
    }
  }

  var glows = List<Glow>()
  for index, meeting in meetings {
    if person == meeting.teller or person == meeting.listener {
      glows.push(Glow { years: meeting.offered, tone: tone_of(index) })
    }
  }

  glows
}

pub fn beside(person: Person, other: Person, terms: Terms) -> List<Glow> {
  claim every year: Int {
    (any glow in result { glow.years.has(year) })
      == (can_take_part(person, terms, year) and can_take_part(other, terms, year))
  }

  years = person.years_shared_with(other, terms) else return []
  [Glow { years, tone: 0 }]
}
