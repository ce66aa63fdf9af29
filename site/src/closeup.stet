// One handshake from close by: two people lean out of their windows, with the parcel between them.
import ./journey { Meeting }
import ./layout { blend }
import ./parcel { Parcel }
import ./person { Person }
import ./train

const grown_up_age = 18
const spectacles_age = 60

// `crossed` runs from 0, when the parcel is in the teller's hand, to 1 in the listener's.
pub view Closeup(meeting: Meeting, crossed: F64) {
  lift = 40.0 * crossed * (1.0 - crossed)

  <svg viewBox="-150 0 300 132" aria-hidden="true">
    <path class="stars" d="M-8 10h0M12 24h0M-14 38h0M-70 5h0M96 6h0M4 108h0"/>
    <path class="rail" d="M-150 130H150"/>
    <Carriage person={meeting.teller} year={meeting.year}/>
    <g transform="scale(-1 1)"><Carriage person={meeting.listener} year={meeting.year}/></g>
    <g class="held" transform="translate({blend(-15.0, 15.0, crossed)} {54.0 - lift}) scale(1.25)">
      <Parcel/>
    </g>
  </svg>
}

view Carriage(person: Person, year: Int) {
  <g class="livery-{train.livery_of(person)}">
    <circle class="wheel" cx="-58" cy="117" r="11"/>
    <circle class="wheel" cx="-88" cy="117" r="11"/>
    <rect class="side" x="-170" y="16" width="144" height="98" rx="10"/>
    <path class="roof" d="M-170 13H-40Q-24 13 -22 25H-170Z"/>
    <path class="lining" d="M-170 101H-26"/>
    <rect class="next-window" x="-170" y="33" width="42" height="58" rx="8"/>
    <rect class="window" x="-116" y="33" width="78" height="58" rx="8"/>
    <Figure age={person.age_in(year)}/>
    <rect class="sill" x="-120" y="89" width="86" height="4" rx="2"/>
  </g>
}

// A child barely clears the sill, and an elder stoops and wears spectacles.
view Figure(age: Int) {
  height = blend(0.4, 1.0, F64(min(age, grown_up_age)) / F64(grown_up_age))
  stoop = if age >= spectacles_age { 5.0 } else { 0.0 }
  shoulder = 91.0 - 20.0 * height

  <g class="figure">
    <path d="M-19 0C-19 -36 17 -36 17 0Z" transform="translate(-74 91) scale({height})"/>
    <path class="arm" d="M-70 {shoulder}Q-42 {shoulder + 10.0} -17 67"/>
    <circle class="hand" cx="-14" cy="66" r="4.5"/>
    <g transform="translate({stoop - 74.0} {82.0 - 27.0 * height + stoop / 2.0})">
      <circle r="10.5"/>
      <path d="M9 -2L13.5 3L8 5Z"/>
      if age >= spectacles_age {
        <path class="white-hair" d="M-10 4A11 11 0 0 1 5 -9.5"/>
        <circle class="spectacles" cx="6" cy="-1" r="3"/>
      }
    </g>
  </g>
}
