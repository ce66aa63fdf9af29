// Where the ancestor, the child and the age are chosen, with the answer on its stub.
import icons { Icon }
import ./calendar
import ./journey { Journey }
import ./mark { Mark }
import ./marking { PairButton }
import ./names { RelativeMenu }
import ./notice
import ./person { Person, oldest_remembering_age }
import ./reunion
import ./wording

pub view Ticket(trip: Journey) {
  live age = reunion.terms.remembering_age
  live people = reunion.family.people
  live stand_ins = notice.for_ticket(reunion.family, calendar.this_year)

  <section class="ticket light" aria-label="The story's ticket">
    <div class="choices">
      <TicketEnd
        label="From the ancestor"
        chosen={trip.ancestor}
        on.choose={reunion.choose_ancestor(value)}
      />
      <span class="arrow wide-only"><Icon name={icons.move_right}/></span>
      <TicketEnd label="To the child" chosen={trip.child} on.choose={reunion.choose_child(value)}/>
      <label class="age">
        <span class="field-name">"Remembers from age"</span>
        <span class="age-slider">
          <b>"{@age}"</b>
          <input
            type="range"
            aria-label="Remembers from age"
            min="0"
            max={oldest_remembering_age}
            value={@age}
            on.input={reunion.set_remembering_age(value)}
          />
        </span>
      </label>
    </div>
    <div class="stub" class.stuck={trip.outcome is not :arrived} role="status" tabindex="-1">
      <h2>{wording.headline(trip)}</h2>
      <p>{wording.explanation(trip, @age, @people)}</p>
      if trip.count_without_marks is some(count) { <p>{wording.without_marks(count)}</p> }
      if trip.outcome is :missed(miss) {
        pair = Mark { one: miss.teller, other: miss.listener }
        <PairButton label="Take the mark back" mark={pair} on.press={reunion.unmark(pair)}/>
      }
      for sentence in wording.about_stand_ins(@stand_ins, @people) {
        <p class="notice">{sentence}</p>
      }
    </div>
  </section>
}

view TicketEnd(label: Str, chosen: Person, on.choose: Person) {
  live people = reunion.riders.map(rider => rider.person)

  <div class="ticket-end" class.namesake={chosen.has_namesake(reunion.family.people)}>
    <span class="field-name">{label}</span>
    <RelativeMenu label={label} people={@people} chosen={chosen} on.choose={on.choose(value)}/>
  </div>
}
