// The people who have no train.
import icons { Icon }
import ./calendar
import ./forms
import ./names { Name }
import ./person { Person }
import ./reunion

pub view Platform() {
  if not reunion.undated.is_empty() or not reunion.misdated.is_empty() {
    <section class="platform">
      <h2>"Waiting on the platform"</h2>
      <Bench class="undated" people={reunion.undated} reason="aren't known" remedy="Add dates"/>
      <Bench class="misdated" people={reunion.misdated} reason="can't be right" remedy="Fix dates"/>
    </section>
  }
}

view Bench(people: [Person], reason: Str, remedy: Str, ...div) {
  if not people.is_empty() {
    <div ...>
      <p class="muted">"Their dates {reason}, so they're left out of every chain."</p>
      <ul>
        for index, person in people key index {
          <li>
            <Icon name={icons.luggage}/>
            <Name person={person}/>
            <small>{person.dates()}</small>
            if person.flaw(calendar.this_year) is some(flaw) {
              <span class="flaw danger">{flaw.message()}</span>
            }
            <button
              class="small"
              aria-label="{remedy} for {person.name}"
              on.click={forms.start_correcting(person)}
            >
              {remedy}
            </button>
          </li>
        }
      </ul>
    </div>
  }
}
