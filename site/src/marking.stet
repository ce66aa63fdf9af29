// The list of those who never met, and the ways to mark a pair and to take a mark back.
import widgets/toasts
import ./mark { Mark }
import ./names { RelativeMenu }
import ./person { Person }
import ./reunion

live everyone = reunion.riders.map(rider => rider.person) + reunion.undated + reunion.misdated

pub view NeverMetList() {
  <section class="never-met" tabindex="-1">
    <h2>"Never met"</h2>
    <p class="muted">"Mark two relatives, and no story will pass directly between them."</p>
    <MarkForm/>
    if not reunion.family.marks.is_empty() {
      <ul aria-label="Never met">
        for mark in reunion.family.marks key mark {
          <li>
            <b>{names_in(mark)}</b>
            <PairButton label="Take back" mark={mark} on.press={reunion.unmark(mark)}/>
          </li>
        }
      </ul>
    }
  </section>
}

// A press often brings another pair to the same spot. The key keeps a held Enter or a double click
// from reaching that pair.
pub view PairButton(label: Str, mark: Mark, on.press) {
  <button class="small" key={mark} aria-label="{label}: {names_in(mark)}" on.click={on.press()}>
    {label}
  </button>
}

pub fn mark_and_say_so(mark: Mark) {
  reunion.mark(mark)
  toasts.show("{names_in(mark)} are on the Never met list.")
}

fn names_in(mark: Mark) -> Text {
  people = reunion.family.people
  "{mark.one.name_among(people)} and {mark.other.name_among(people)}"
}

view MarkForm() {
  var chosen_one: Person? = none
  var chosen_other: Person? = none

  // Whoever was chosen may since have been changed or removed.
  live one = reunion.family.people.first_where(person => person == @chosen_one)
  live other = reunion.family.people.first_where(person => person == @chosen_other)

  fn submit() {
    mark_and_say_so(Mark { one: @one else return, other: @other else return })
    (@chosen_one, @chosen_other) = (none, none)
    Window.focus("first-to-mark")
  }

  <form aria-label="Mark two relatives" on.submit={submit()}>
    <div class="relative">
      <RelativeMenu
        id="first-to-mark"
        label="One relative"
        people={@everyone}
        chosen={@one}
        on.choose={@chosen_one = value}
      />
    </div>
    <div class="relative">
      <RelativeMenu
        id="second-to-mark"
        label="Another relative"
        people={@everyone}
        chosen={@other}
        on.choose={@chosen_other = value}
      />
    </div>
    <button disabled={@one is none or @other is none or @one == @other}>"Mark them"</button>
    if @one is not none and @one == @other {
      <p class="danger" role="alert">"Choose two different people."</p>
    }
  </form>
}
