// The list of those who never met, and the ways to mark a pair and to take a mark back.
import widgets/menus
import widgets/toasts
import ./mark { Mark }
import ./person { Person }
import ./reunion

live everyone = reunion.riders.map(rider => rider.person) + reunion.undated + reunion.misdated

pub view NeverMetList() {
  <section class="never-met" tabindex="-1">
    <h2>"Never met"</h2>
    <p class="muted">"Mark two relatives, and no story will pass directly between them."</p>
    <MarkForm/>
    if not reunion.family.marks.is_empty() {
      <ul aria-label="Never met">
        for mark in reunion.family.marks key mark {
          <li>
            <b>{names_in(mark)}</b>
            <PairButton label="Take back" mark={mark} on.press={reunion.unmark(mark)}/>
          </li>
        }
      </ul>
    }
  </section>
}

// A press often brings another pair to the same spot. The key keeps a held Enter or a double click
// from reaching that pair.
pub view PairButton(label: Str, mark: Mark, on.press) {
  <button class="small" key={mark} aria-label="{label}: {names_in(mark)}" on.click={on.press()}>
    {label}
  </button>
}

pub fn mark_and_say_so(mark: Mark) {
  reunion.mark(mark)
  toasts.show("{names_in(mark)} are on the Never met list.")
}

fn names_in(mark: Mark) -> Text {
  people = reunion.family.people
  "{mark.one.name_among(people)} and {mark.other.name_among(people)}"
}

view MarkForm() {
  var picked_one: Person? = none
  var picked_other: Person? = none

  // Whoever was picked may since have been changed or removed.
  live one = reunion.family.people.first_where(person => person == @picked_one)
  live other = reunion.family.people.first_where(person => person == @picked_other)

  fn submit() {
    mark_and_say_so(Mark { one: @one else return, other: @other else return })
    (@picked_one, @picked_other) = (none, none)
    Window.focus("first-to-mark")
  }

  <form aria-label="Mark two relatives" on.submit={submit()}>
    <RelativePicker
      id="first-to-mark"
      label="One relative"
      chosen={@one}
      on.pick={@picked_one = value}
    />
    <RelativePicker
      id="second-to-mark"
      label="Another relative"
      chosen={@other}
      on.pick={@picked_other = value}
    />
    <button disabled={@one is none or @other is none or @one == @other}>"Mark them"</button>
    if @one is not none and @one == @other {
      <p class="danger" role="alert">"Choose two different people."</p>
    }
  </form>
}

view RelativePicker(id: HtmlName, label: Str, chosen: Person?, on.pick: Person) {
  <div class="relative">
    <menus.Select id={id} type="button" aria-label={label}>
      view label() {
        if chosen is some(person) {
          <b dir="auto">{person.name}</b><small class="muted">{person.dates()}</small>
        } else {
          <span class="muted">{label}</span>
        }
      }
      for index, person in @everyone key index {
        <menus.Option selected={person == chosen} on.click={on.pick(person)}>
          <bdi>{person.name}</bdi> " " <small class="muted">{person.dates()}</small>
        </menus.Option>
      }
    </menus.Select>
  </div>
}
