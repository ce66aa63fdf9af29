// The only views that hold a bare name. Each sets it apart, so that it reads in its own direction
// and can't reorder what's round it. A sentence uses `Person.shown_name` instead.
import widgets/menus
import ./person { Person }

pub view Name(person: Person, ...b) {<b dir="auto" ...>{person.name}</b>}

pub view NameField(edit name: Text, id: HtmlName) {
  <input id={id} dir="auto" autocomplete="off" value={edit @name}/>
}

// Until someone is chosen, its button shows the label.
pub view RelativeMenu(
  label: Str,
  people: [Person],
  chosen: Person?,
  id: HtmlName? = none,
  on.choose: Person,
) {
  <menus.Select class="relative-menu" id={id} type="button" aria-label={label}>
    view label() {
      if chosen is some(person) {
        <Name class="chosen" person={person}/><small class="muted">{person.dates()}</small>
      } else {
        <span class="muted">{label}</span>
      }
    }
    for index, person in people key index {
      <menus.Option selected={person == chosen} on.click={on.choose(person)}>
        <bdi>{person.name}</bdi> " " <small class="muted">{person.dates()}</small>
      </menus.Option>
    }
  </menus.Select>
}
