// The forms for adding a relative and for correcting one.
import widgets/dialog
import widgets/toasts
import ./calendar
import ./entry { Entry, Slip }
import ./names { NameField }
import ./person { Person }
import ./reunion

var is_adding = false
var being_corrected: Person? = none

pub fn start_adding() {
  @is_adding = true
  Window.focus("new-name")
}

pub fn start_correcting(person: Person) { @being_corrected = person }

// This stays open between relatives, and above the yard, so that each train can be seen to arrive.
pub view AddForm() {
  var entry = Entry {}
  var slip: Slip? = none

  fn add(go_ahead: Bool = false) {
    person = read_entry(@entry, none, go_ahead) catch refusal {
      @slip = refusal
      return
    }

    reunion.add(person)
    toasts.show(whereabouts(person))
    (@entry, @slip) = (Entry {}, none)
    start_adding()
  }

  if @is_adding or reunion.trip is none {
    <form class="adding" aria-label="Add a relative" on.submit={add()} on.input={@slip = none}>
      <Fields entry={edit @entry} name_id="new-name"/>
      <div class="row">
        <button class="primary">"Add"</button>
        if reunion.trip is not none {
          <button type="button" class="ghost" on.click={@is_adding = false}>"Close"</button>
        }
      </div>
      <Advice slip={@slip} verb="Add" on.go_ahead={add(go_ahead: true)}/>
    </form>
  }
}

pub view CorrectionDialog() {
  if @being_corrected is some(person) {
    <dialog.Dialog aria-label="Edit a relative" on.close={@being_corrected = none}>
      <h2>"Edit a relative"</h2>
      <CorrectionForm person={person}/>
    </dialog.Dialog>
  }
}

view CorrectionForm(person: Person) {
  var entry = Entry.from_person(person)
  var slip: Slip? = none

  live is_gone = not reunion.family.people.has(person)

  fn read_form(go_ahead: Bool) -> Person? {
    some(read_entry(@entry, person, go_ahead)) catch refusal {
      @slip = refusal
      none
    }
  }

  fn save(go_ahead: Bool = false) {
    if reunion.correct(person, read_form(go_ahead) else return) { @being_corrected = none }
  }

  fn add_as_new(go_ahead: Bool = false) {
    reunion.add(read_form(go_ahead) else return)
    @being_corrected = none
  }

  <form on.submit={save()} on.input={@slip = none}>
    <Fields entry={edit @entry} name_id="corrected-name"/>
    <Advice
      slip={@slip}
      verb={if @is_gone { "Add" } else { "Save" }}
      on.go_ahead={if @is_gone { add_as_new(go_ahead: true) } else { save(go_ahead: true) }}
    />
    if @is_gone {
      <p class="advice danger" role="alert">
        "Another tab has changed or removed {person.shown_name()}."
      </p>
    }
    <div class="row">
      <button class="primary" disabled={@is_gone}>"Save"</button>
      if @is_gone {
        <button type="button" on.click={add_as_new()}>"Add as a new relative"</button>
      }
      <button type="button" class="ghost" on.click={@being_corrected = none}>"Cancel"</button>
    </div>
  </form>
}

view Fields(edit entry: Entry, name_id: HtmlName) {
  <label class="name">
    "Name" <NameField id={name_id} name={edit @entry.name}/>
  </label>
  <label class="year">
    "Born" <input inputmode="numeric" placeholder="Year" value={edit @entry.born}/>
  </label>
  <label class="year">
    "Died"
    <input
      inputmode="numeric"
      placeholder="Year"
      disabled={@entry.is_living}
      value={edit @entry.died}
    />
  </label>
  <label class="living">
    <input type="checkbox" checked={edit @entry.is_living}/>"Still living"
  </label>
}

view Advice(slip: Slip?, verb: Str, on.go_ahead) {
  if slip is some(refusal) {
    <p class="advice danger" role="alert">{refusal.message()}</p>
    if refusal.can_go_ahead() {
      <p class="advice">
        <button type="button" class="link" on.click={on.go_ahead()}>"{verb} as written"</button>
      </p>
    }
  } else {
    <p class="advice muted">"Leave a year blank if nobody knows it."</p>
  }
}

fn read_entry(entry: Entry, replacing: Person?, go_ahead: Bool) -> Person fails Slip {
  person = entry.to_person(calendar.this_year, replacing, go_ahead)
  if person != replacing and reunion.family.people.has(person) { fail Slip.already_entered }
  person
}

fn whereabouts(person: Person) -> Text {
  if person.born is none {
    "{person.shown_name()} waits on the platform until you give a year of birth."
  } else if person.fate is :unknown {
    "{person.shown_name()} waits on the platform until you give a year of death or tick “Still living”."
  } else {
    "{person.shown_name()} is aboard."
  }
}
