// Adding many relatives at once, from a pasted list or a file.
import storage
import uploads
import widgets/dialog
import widgets/toasts
import ./calendar
import ./reunion
import ./roster

// Short years and dates that can't be right are likelier a slip, but they mustn't keep out a
// downloaded family.
data Problem { messages: List<Text>, can_go_ahead: Bool = false }

// The tab keeps the text, so that neither a reload nor a stray click outside the dialog loses it.
live draft = storage.slot<Text>("list", "", area: :tab)
live text = @draft.value

var problem: Problem? = none
var is_open = false

pub fn open() { @is_open = true }

fn set_text(typed: Str) {
  @draft.set(typed)
  @problem = none
}

pub view ListDialog() {
  if @is_open {
    <dialog.Dialog aria-label="Add a list" on.close={@is_open = false}>
      <h2>"Add a list"</h2>
      <form on.submit={add_everyone()}>
        <label>
          "One relative to a line"
          <textarea
            id="list"
            placeholder="Ada Marsh, 1850, 1930\nSilas Marsh, 1862, ?\nMia Reyes, 2016, living"
            value={@text}
            on.input={set_text(value)}
          ></textarea>
          <small>
            "Write the name, the year of birth, and the year of death or “living”. Three columns from a spreadsheet work too."
          </small>
        </label>
        if @problem is some(problem) {
          <div class="problems" role="alert">
            for index, message in problem.messages key index { <p class="danger">{message}</p> }
          </div>
          if problem.can_go_ahead {
            <p>
              <button type="button" class="link" on.click={add_everyone(go_ahead: true)}>
                "Add them anyway"
              </button>
              ", with their years as written. Anyone whose dates can't be right will wait on the platform."
            </p>
          }
        }
        <footer>
          <uploads.FileButton
            accept=".csv,.tsv,.txt"
            multiple={false}
            on.files={for file in value { load(file) }}
          >
            "Open a file"
          </uploads.FileButton>
          <button type="button" class="ghost" on.click={@is_open = false}>"Cancel"</button>
          <button class="primary" disabled={@text.is_blank()}>"Add everyone"</button>
        </footer>
      </form>
    </dialog.Dialog>
  }
}

action load(file: File) {
  queue if running

  if await Files.read_text(file) is some(contents) {
    set_text(if @text.is_blank() { contents } else { "{contents.trim()}\n{@text}" })
  } else {
    @problem = Problem {
      messages: ["That file isn't plain text. Save it as “CSV UTF-8”, and try again."],
    }
  }
}

fn add_everyone(go_ahead: Bool = false) {
  people = roster.read(@text) catch bad_row {
    @problem = Problem { messages: [bad_row.message] }
    return
  }

  warnings = roster.warnings(people, calendar.this_year)
  if not go_ahead and not warnings.is_empty() {
    @problem = Problem { messages: warnings.map(warning => warning.message), can_go_ahead: true }
    return
  }

  added = reunion.add_all(people)
  repeats = if added < people.size { " The rest were already on the list." } else { "" }
  toasts.show("Added {added.with_noun("relative", "relatives")}.{repeats}")
  set_text("")
  @is_open = false
}
