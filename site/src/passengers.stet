// Everyone in the family, with their part in the story.
import fields
import icons { Icon }
import extra/data_table { DataTable }
import ./calendar
import ./forms
import ./names { Name }
import ./person { Person }
import ./reunion
import ./undo
import ./wording

pub data Passenger { place: Int, name: Text, born: Int?, died: Int?, age: Int?, part: Text }
pub Passenger is fields.Fields

pub view Passengers() {
  live people = reunion.family.people
  live rows = List.filled_by(@people.size, place => passenger(@people[place], place))
  live columns = [
    data_table.column("name", "Name", cell_class: "wrap"),
    data_table.column("born", "Born"),
    data_table.column("died", "Died"),
    data_table.column("age", "Age", cell_class: "wide-only"),
    data_table.column("part", "Part in the story", cell_class: "wrap", searchable: false),
    data_table.actions_column("Actions", width: 96),
  ]

  // A removal moves people up a place. With the count in its key, no row passes from one to
  // another.
  live table =
    data_table.table(@rows, row => "{row.place} of {@people.size}", @columns, default_sort: "born")

  <section class="passengers" tabindex="-1">
    <h2>"Passenger list"</h2>
    <DataTable table={@table} label="Passengers">
      view cell(row, field) {
        if @people.get(row.place) is some(person) {
          <Cell row={row} person={person} field={field}/>
        }
      }
    </DataTable>
  </section>
}

fn passenger(person: Person, place: Int) -> Passenger {
  Passenger {
    place,
    name: person.name,
    born: person.born,
    died: if person.fate is :died(year) { year } else { none },
    age: person.life(calendar.this_year).map(life => life.last - life.first),
    part: wording.part_in_story(person, reunion.meetings, reunion.terms, reunion.family.people),
  }
}

view Cell(row: Passenger, person: Person, field: Str) {
  match field {
    "name" => <Name person={person}/>
    "born" => "{number_or(row.born, "unknown")}"
    "died" => "{number_or(row.died, if person.fate is :living { "living" } else { "unknown" })}"
    "age" => "{number_or(row.age, "")}"
    "part" => "{row.part}"
    else => {
      <button
        class="ghost icon"
        aria-label="Edit {row.name}"
        data-tip="Edit"
        on.click={forms.start_correcting(person)}
      >
        <Icon name={icons.pencil}/>
      </button>
      <button
        class="ghost icon"
        aria-label="Remove {row.name}"
        data-tip="Remove"
        on.click={undo.remove_and_offer(person)}
      >
        <Icon name={icons.trash_2}/>
      </button>
    }
  }
}

fn number_or(number: Int?, otherwise: Str) -> Text { number.map(known => "{known}") else otherwise }
