// The people who have no train.
import icons { Icon }
import ./forms
import ./reunion

pub view Platform() {
  if not reunion.undated.is_empty() {
    <section class="platform">
      <hgroup>
        <h2>"Waiting on the platform"</h2>
        <p>"Their dates aren't known, so they're left out of every chain."</p>
      </hgroup>
      <ul>
        for index, person in reunion.undated key index {
          <li>
            <Icon name={icons.luggage}/>
            <b>{person.name}</b>
            <small>{person.dates()}</small>
            <button
              class="small"
              aria-label="Add dates for {person.name}"
              on.click={forms.start_correcting(person)}
            >
              "Add dates"
            </button>
          </li>
        }
      </ul>
    </section>
  }
}
