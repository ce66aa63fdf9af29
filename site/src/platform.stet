// The people who have no train.
import ./reunion

pub view Platform() {
  if not reunion.undated.is_empty() {
    <section class="platform">
      <hgroup>
        <h2>"Waiting on the platform"</h2>
        <p>"Their dates aren't known, so they're left out of every chain."</p>
      </hgroup>
      <ul>
        for index, person in reunion.undated key index {
          <li>"{person.name} " <small>{person.dates()}</small></li>
        }
      </ul>
    </section>
  }
}
