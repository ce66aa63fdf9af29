// The title, and what can be done with the family as a whole.
import browser
import icons { Icon }
import widgets/menus
import ./family { Family }
import ./forms
import ./list_dialog
import ./replacing
import ./reunion
import ./roster
import ./samples
import ./sharing

pub view Masthead() {
  <header class="masthead">
    <Sky/>
    <hgroup>
      <h1>"Handshakes Back Through Time"</h1>
      <p>"Every life is a train. How few hands could carry a story from one to another?"</p>
    </hgroup>
    <div class="row">
      if samples.is_sample(reunion.family) {
        <span class="muted wide-only">"This is an example."</span>
        <button class="primary" on.click={start_afresh()}>"Start your own"</button>
      }
      <button on.click={forms.start_adding()}><Icon name={icons.user_plus}/>"Add relatives"</button>
      <menus.Menu aria-label="More">
        view label() { "More"<Icon name={icons.chevron_down}/> }
        <menus.MenuItem on.click={list_dialog.open()}>"Add a list"</menus.MenuItem>
        <menus.MenuItem on.click={download()}>"Download the list"</menus.MenuItem>
        <menus.MenuItem on.click={sharing.copy_link()}>"Copy a link to this family"</menus.MenuItem>
        <hr/>
        <menus.MenuItem on.click={start_afresh()}>"Start a new family"</menus.MenuItem>
        <menus.MenuItem on.click={show(samples.invented)}>
          "Example: an invented family"
        </menus.MenuItem>
        <menus.MenuItem on.click={show(samples.stargazers)}>
          "Example: Galileo to Vera Rubin"
        </menus.MenuItem>
      </menus.Menu>
    </div>
  </header>
}

// Without the byte-order mark, Excel garbles accented names.
fn download() {
  Files.download(File(["\u{feff}{roster.write(reunion.family.people)}"], "family.csv"))
}

action start_afresh() {
  skip if running

  if await replacing.replace_family(Family()) { forms.start_adding() }
}

action show(sample: Family) {
  skip if running

  _ = await replacing.replace_family(sample)
}

// Stepping by primes scatters the stars without any pattern that the eye picks up.
const stars = List.filled_by(70, n => "M{n * n * 131 % 1399} {n * 37 % 89}h0").join("")

view Sky() {
  <svg
    class="sky wide-only"
    viewBox="0 0 1400 90"
    preserveAspectRatio="xMinYMin slice"
    aria-hidden="true"
  >
    <path class="stars" d={stars}/>
    <path class="moon" d="M700 24a20 20 0 1 0 19 29a17 17 0 0 1 -19 -29Z"/>
  </svg>
}
