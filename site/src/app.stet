import icons { Icon }
import widgets/toasts
import widgets/tooltips
import ./forms { AddForm, CorrectionDialog }
import ./itinerary { Itinerary }
import ./passengers { Passengers }
import ./platform { Platform }
import ./railway { Railway }
import ./reunion
import ./ticket { Ticket }

view Page() {
  <main class="dark">
    <header class="masthead">
      <hgroup>
        <h1>"Handshakes Back Through Time"</h1>
        <p>"Every life is a train. How few hands could carry a story from one to another?"</p>
      </hgroup>
      <div class="row">
        <button on.click={forms.start_adding()}>
          <Icon name={icons.user_plus}/>"Add relatives"
        </button>
      </div>
    </header>
    <AddForm/>
    if reunion.trip is some(trip) { <Ticket trip={trip}/> }
    <Railway/>
    <Itinerary/>
    <Platform/>
    <Passengers/>
    <CorrectionDialog/>
    <toasts.ToastList/>
    <tooltips.Tooltips/>
  </main>
}
