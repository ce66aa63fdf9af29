import widgets/dialog
import widgets/toasts
import widgets/tooltips
import ./forms { AddForm, CorrectionDialog }
import ./itinerary { Itinerary }
import ./list_dialog { ListDialog }
import ./marking { NeverMetList }
import ./masthead { Masthead }
import ./passengers { Passengers }
import ./platform { Platform }
import ./railway { Railway }
import ./reunion
import ./ticket { Ticket }

view Page() {
  <main class="dark">
    <Masthead/>
    <AddForm/>
    if reunion.trip is some(trip) { <Ticket trip={trip}/> }
    <Railway/>
    <Itinerary/>
    if reunion.family.people.size >= 2 { <NeverMetList/> }
    <Platform/>
    if not reunion.family.people.is_empty() { <Passengers/> }
    <CorrectionDialog/>
    <ListDialog/>
    <dialog.ConfirmDialog/>
    <toasts.ToastList/>
    <tooltips.Tooltips/>
  </main>
}
