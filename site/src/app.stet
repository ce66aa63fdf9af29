import ./itinerary { Itinerary }
import ./legend { Legend }
import ./lineup { AgeControl, SlideControl }
import ./platform { Platform }
import ./playback
import ./player { Player }
import ./reunion
import ./scene
import ./ticket { Ticket }
import ./yard { Yard }

view Page() {
  <main class="dark">
    <header class="masthead">
      <hgroup>
        <h1>"Handshakes Back Through Time"</h1>
        <p>"Every life is a train. How few hands could carry a story from one to another?"</p>
      </hgroup>
    </header>
    if reunion.trip is some(trip) { <Ticket trip={trip}/> }
    <section class="railway" aria-label="The railway">
      <div class="controls">
        if playback.leg is some(leg) { <Player leg={leg}/> }
        <SlideControl/>
      </div>
      if scene.is_lined_up { <AgeControl/> }
      <Yard/>
      <Legend/>
    </section>
    <Itinerary/>
    <Platform/>
  </main>
}
