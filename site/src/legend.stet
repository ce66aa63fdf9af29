import ./scene

pub view Legend() {
  <footer class="legend">
    <span>"A window is a year:"</span>
    <span><i class="unlit"></i>"too young"</span>
    <span><i class="lit"></i>"old enough"</span>
    if scene.spotlit is some(person) {
      <span><i class="glowing"></i>"shared with {person.shown_name()}"</span>
      <button class="link hint" on.click={scene.clear_spotlight()}>"Back to the chain"</button>
    } else {
      <span><i class="glowing"></i>"shared along the chain"</span>
      <span class="hint">"Pick any train to see the years it shares with everyone."</span>
    }
  </footer>
}
