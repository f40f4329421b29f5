// The button that leads from a chain or a trail to the belt that it blames.
import ../floor/touch { Thing }
import ../floor/world { Ends }
import ./state

pub view GoToBelt(ends: Ends) {
  if state.chosen != Thing.belt(ends) {
    <button class="small" on.click={state.choose(Thing.belt(ends))}>"Go to that belt"</button>
  }
}
