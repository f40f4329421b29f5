// The panel beside the floor.
import ../floor/street { highest_demand }
import ./state

pub view Panel() {
  <aside>
    <h1>"For Want of a Screw"</h1>
    <DemandSlider/>
  </aside>
}

view DemandSlider() {
  live demand = state.world.street.demand

  <div class="demand">
    <label for="demand">"Riders a minute"</label>
    <input
      id="demand"
      type="range"
      min="0"
      max={highest_demand}
      value={@demand}
      on.input={state.set_demand(value)}
    />
    <output>"{@demand}"</output>
  </div>
}
