// The part of the panel that's about whatever was touched.
import ../floor/plan { Station }
import ./belt_inspector { BeltButtons, BeltInspector }
import ./state
import ./story_views { ChainStory }
import ./study_views { ShareList, StudyLegend, TrailStory }

pub view Inspector() {
  <section class="inspector" aria-label="Inspector">
    match state.chosen {
      some(:bench(station)) => <BenchInspector station={station}/>
      some(:belt(ends)) => if state.world.place_of(ends) is some(index) {
        <BeltInspector index={index}/>
      }
      none => if state.mode == :now { <Legend/> } else { <StudyLegend/> }
    }
    if state.mode == :study { <TrailStory/> }
  </section>
}

view Legend() {
  <p>
    "Every bin carries a card. Empty the bin, and its card flies back to ask for more. Nothing is made until one does."
  </p>
  <p>
    <strong>"Touch an idle bench"</strong>
    " to see what it's waiting for. "
    <strong>"Touch a belt"</strong>
    " to change its cards. "
    <strong>"Drag from bench to bench"</strong>
    " to draw a belt."
  </p>
  <ul class="legend">
    <li class="lamp working">"At work"</li>
    <li class="lamp short">"Short of a part"</li>
    <li class="lamp unasked">"Has no card"</li>
    <li class="lamp stopped">"Paused"</li>
  </ul>
}

view BenchInspector(station: Station) {
  live is_paused = state.world.factory.benches[Int(station)].is_paused

  <header class="row">
    <h2>{station.label}</h2>
    <button
      class="small end"
      class.primary={@is_paused}
      on.click={state.set_paused(station, not @is_paused)}
    >
      if @is_paused { "Resume" } else { "Pause" }
    </button>
  </header>
  if state.mode == :study { <ShareList station={station}/> }
  <BeltButtons station={station}/>
  if state.story is some(shown) { <ChainStory shown={shown}/> }
}
