// The part of the panel that's about whatever was touched.
import browser
import ../floor/plan { Station }
import ../rules/story { Story }
import ./belt_inspector { BeltButtons, BeltInspector }
import ./go_to_belt { GoToBelt }
import ./state
import ./study_views { ShareList, StudyLegend, TrailStory }
import ./words { cause_in_words, link_in_words }

pub view Inspector() {
  <section class="inspector" aria-label="Inspector">
    match state.chosen {
      some(:bench(station)) => <BenchInspector station={station}/>
      some(:belt(ends)) => if state.world.place_of(ends) is some(index) {
        <BeltInspector index={index}/>
      }
      none => if state.mode == :now { <Legend/> } else { <StudyLegend/> }
    }
    if state.mode == :study { <TrailStory/> }
  </section>
}

view Legend() {
  <p>
    "Every bin carries a card. Empty the bin, and its card flies back to ask for more. Nothing is made until one does."
  </p>
  <p>
    <strong>"Touch an idle bench"</strong>
    " to see what it's waiting for. "
    <strong>"Touch a belt"</strong>
    " to change its cards. "
    <strong>"Drag from bench to bench"</strong>
    " to draw a belt."
  </p>
  <ul class="legend">
    <li class="lamp working">"At work"</li>
    <li class="lamp short">"Short of a part"</li>
    <li class="lamp unasked">"Has no card"</li>
    <li class="lamp stopped">"Paused"</li>
  </ul>
}

view BenchInspector(station: Station) {
  live is_paused = state.world.factory.benches[Int(station)].is_paused
  var presses = 0

  // In a short window the story grows under the panel's footer. Only these three scroll to it.
  task keep_story_in_sight {
    restart on state.is_one_why_at_a_time, @presses, state.chosen

    if state.is_one_why_at_a_time and state.mode == :now { Window.scroll_into_view("story") }
  }

  fn ask() {
    state.ask_why()
    @presses += 1
  }

  <header class="row">
    <h2>{station.label}</h2>
    <button
      class="small end"
      class.primary={@is_paused}
      on.click={state.set_paused(station, not @is_paused)}
    >
      if @is_paused { "Resume" } else { "Pause" }
    </button>
  </header>
  if state.mode == :study { <ShareList station={station}/> }
  <BeltButtons station={station}/>
  if state.story is some(shown) {
    if state.is_one_why_at_a_time {
      <OneWhyAtATime shown={shown} on.ask={ask()}/>
    } else {
      <Proverb shown={shown}/>
    }
  }
}

view OneWhyAtATime(shown: Story, on.ask) {
  // "Why?" goes while the bench works for a moment. Its focus falls to the story, which hands it
  // back. `autofocus` would scroll the panel to do that.
  var is_holding_focus = false
  var why_button: HTMLElement? = none

  task hand_back_focus {
    run while @is_holding_focus and shown is :begun(_)

    await next_draw()
    if @why_button is some(button) { button.focus(prevent_scroll: true) }
  }

  <div
    id="story"
    class="story"
    tabindex="-1"
    aria-live="polite"
    on.focus={@is_holding_focus = true}
    on.blur={@is_holding_focus = false}
  >
    <Proverb shown={shown}/>
    if shown is :begun(_) {
      <button class="small primary" on.mount={@why_button = element} on.click={on.ask()}>
        "Why?"
      </button>
    }
  </div>
}

view Proverb(shown: Story) {
  <ol class="proverb">
    for i, link in shown.links() key i {
      <li class="lamp" class.unasked={link.want == :card} class.short={link.want != :card}>
        {link_in_words(link)}
      </li>
    }
    if shown is :whole(chain) {
      <li class="cause" class.lamp={not chain.links.is_empty()}>
        {cause_in_words(state.world.factory, chain)}
      </li>
    }
  </ol>
  if shown is :whole(chain)
      and chain.cause == :no_cards
      and chain.links.last()?.belt is some(index) {
    <GoToBelt ends={state.world.ends_of(index)}/>
  }
}
