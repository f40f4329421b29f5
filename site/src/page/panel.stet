// The panel beside the floor.
import browser
import ../floor/street { highest_demand }
import ./figures { Figures }
import ./inspector { Inspector }
import ./lesson_card { LessonCard }
import ./state { Mode, Speed }
import ./study_figures { StudyFigures }

var scroller: HTMLElement? = none

// A browser scrolls back when what's in sight gets shorter, and that moves every button. So the
// panel's sheet is kept at least this many pixels long.
var held_length = 0

// Call this before time passes.
pub fn hold_scroll() {
  panel = @scroller else return
  depth = panel.scroll_top.ceil().to_int_clamped(0, panel.scroll_height - panel.client_height)
  @held_length = if depth > 0 { depth + panel.client_height } else { 0 }
}

// What the learner turns to next may be shorter, and shouldn't be left above a blank.
task let_go_of_scroll {
  restart on state.chosen, state.mode

  @held_length = 0
}

pub view Panel() {
  <aside on.mount={@scroller = element}>
    <div class="sheet" style.min-height="max(100%, {@held_length}px)">
      <h1>"For Want of a Screw"</h1>
      <ModeSwitch/>
      if state.mode == :now {
        <Figures/>
        <WhyCheckbox/>
      } else {
        <StudyFigures/>
      }
      <Inspector/>
      <LessonCard/>
      <footer>
        <DemandSlider/>
        <TimeControls/>
      </footer>
    </div>
  </aside>
}

view ModeSwitch() {
  <div class="segmented mode" role="group" aria-label="Show">
    for mode in Mode.all {
      <button aria-pressed={state.mode == mode} on.click={state.set_mode(mode)}>
        {mode.label}
      </button>
    }
  </div>
}

view WhyCheckbox() {
  <label class="one-why">
    <input
      type="checkbox"
      checked={state.is_one_why_at_a_time}
      on.change={state.set_one_why_at_a_time(checked)}
    />
    "One why at a time"
  </label>
}

view DemandSlider() {
  live demand = state.world.street.demand

  <div class="demand">
    <label for="demand">"Riders a minute"</label>
    <input
      id="demand"
      type="range"
      min="0"
      max={highest_demand}
      value={@demand}
      on.input={state.set_demand(value)}
    />
    <output>"{@demand}"</output>
  </div>
}

view TimeControls() {
  <div class="row">
    <div class="segmented" role="group" aria-label="Time">
      for speed in Speed.all {
        <button aria-pressed={state.speed == speed} on.click={state.set_speed(speed)}>
          {speed.label}
        </button>
      }
    </div>
    <button class="ghost end" on.click={state.start_over()}>"Start over"</button>
  </div>
}
