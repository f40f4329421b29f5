// The panel beside the floor.
import ../floor/street { highest_demand }
import ./floor_figures { FloorFigures }
import ./inspector { Inspector }
import ./lesson_card { LessonCard }
import ./state { Mode, Speed }
import ./stillness { StillPanel }
import ./study_figures { StudyFigures }

pub view Panel() {
  <StillPanel>
    <h1>"For Want of a Screw"</h1>
    <ModeSwitch/>
    if state.mode == :now {
      <FloorFigures/>
      <WhyCheckbox/>
    } else {
      <StudyFigures/>
    }
    <Inspector/>
    <LessonCard/>
    <footer>
      <DemandSlider/>
      <TimeControls/>
    </footer>
  </StillPanel>
}

view ModeSwitch() {
  <div class="segmented mode" role="group" aria-label="Show">
    for mode in Mode.all {
      <button aria-pressed={state.mode == mode} on.click={state.set_mode(mode)}>
        {mode.label}
      </button>
    }
  </div>
}

view WhyCheckbox() {
  <label class="one-why">
    <input
      type="checkbox"
      checked={state.is_one_why_at_a_time}
      on.change={state.set_one_why_at_a_time(checked)}
    />
    "One why at a time"
  </label>
}

view DemandSlider() {
  live demand = state.world.street.demand

  <div class="demand">
    <label for="demand">"Riders a minute"</label>
    <input
      id="demand"
      type="range"
      min="0"
      max={highest_demand}
      value={@demand}
      on.input={state.set_demand(value)}
    />
    <output>"{@demand}"</output>
  </div>
}

view TimeControls() {
  <div class="row">
    <div class="segmented" role="group" aria-label="Time">
      for speed in Speed.all {
        <button aria-pressed={state.speed == speed} on.click={state.set_speed(speed)}>
          {speed.label}
        </button>
      }
    </div>
    <button class="ghost end" on.click={state.start_over()}>"Start over"</button>
  </div>
}
