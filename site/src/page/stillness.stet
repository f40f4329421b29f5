// The panel holds still until the learner acts, though a chain or a trail in it is always changing.
// Time could move it in three ways:
// - What's in it grows shorter, and the browser scrolls back. `StillPanel` keeps its length.
// - "Why?" comes back and takes the focus, and the browser scrolls to it. `StillStory` stops that.
// - Its layout shifts. style.css sees to that, under "The panel holds still".
// So the page scrolls it in just one place, which is `scroll_to_story`.
import browser
import ./state

// ## Keeping the panel's length

var scroller: HTMLElement? = none

// The panel's sheet is at least this many pixels long, which is as far down as it's in sight.
var held_length = 0

pub view StillPanel(children: view()) {
  <aside on.mount={@scroller = element}>
    <div class="sheet" style.min-height="max(100%, {@held_length}px)">children()</div>
  </aside>
}

// Call this just before time passes. Afterward, the browser may already have scrolled back.
pub fn hold_scroll() {
  panel = @scroller else return
  depth = panel.scroll_top.ceil().to_int_clamped(0, panel.scroll_height - panel.client_height)
  @held_length = if depth > 0 { depth + panel.client_height } else { 0 }
}

// What the learner turns to next may be shorter, and shouldn't be left above a blank.
task let_go_of_scroll {
  restart on state.chosen, state.mode

  @held_length = 0
}

// ## Telling a story one why at a time

// In a short window the story grows under the panel's footer. So it's brought into sight when the
// box is ticked, another bench is touched, or "Why?" is pressed.
task scroll_to_story {
  restart on state.is_one_why_at_a_time, state.chosen

  if state.is_one_why_at_a_time and state.story is not none { Window.scroll_into_view("story") }
}

// The story so far, which is `children`, and "Why?" while there's more to ask.
pub view StillStory(has_more: Bool, children: view(), on.ask) {
  var is_holding_focus = false
  var why_button: HTMLElement? = none

  // "Why?" goes while the bench works for a moment. Its focus falls to the story, which hands it
  // back. `autofocus` would scroll the panel to do that.
  task hand_back_focus {
    run while @is_holding_focus and has_more

    await next_draw()
    if @why_button is some(button) { button.focus(prevent_scroll: true) }
  }

  // The last press removes the button, and a removed control's own handler can't scroll.
  fn ask() {
    on.ask()
    scroll_to_story.restart()
  }

  <div
    id="story"
    class="story"
    tabindex="-1"
    aria-live="polite"
    on.focus={@is_holding_focus = true}
    on.blur={@is_holding_focus = false}
  >
    children()
    if has_more {
      <button class="small primary" on.mount={@why_button = element} on.click={ask()}>
        "Why?"
      </button>
    }
  </div>
}
