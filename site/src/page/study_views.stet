// What the study has found about one bench or one belt, and the trail.
import ../floor/plan { Station }
import ../study/shares { share_of_short, shares_of }
import ./go_to_belt { GoToBelt }
import ./state
import ./study_words { percent_in_words, shares_in_words, title_of, trail_in_words }

pub view StudyLegend() {
  <p>"Each bar shows how a bench spent its time. Touch one for its shares. The Shop's are:"</p>
  <ShareList station={:shop}/>
}

pub view ShareList(station: Station) {
  live shares = shares_of(state.study.tally.times[Int(station)])
  live words = shares_in_words(station, @shares)

  <ul class="legend shares" aria-label="Shares of the study">
    <li class="lamp working">{@words[0]}</li>
    <li class="lamp short">{@words[1]}</li>
    <li class="lamp unasked">{@words[2]}</li>
    <li class="lamp stopped">{@words[3]}</li>
  </ul>
}

// The bar is bare until the study has seen a tick.
pub view ShareBar(station: Station) {
  live shares = shares_of(state.study.tally.times[Int(station)])
  live words = shares_in_words(station, @shares).join(", ")

  <div class="bar" role="img" aria-label="{station.label}: {@words}">
    if @shares is some(known) {
      <i class="working" style.width="{known.working}%"></i>
      <i class="short" style.width="{known.short}%"></i>
      <i class="unasked" style.width="{known.unasked}%"></i>
      <i class="stopped" style.width="{known.paused}%"></i>
    }
  </div>
}

pub view HeldBack(index: Size) {
  belt = state.world.factory.belts.get(index) else return
  share = share_of_short(state.study.tally.times[belt.to], state.study.tally.held_back[index])

  <p class="held-back">
    "Share of the study for which it held back {title_of(belt.to)}: "
    <strong>{percent_in_words(share)}</strong>
  </p>
}

pub view TrailStory() {
  live sentences =
    state.trail.map(trail => trail_in_words(state.world.factory, state.study.tally, trail))

  <div class="trail">
    <h3>"The trail from {title_of(Int(state.trail_start))}"</h3>
    if @sentences is some(told) {
      <ol>
        for i, sentence in told key i { <li>{sentence}</li> }
      </ol>
    } else {
      <p>"Still measuring"</p>
    }
    if state.trail?.ending == :slow_loop and state.trail?.steps.last()?.belt is some(index) {
      <GoToBelt ends={state.world.ends_of(index)}/>
    }
  </div>
}
