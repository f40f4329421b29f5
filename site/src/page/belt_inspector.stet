// The controls for belts and their cards.
import icons { Icon }
import ../floor/clock { ticks_per_second }
import ../floor/plan { Station, usual_path }
import ../floor/touch { Thing }
import ../floor/world { Ends }
import ../rules/belt { most_cards }
import ./state
import ./study_views { HeldBack }

pub view BeltInspector(index: Size) {
  belt = state.world.factory.belts.get(index) else return
  ends = state.world.ends_of(index)
  seconds = F64(belt.length) / F64(ticks_per_second)

  <h2>"{ends.from.label} → {ends.to.label}"</h2>
  <p>
    "A bin holds {belt.part.bin_size.with_noun(belt.part.name, belt.part.plural)}, and rides for {seconds.to_fixed(1)} seconds."
  </p>
  if state.mode == :study { <HeldBack index={index}/> }
  <div class="cards">
    <button
      class="icon"
      aria-label="Remove a card"
      disabled={belt.issued == 0}
      on.click={state.remove_card(index)}
    >
      <Icon name={icons.minus}/>
    </button>
    <output>{belt.issued.with_noun("card", "cards")}</output>
    <button
      class="icon"
      aria-label="Add a card"
      disabled={belt.issued == most_cards}
      on.click={state.add_card(index)}
    >
      <Icon name={icons.plus}/>
    </button>
    <button class="ghost small end" on.click={state.remove_belt(index)}>"Take up the belt"</button>
  </div>
  <ul class="census">
    <li>"{belt.free} free at the supplier"</li>
    <li>"{if belt.filling is none { 0 } else { 1 }} on a bin that's being filled"</li>
    <li>"{belt.bins.size} on bins along the belt"</li>
    <li>"{belt.returning.size} on the way back"</li>
  </ul>
}

// A button for each belt that a bench has or could have, so that a keyboard can reach or lay it.
pub view BeltButtons(station: Station) {
  <div class="chips" role="group" aria-label="Belts">
    for from in Station.all {
      <BeltButton ends={Ends { from, to: station }} label="from {from.label}"/>
    }
    for to in Station.all {
      <BeltButton ends={Ends { from: station, to }} label="to {to.label}"/>
    }
  </div>
}

view BeltButton(ends: Ends, label: Str) {
  live is_laid = state.world.place_of(ends) is not none
  live could_be_laid = state.world.factory.can_supply(Int(ends.from), Int(ends.to))

  if @is_laid {
    <button on.click={state.choose(Thing.belt(ends))}>{label}</button>
  } else if @could_be_laid {
    <button
      class="unlaid"
      aria-label="Lay a belt {label}"
      on.click={state.lay_belt(ends, usual_path(ends.from, ends.to))}
    >
      "+ {label}"
    </button>
  }
}
