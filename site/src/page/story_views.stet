// The chain behind a bench, told whole or one why at a time.
import ../rules/story { Story }
import ./go_to_belt { GoToBelt }
import ./state
import ./stillness { StillStory }
import ./words { cause_in_words, link_in_words }

pub view ChainStory(shown: Story) {
  if state.is_one_why_at_a_time {
    <StillStory has_more={shown is :begun(_)} on.ask={state.ask_why()}>
      <Proverb shown={shown}/>
    </StillStory>
  } else {
    <Proverb shown={shown}/>
  }
}

view Proverb(shown: Story) {
  <ol class="proverb">
    for i, link in shown.links() key i {
      <li class="lamp" class.unasked={link.want == :card} class.short={link.want != :card}>
        {link_in_words(link)}
      </li>
    }
    if shown is :whole(chain) {
      <li class="cause" class.lamp={not chain.links.is_empty()}>
        {cause_in_words(state.world.factory, chain)}
      </li>
    }
  </ol>
  if shown is :whole(chain)
      and chain.cause == :no_cards
      and chain.links.last()?.belt is some(index) {
    <GoToBelt ends={state.world.ends_of(index)}/>
  }
}
