// As much of a chain as a learner has asked for, one "Why?" at a time.
must only panic explicitly

import ./chain { Chain, Link }

// A story that has only begun holds neither the cause nor the links to come, so whatever is drawn
// from it can't give them away.
pub type Story = begun(List<Link>) | whole(Chain)

pub const untold = Story.begun([])

pub fn Story.links(self) -> [Link] {
  match self {
    :begun(links) => links
    :whole(chain) => chain.links
  }
}

// It's none while the cause is hidden.
pub fn Story.chain(self) -> Chain? {
  if self is :whole(chain) { chain } else { none }
}

// The story as it stands now that the chain is this one, which may have changed since it was told.
pub fn Story.fitted_to(self, chain: Chain) -> Story {
  kept = count_shared(@links(), chain.links)
  if chain.links.is_empty() or self is :whole(_) and kept == chain.links.size {
    return :whole(chain)
  }

  :begun(chain.links[..max(kept, 1)])
}

// The story with one more link than it now shows, or with the cause if there are no more.
pub fn Story.after_why(self, chain: Chain) -> Story {
  shown = @fitted_to(chain).links().size
  if shown < chain.links.size { :begun(chain.links[..shown + 1]) } else { :whole(chain) }
}

// How many links, from the first, are the same waits. A wait may have moved to another belt.
fn count_shared(told: [Link], links: [Link]) -> Size {
  most = min(told.size, links.size)
  for i in 0..most {
    if told[i].bench != links[i].bench or told[i].want != links[i].want { return i }
  }

  most
}
