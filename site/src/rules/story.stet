// As much of a chain as a learner has asked for, one "Why?" at a time.
must only panic explicitly

import ./chain { Chain, Link }

// A story that has only begun holds neither the cause nor the links to come, so whatever is drawn
// from it can't give them away.
pub type Story = begun(List<Link>) | whole(Chain)

pub const untold = Story.begun([])

pub fn Story.links(self) -> [Link] {
  match self {
    :begun(links) => links
    :whole(chain) => chain.links
  }
}

// It's none while the cause is hidden.
pub fn Story.chain(self) -> Chain? {
  claim (result is none) == (self is :begun(_))

  if self is :whole(chain) { chain } else { none }
}

// The story as it stands now that the chain is this one, which may have changed since it was told.
pub fn Story.fitted_to(self, chain: Chain) -> Story {
  claim is_start_of(result, chain)

  // A link stays for as long as it and those before it are still the chain's.
  claim every count in 0..=@links().size {
    if have_same_waits(@links(), chain.links, count) { result.links().size >= count }
  }

  // However the chain has changed, no link but the first comes unasked, and nor does the cause.
  claim result.links().size == 1 or have_same_waits(@links(), chain.links, result.links().size)
  claim (result is :whole(_))
    == (chain.links.is_empty()
      or self is :whole(_) and have_same_waits(@links(), chain.links, chain.links.size))

  kept = count_shared(@links(), chain.links)
  if chain.links.is_empty() or self is :whole(_) and kept == chain.links.size {
    return :whole(chain)
  }

  :begun(chain.links[..max(kept, 1)])
}

// The story with one more link than it now shows, or with the cause if there are no more.
pub fn Story.after_why(self, chain: Chain) -> Story {
  claim is_start_of(result, chain)
  claim if @fitted_to(chain) returns before {
    if before is :begun(seen) and seen.size < chain.links.size {
      result is :begun(links) and links.size == seen.size + 1
    } else {
      result is :whole(_)
    }
  }

  shown = @fitted_to(chain).links().size
  if shown < chain.links.size { :begun(chain.links[..shown + 1]) } else { :whole(chain) }
}

// How many links, from the first, are the same waits. A wait may have moved to another belt.
fn count_shared(told: [Link], links: [Link]) -> Size {
  most = min(told.size, links.size)
  for i in 0..most {
    if told[i].bench != links[i].bench or told[i].want != links[i].want { return i }
  }

  most
}

// ## What a story promises

// It's the chain, or one or more of its first links. So all that `trace` claims of a link holds.
spec fn is_start_of(story: Story, chain: Chain) -> Bool {
  match story {
    :begun(links) => 1 <= links.size <= chain.links.size and links == chain.links[..links.size]
    :whole(told) => told == chain
  }
}

spec fn have_same_waits(told: [Link], links: [Link], count: Int) -> Bool {
  count <= told.size and count <= links.size and every i in 0..count {
    told[i].bench == links[i].bench and told[i].want == links[i].want
  }
}
