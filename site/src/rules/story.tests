import ./part { Part }

// Each bench wants the next one's part, and the last is the cause.
fn chain_through(parts: [Part]) -> Chain {
  links = List.filled_by(parts.size - 1, i => Link {
    bench: Int(parts[i]),
    want: :piece(parts[i + 1]),
    belt: i,
  })

  Chain { links, end: Int(parts[parts.size - 1]), cause: :busy }
}

const to_screws = chain_through([:ride, :bicycle, :crank, :pedal, :screw])
const to_cogs = chain_through([:ride, :bicycle, :crank, :cog])
const to_cranks = chain_through([:ride, :bicycle, :crank])
const at_work = chain_through([:ride])

pub fn asked(chain: Chain, presses: Int) -> Story {
  var story = untold.fitted_to(chain)
  for _ in 0..presses { story = story.after_why(chain) }
  story
}

fn first_links(chain: Chain, count: Size) -> Story { :begun(chain.links[..count]) }

test "each why adds a link, and the one after the last gives the cause" {
  for presses in 0..4 {
    expect asked(to_screws, presses) == first_links(to_screws, presses + 1)
  }

  expect asked(to_screws, 3).chain() is none and asked(to_screws, 4).chain() == to_screws
}

test "a story stays as it is while its chain does" {
  story = asked(to_screws, each(0..=4))
  expect story.fitted_to(to_screws) == story
}

test "a chain with no links is told at once, and the next wait begins at its first link" {
  story = asked(to_screws, each(0..=4)).fitted_to(at_work)
  expect story == :whole(at_work) and asked(at_work, 0) == story
  expect story.fitted_to(to_screws) == first_links(to_screws, 1)
}

test "where the chain turns another way, the new link has to be asked for" {
  story = asked(to_screws, each(2..=4))
  expect story.fitted_to(to_cogs) == first_links(to_cogs, 2)
  expect story.after_why(to_cogs) == first_links(to_cogs, 3)
  expect story.fitted_to(to_cogs).fitted_to(to_screws) == first_links(to_screws, 2)
}

test "a chain that grows shorter doesn't give away its cause" {
  story = asked(to_screws, each(1..=3)).fitted_to(to_cranks)
  expect story == first_links(to_cranks, 2) and story.after_why(to_cranks) == :whole(to_cranks)
}

test "a cause that was given is kept up to date, until there's a new link to guess" {
  story = asked(to_screws, 4).fitted_to(to_cranks)
  expect story == :whole(to_cranks)
  expect story.fitted_to(to_cogs) == first_links(to_cogs, 2)
}

test "a wait that moves to another belt stays in the story, with that belt" {
  var moved = copy to_screws
  moved.links[2].belt = 9
  expect asked(to_screws, 2).fitted_to(moved) == first_links(moved, 3)
}
