# Reviews

## 2027-01-08, at 4dd4460
There are two bugs, both in what a touch finds. I found none in the factory, the chains, the story or the study's counts.

### Bugs
Places are in CSS pixels from the window's top left corner, in Chromium, with no zoom.

**1. Touching a bench's bar never gives that bench's shares.**
- Input: open the page at 1280 by 800, run for 40 seconds, and switch to Time study. Click the middle of the bar under Wheels, at (502, 249). Then click the bar under Pads, at (267, 563).
- Right answer: Wheels' shares and trail, and then Pads'. The panel says "Each bar shows how a bench spent its time. Touch one for its shares."
- What it did: the first click chose nothing, and the panel still gave the Shop's shares and trail. The second opened the belt "Screws → Pedals". I tried three places on each of the 17 bars, at that size and with a finger at 390 by 800, and none of the 102 chose the bar's own bench. On the phone, the right end of Tires' bar, at (107, 84), chose Rims and gave Rims' trail.

**2. On a phone, touching a bench's name can choose nothing, a belt or another bench.**
- Input: open the page at 390 by 800 with a touch screen. Tap the word "screws" in "Spare screws", at (57, 151). Tap the "H" of "Handlebars", at (108, 158). Tap the "S" of "Spare wheels", at (216, 58).
- Right answer: Spare screws, Handlebars and Spare wheels. SPEC.md says that touching any idle bench lights its chain, and at this size the name is a button that covers much of its bench.
- What it did: it chose nothing, then the belt "Screws → Handlebars", and then Wheels, so Pause would have stopped the wrong bench. Of ten taps spread along the middle of each name, six missed Spare screws, five missed Handlebars, and six missed Spare wheels. The ends of Spokes, Screws, Pedals, Wheels, Saddles and Cranks miss too. A drag from (62, 151), on "screws", to Handlebars laid no belt and gave no message.

### For the owner to decide
- **On a running floor, a learner can't take their time over a link.** README.md says so, and it follows from showing only links that are really waiting, but the ticket asks for both. On the untouched floor, in 117 tries, a second link stayed for a median of 0.8 seconds and never for 4. Nothing on the page suggests pressing Stop.
- **"Hide a fault" can be pressed twice, and lesson 3 then passes with the line still stopped.** I pressed it twice, traced the Shop's chain, and gave that belt a card. The lesson was done, but two minutes later nothing was selling, since the first fault was still there. The lesson speaks of one loop.
- **There's no undo, and a reload loses everything.** The belt from Cogs to Cranks, taken up and laid again, had two cards in place of five. README.md gives these as limits that you've settled, so they need nothing unless you've changed your mind.

### What else I tried
- The proved rules, in the page: 80 random changes to cards, belts and pauses, with time between them. The cards added up, each bicycle on the board had its list, and every chain matched the rules' own, with each link idle in the next tick.
- 150 generated floors, on which some 128,000 trails and their benches' chains were put into words, with no panic and no step or loop blamed for 0%.
- 10,400 shaky drags, none of which ran under a bench, and a scribble of 620 strokes, whose belt reached the longest ride and still worked.
- Double clicks on the buttons for belts, at four sizes of window. "Take up the belt" appears under Bicycles' "to Shop", but the second click is dropped.
- Enter pressed past the last card and the closest zoom, Escape after a click, and a phone on its side. A refused "Hide a fault" takes about a second.
- I didn't try a real GPU, a real phone, another browser or a screen reader.
