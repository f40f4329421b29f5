# Reviews

## 2027-01-08, at 4dd4460
There are two bugs, both in what a touch finds. I found none in the factory, the chains, the story or the study's counts.

### Bugs
Places are in CSS pixels from the window's top left corner, in Chromium, with no zoom.

**1. Touching a bench's bar never gives that bench's shares.**
- Input: open the page at 1280 by 800, run for 40 seconds, and switch to Time study. Click the middle of the bar under Wheels, at (502, 249). Then click the bar under Pads, at (267, 563).
- Right answer: Wheels' shares and trail, and then Pads'. The panel says "Each bar shows how a bench spent its time. Touch one for its shares."
- What it did: the first click chose nothing, and the panel still gave the Shop's shares and trail. The second opened the belt "Screws → Pedals". I tried three places on each of the 17 bars, at that size and with a finger at 390 by 800, and none of the 102 chose the bar's own bench. On the phone, the right end of Tires' bar, at (107, 84), chose Rims and gave Rims' trail.

**2. On a phone, touching a bench's name can choose nothing, a belt or another bench.**
- Input: open the page at 390 by 800 with a touch screen. Tap the word "screws" in "Spare screws", at (57, 151). Tap the "H" of "Handlebars", at (108, 158). Tap the "S" of "Spare wheels", at (216, 58).
- Right answer: Spare screws, Handlebars and Spare wheels. SPEC.md says that touching any idle bench lights its chain, and at this size the name is a button that covers much of its bench.
- What it did: it chose nothing, then the belt "Screws → Handlebars", and then Wheels, so Pause would have stopped the wrong bench. Of ten taps spread along the middle of each name, six missed Spare screws, five missed Handlebars, and six missed Spare wheels. The ends of Spokes, Screws, Pedals, Wheels, Saddles and Cranks miss too. A drag from (62, 151), on "screws", to Handlebars laid no belt and gave no message.

### For the owner to decide
- **On a running floor, a learner can't take their time over a link.** README.md says so, and it follows from showing only links that are really waiting, but the ticket asks for both. On the untouched floor, in 117 tries, a second link stayed for a median of 0.8 seconds and never for 4. Nothing on the page suggests pressing Stop.
- **"Hide a fault" can be pressed twice, and lesson 3 then passes with the line still stopped.** I pressed it twice, traced the Shop's chain, and gave that belt a card. The lesson was done, but two minutes later nothing was selling, since the first fault was still there. The lesson speaks of one loop.
- **There's no undo, and a reload loses everything.** The belt from Cogs to Cranks, taken up and laid again, had two cards in place of five. README.md gives these as limits that you've settled, so they need nothing unless you've changed your mind.

### What else I tried
- The proved rules, in the page: 80 random changes to cards, belts and pauses, with time between them. The cards added up, each bicycle on the board had its list, and every chain matched the rules' own, with each link idle in the next tick.
- 150 generated floors, on which some 128,000 trails and their benches' chains were put into words, with no panic and no step or loop blamed for 0%.
- 10,400 shaky drags, none of which ran under a bench, and a scribble of 620 strokes, whose belt reached the longest ride and still worked.
- Double clicks on the buttons for belts, at four sizes of window. "Take up the belt" appears under Bicycles' "to Shop", but the second click is dropped.
- Enter pressed past the last card and the closest zoom, Escape after a click, and a phone on its side. A refused "Hide a fault" takes about a second.
- I didn't try a real GPU, a real phone, another browser or a screen reader.

## 2027-01-09, at 467d5dd
This review looked where the last didn't: at a panel that has to scroll while time runs, at the belts of Spare screws, and at notices. There are three new bugs, all in the page. The code hasn't changed, so the two above still stand.

### Bugs
Places are given as above.

**1. Pause moves by itself in a scrolled panel, so a click that's meant for it can lay a belt.**
- Input: open the page at 1366 by 640, and leave time running. Click Bicycles, at (838, 265), and turn the wheel over the panel until it's at the bottom, as for reading a lesson. While Bicycles is at work, point at Pause, at (1302, 257). Click just after its lamp turns amber.
- Right answer: Bicycles is paused, and nothing else changes. Pausing a bench is one of SPEC.md's three controls, and the learner hasn't scrolled or touched anything since pointing at it.
- What it did: Pause had jumped 47 pixels up, and the click landed on "+ from Spare wheels". That belt was laid, the floor went from 59 cards to 61, and Bicycles wasn't paused. Pause jumped 9 times in 25 seconds. In 40 tries at random moments, half a second after aiming, Pause had left the pointer 11 times, and that "+" was under it in 6 of them. At 390 by 800 with Pedals touched, it had left 13 times in 40, and "from Pads" or "One why at a time" was there in 7.

**2. The belt from Spare screws to Saddles is laid right over another, and touching it often opens the hidden one.**
- Input: open the page at 1280 by 800. Stop, Start over, run 40 seconds, and Stop. Touch Spare screws, and press "+ to Saddles". A straight drag between the two does the same. Click the middle of the new belt, at (360, 436), and press "Take up the belt".
- Right answer: the click opens "Spare screws → Saddles", which is the only belt to be seen there, and that one is taken up. README.md says "Touch a belt to add or remove its cards, up to six, or to take it up."
- What it did: it opened "Screws → Saddles", and took that up, with no undo. Six screws were scrapped, and the new belt stayed. Of 16 clicks along the new belt, at y = 436 and every tenth x from 300 to 450, ten opened the hidden belt and six the new one, in no order that a learner could guess. The two look like one belt for about half their length, so the old one's bins are seen riding on the new one while the panel says "0 on bins along the belt".

**3. After a press of "Why?", the panel keeps scrolling itself back to the story.**
- Input: open the page at 390 by 664 with a touch screen, and leave time running. Tick "One why at a time", tap Pedals, at (188, 218), and tap "Why?" once. Swipe the panel back to its top, to watch the figures or reach Time study, and touch nothing more.
- Right answer: the panel stays where the learner put it. README.md says that it scrolls to the story "on a tick, a press, or a touch on another bench", and none of those happened.
- What it did: within three seconds it jumped 295 pixels down, which took the switch and the figures out of sight. It did so after each of six swipes, as "Why?" came back. At 390 by 800 it jumped 58 pixels, also six times out of six.

### For the owner to decide
- **On a phone, a notice covers what the learner needs next, for about five seconds.** At 390 by 800, when removing a card from Cogs → Cranks scraps a bin, "1 cog went for scrap." lies over "Add a card", and eight taps on that did nothing. In the ticket's case 1, "Lesson 1 is done" hides the cause just as it's given, all but "And all be".
- **On a phone, with the box clear, a touch can seem to do nothing in the panel.** At 390 by 664, Pause and the whole chain are under or below the footer, and the panel doesn't scroll to them. At 390 by 800, the footer cuts off the cause of lesson 1's chain.
- **Lesson 3 passes on a stopped line after just one "Hide a fault",** if Screws is still paused from lesson 1, and no lesson says to resume it. In three tries of three, I gave the blamed belt a card, the lesson was done, and two minutes later nothing was selling.
- **Tab can put the focus out of sight.** At 1280 by 720 under Time study, with Bicycles touched and lesson 3 open, "Hide a fault" takes the focus while it's wholly under the footer.

### What else I tried
- Some 6,300 random clicks, taps, drags, pinches, keys and waits, under both Now and Time study, at three sizes of window. None gave an error or stopped the page.
- Lesson 5, by doing just what it and the trail say. One more card, on the loop that the trail blames, sells 33.
- The middle of each of the 26 belts, where a beacon or a trail's sign goes. Each finds its own belt.
- Leaving the page and coming back, a reload, and Start over after moving the slider. The box and the slider always agreed with the floor. Losing the GPU kept the floor, which then ran on.
- Two hours of the floor's time under Time study. It still sold 9.5 a minute, and the page's heap was 7 MB.
- Enter pressed twice on the buttons that open, lay or take up a belt, and a window 5120 wide.
- I drove the built page in Chromium, with the software GPU's drawing skipped between pictures. I didn't try a real GPU, a real phone, another browser or a screen reader either.
