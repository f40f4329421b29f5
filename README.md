# For Want of a Screw

A bicycle factory where parts move only when a returning card asks for them. Every bin carries a card. When the bin is emptied, its card flies back up the belt, and only then may the supplier fill another. So each rider who buys a bicycle pulls tubes, spokes and screws through the whole floor.

    stet run     # serves it at http://127.0.0.1:8080, for a browser that has WebGPU
    stet test    # the page's tests need Chromium
    stet prove

## What you can do
- **Touch an idle bench** to light the chain of shortages behind it. Amber links lack a part, blue ones lack a card, and a red beacon marks the cause. The panel tells it as the proverb does.
- **Pause a bench,** and watch the stoppage spread.
- **Touch a belt** to add or remove its cards, up to six, or to take it up. If every card is on a bin, removing one scraps that bin.
- **Drag from bench to bench** to draw a belt, or to move one. A longer belt needs more cards. Two spare benches start with no belts.
- **Call more riders or fewer,** stop time or speed it up, and zoom in.
- **Try the five lessons.** One hides a fault for you to find.

## The rules that it keeps
These are proved, in site/src/rules, for any floor and anything that a user does to it.
- **Every finished bicycle contains exactly its list of parts,** and so does every assembly. A piece records what really went into it, and the list is written apart from the recipes.
- **Nothing is built without a card.** A bench that holds no free card, and none on the bin that it's filling, finishes nothing. Each card stands for one bin, which is never overfilled. At the shop a waiting rider does the job of a card, and each sale takes one rider from the queue.
- **Cards are conserved.** Each card of a loop is free, on a bin or on its way back. Time never changes how many a loop has. Adding or removing a card changes that loop by one, within its limits, and leaves the others alone.
- **Every link in a chain is really waiting.** Its bench isn't paused, and does nothing in the next tick. Either it holds no card, or it lacks the part that's named and has nothing that it can pick up. The chain starts at the touched bench, each link leads along its belt to whoever is holding it up, tracing always comes to an end, and the cause that it gives is true.
- **Every link follows the belt that the rule below picks.** So a chain blames a paused bench, a missing belt or a loop without cards only when, at each of its links, every belt that could end the wait leads to one of those too.

The proofs would also pass for a factory that never moved. These are only tested:
- Benches that can work do, the floor keeps up with the usual demand, and each lesson can be done.
- When a chain blames a paused bench, a missing belt or a loop without cards, its benches finish nothing until the user changes something.
- No part is lost or doubled: all that was made is on the floor, sold or scrapped.
- The picture, the words and the figures match the rules' state. The page's tests look in the picture for benches, lamps, kits, belts, bins, cards, riders, the lit chain and its beacon.
- Drawing belts, the street, and zooming.

## Which way a chain goes
Where a bench lacks several parts, the chain follows the first in its recipe. At every link, of the belts that could end the wait, it follows the first that fits:

1. A belt on which the wanted thing is on its way: a bin for a bench that lacks a part, or a returning card for one that lacks a card. Of several, it takes the one with the least way to go.
2. A belt through which the chain ends at something moving: a bench at work, or a bin or card on its way.
3. A belt through which the chain ends at a shop with no rider.
4. Any other belt that has cards.
5. A belt with no cards.

Ties go to the belt that was laid first. Moving a belt doesn't change its turn, but one that's taken up and laid again comes last.

The rule goes by the floor as it stands, and isn't a forecast: another belt may turn out to end the wait sooner. The chain is traced afresh on each frame, so stop time to study one on a busy floor.

## The code
- site/src/rules has the factory, in whole numbers. Start with belt.stet and factory.stet.
- site/src/floor gives it a place: the plan, the belts' routes, the street and the lessons.
- site/src/draw turns that into a list of rounded boxes, which one shader draws over the ground. There are no images.
- site/src/page has the page's state, the pointer and the panel.

The page uses Stet's look, tabs, toasts, icons and gestures, and the rules and buttons of extra/zoomable. It leaves out the `Zoomable` frame, since a drag from a bench has to draw a belt and the canvas has to be redrawn sharp at each scale. It has no tables, dialogs or shortcuts.
