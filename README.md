# For Want of a Screw

A bicycle factory where parts move only when a returning card asks for them. Every bin carries a card. When the bin is emptied, its card flies back up the belt, and only then may the supplier fill another. So each rider who buys a bicycle pulls tubes, spokes and screws through the whole floor.

    stet run     # serves it at http://127.0.0.1:8080, for a browser that has WebGPU
    stet test    # the page's tests need Chromium
    stet prove

## What you can do
- **Touch an idle bench** to light the chain of shortages behind it. Amber links lack a part, blue ones lack a card, and a red beacon marks the cause. The panel tells it as the proverb does.
- **Tick "One why at a time"** to guess each link before you see it. A touch then shows only the first link, and each press of "Why?" adds the next, and at last the cause.
- **Pause a bench,** and watch the stoppage spread.
- **Touch a belt** to add or remove its cards, up to six, or to take it up. If every card is on a bin, removing one scraps that bin.
- **Drag from bench to bench** to draw a belt, or to move one. A longer belt needs more cards. Two spare benches start with no belts.
- **Switch from Now to Time study** to find what slows the line. Every bench wears a bar of how it spent its time, and a dashed trail leads to the likely cause. Touch a bench for its shares and its trail, or a belt for how long it held back its customer. Change something, and the figures from before stay beside the new ones.
- **Call more riders or fewer,** stop time or speed it up, and zoom in.
- **Try the five lessons.** One hides a fault for you to find, provided that the shop would miss it.
- **Use a keyboard.** Tab reaches the switch, the checkbox, "Why?" and every bench. Press Enter on a bench, and its belts are buttons in the panel. Escape lets go. While the focus is on the floor, the arrows pan, and +, - and 0 zoom.

## The rules that it keeps
The proofs cover the factory and what's worked out from it. What a touch finds, and what the page draws and says, are only tested. A *loop* is a belt with its cards, and a *tick* is a sixtieth of a second.

### Proved for any floor
These are proved in site/src/rules, for anything that a user does to a floor.
- **Every finished bicycle contains exactly its list of parts,** and so does every assembly. A piece records what really went into it, and the list is written apart from the recipes.
- **Nothing is built without a card.** To finish anything, a bench needs a free card, or one on the bin that it's filling. Each card stands for one bin, which is never overfilled. At the shop a waiting rider does the job of a card, and each sale takes one rider from the queue.
- **No part is lost or doubled.** Every part that has been made is on a bench, in a bin, in a bicycle that was sold, or scrapped along with a card or a belt. There are no others, and each sale uses up one bicycle.
- **Cards are conserved.** Each card of a loop is free, on a bin or on its way back. Time never changes how many a loop has. Adding or removing a card changes that loop by one, within its limits, and leaves the others alone. Removing one scraps a bin only if every card is on one.
- **A bench that can work does,** in every tick, and spends just the set time on each pick or build. The exception is a second shop, once the first has served the last rider. The page's floor has only one.
- **Bins and cards take their belt's time.** Each starts with the whole belt to go. In every tick a bin comes one step nearer and a card two, unless the bin is at the end or queuing behind others. Nothing overtakes.
- **The user's changes do just what they say.** A new belt joins the two benches that were asked for, and starts with two free cards. One that's moved keeps its cards and bins, each the same share of the way along. No two belts join the same benches. Pausing or resuming a bench keeps its work so far, and changes nothing else.
- **Every link in a chain is really waiting.** Its bench isn't paused, and does nothing in the next tick. Either it holds no card, or it has nothing that it can pick up, and the part that's named is the first in its recipe that it lacks.
- **Every chain ends at a true cause.** It starts at the touched bench, and each link leads along its belt to whoever is holding it up.
- **Every link follows the belt that the rule below picks.** So a chain blames a paused bench, a missing belt or a loop without cards only when, at each of its links, every belt that could end the wait leads to one of those too.
- **A bin or a card that a chain says is on its way does arrive,** within its belt's time, if the user changes nothing. That needn't end the wait, since a card may come back to a paused bench.
- **A fault that a chain blames does stop it.** If it blames a paused bench, a missing belt or a loop without cards, its waiting benches finish nothing until the user changes something, however many riders come. A bench at work or a shop with no rider is only proved to be so at that moment.
- **One why at a time shows the start of the chain as it now stands,** so its links are really waiting too. Each "Why?" adds just one link, or the cause if no link is left. A link stays while it and those before it are still the chain's.
- **Only the first link comes unasked.** The cause stays hidden until it's asked for, unless the chain has no links. Once it's given, it follows the floor, so it may change to another cause with no further press.

### Proved for the page's floor
These are proved in site/src/floor.
- **The page's floor passes on the user's changes faithfully.** A new belt has two free cards, a moved one keeps its cards and bins, and removing a card scraps a bin only if it must. No change to a belt disturbs a bench, and no pause or change of demand disturbs a belt.
- **Each belt has its own route,** which was made for its two benches, and its time is the one that this route gives.
- **One person stands in the street's queue for each of the shop's riders.** Nobody is turned away while there's room, and everyone who has come is on the way, waiting, counted as turned away, or has bought a bicycle.
- **A drag is refused only if it doesn't end on a bench that fits,** and otherwise runs from the supplier to the customer.
- **A hidden fault takes all the cards of one belt,** and no others, and the shop's chain then ends at that belt. The chain is checked on every call, and if no fault is hidden then nothing changes. That one can be hidden on any belt of the opening floor is only tested.
- **A fault counts as mended from the first tick with a sale in which its belt has a card,** and a newly hidden one doesn't. That it's given every tick, and that lesson 3 goes by the latest fault, is only tested.
- **"Hide a fault" refuses only when the shop would miss no loop.** A loop is missed if, two minutes after it has lost its cards, the shop's chain ends at it.

### Proved for the time study
These are proved in site/src/study.
- **Each tick that a study observes is counted exactly once for each bench,** as its lamp shows, and a short one for the part that its chain would name. A loop's count is just the ticks in which it held back its customer. The counts are those of the last two minutes, and observing never restarts them. That it's given every tick, once, is only tested.
- **Every trail ends, and each step is true of those counts.** At each bench it takes the first of the five rules below that fits, ties included. It never names a shortage that didn't happen, or blames a loop that held nothing back. There's a trail just when the study has 30 seconds. That the study starts it at the touched bench is only tested.
- **A bench's four shares add to 100,** and each is less than a point out.
- **The study only watches.** It's given the floor to read, so the compiler lets it change nothing.

### Where the proofs stop
- They take the recipes, the list of parts, the times, the speeds and the limits as they're written. They check only that the recipes and the list agree.
- They follow a bench a tick at a time, and don't say that a whole floor goes on selling.
- They say nothing about a call that panics, or stops with an error. The code in site/src/rules is proved not to panic, short of a counter passing 2^56 or the stack or memory running out. But it's checked at run time that the bench or belt which it's asked about exists, and that a belt which it's asked to lay fits. The rest of the code isn't proved never to panic.
- None of the project's functions is assumed to return. But some claims use the same helpers as the code that they check, so a slip in one of these could go unseen: `could_bring` and `far_end` for a chain, `Story.links` for one why at a time, `Route.ticks` for a belt's time, `Stroke.target` for where a drag ends, and `without_cards`, which skips the two minutes, for a fault.
- A study's claims assume that its counts were made on the belts that the floor has now. That rests on its beginning afresh after a change, which is only tested.

### Only tested
- The floor keeps up with the usual demand, any floor sells again once it's whole and each loop has a card, and a bench with several customers serves them in turn.
- Each lesson can be done, and isn't passed by the near misses that were tried.
- The picture, the words and the figures match the rules' state, and each control changes the thing that it names. The page's tests look in the picture for benches, lamps, kits, belts, bins, cards, riders, the lit chain and its beacon, and the trail and its sign.
- A touch finds the name, the bar or the uppermost track that's under it, and the belts of the "+" buttons and their waiting bins keep clear of the others.
- The panel holds still while time runs, and scrolls to the story only when it should.
- With one why at a time, the page shows no more than was asked for, and begins again when it should. A hidden cause passes no lesson, and asking why leaves the floor and the study alone. "Why?" keeps the focus, and stays in sight on a phone.
- When a study begins afresh, and which earlier one is kept. Its four figures, how long a rider waited, and the rounding of a step's share or a belt's.
- Names and bars are legible on a phone 390 wide, and don't overlap.
- The line that a route takes, how long it is, and that it runs under no bench.
- How often riders come and where they walk, zooming, and the keys.

## What a touch finds
A touch chooses what the learner sees under their finger. Anywhere on a name, or on a bar that's shown, it chooses that bench, at any size and zoom, whatever lies under it. A drag may begin or end there too, and the wheel and a pinch work there as they do on the floor.

Where belts overlap, a touch opens the one whose track is drawn on top, which is the one that was laid last. Moving a belt doesn't bring it to the top. A touch that just misses a bench or a track still finds it.

A belt that's laid by its "+" button follows a set path, and comes to its customer at a place of its own. It may cross the plan's other belts, but otherwise keeps clear of them as far as the floor has room, and its waiting bins cover no others.

## Which way a chain goes
Where a bench lacks several parts, the chain follows the first in its recipe. At every link, of the belts that could end the wait, it follows the first that fits:

1. A belt on which the wanted thing is on its way: a bin for a bench that lacks a part, or a returning card for one that lacks a card. Of several, it takes the one with the least way to go.
2. A belt through which the chain ends at something moving: a bench at work, or a bin or card on its way.
3. A belt through which the chain ends at a shop with no rider.
4. Any other belt that has cards.
5. A belt with no cards.

Ties go to the belt that was laid first. Moving a belt doesn't change its turn, but one that's taken up and laid again comes last.

The rule goes by the floor as it stands, and isn't a forecast: another belt may turn out to end the wait sooner. The chain is traced afresh on each frame, so stop time to study one on a busy floor.

## One why at a time
The checkbox is under Now. It's clear on opening, and Start over leaves it as it is. Time study doesn't show it, and tells its trail whole.

While it's ticked, a chain starts at its first link, on the floor and in the panel. A link lights its own bench and belt, and the next bench stays dim until its turn. The press after the last link gives the cause, with its beacon and any "Go to that belt", and "Why?" goes. Until then the chain passes neither lesson 1 nor lesson 2. A chain with no links is told at once.

Touching any bench, or ticking the box, begins again at the first link, and clearing the box shows the whole chain. After a visit to Time study, the story goes on from where it was, as far as that's still true. Asking why changes nothing on the floor, and doesn't restart the study.

Time goes on while the learner thinks, so the chain may change, and a link that's shown has to be really waiting:
- The links that were shown stay, up to the first where the chain now has another bench or another want. That one goes, with those after it, and they have to be asked for again even if they come back. The chain's first link is always shown.
- A hidden cause stays hidden when the chain grows shorter, so long as it has a link.
- A cause that has been given is kept up to date, until the chain has a link that wasn't shown. Then "Why?" comes back.
- If "Why?" goes while it has the focus, it gets that back when it returns, unless the learner has moved on. That doesn't scroll the panel.

So on a busy floor a story seldom lasts long, and it helps to stop time. In a short window, the panel scrolls to the story on a tick, a press of "Why?", or a touch on another bench, and at no other time.

## The panel holds still
The panel never scrolls by itself. However it's scrolled, Pause, the belts' buttons and everything above them stay put until the learner acts, under both Now and Time study. Only what lies below a chain's or a trail's first line may move, and the lessons are there too. So a chain that grows shorter in a scrolled panel leaves a blank, until the learner scrolls back or turns to something else.

## Finding the fault
Lesson 3 is done at the first sale that's made while the belt of the latest hidden fault has a card. So a bench that's still paused, or an earlier fault, may have to be seen to as well. While that belt has a card and the lesson isn't done, the lesson says so, and points to the Shop.

## The time study
A chain explains a stopped line, and the study explains a slow one. It covers the floor's last two minutes, or as much as it has seen, and runs under both Now and Time study.

It begins afresh on opening, on Start over, after a fault is hidden, and when a card, a belt, a pause or the demand changes. Nothing else restarts it, so neither does a refused drag, or a belt that's laid again along the very same line. The minutes that are skipped on opening, or to hide a fault, belong to no study.

Each tick counts, for each bench, as its lamp shows when the tick ends: at work, short, no card (at the Shop, no rider) or paused. A short tick goes to the part that its chain would name. A loop *holds back* its customer when that bench is short of its part, and the supplier has none of that loop's cards, free or on a bin being filled.

The figures are the study's length, sales a minute, the average of the parts in bins, and the average wait of the riders who were served during it. A wait runs from joining the queue, even if that was before the study began. Beside them are those of the last earlier study that reached 30 seconds, until Start over. A figure with nothing to go on is a dash.

### Which way a trail goes
A trail is a rule of thumb. It says where to look first, and doesn't promise that a change there will sell more. Its benches needn't be waiting now, and it passes no lesson, so lessons 1 and 2 have to be finished under Now. It needs 30 seconds of study. It starts at the touched bench, or else at the Shop, whose trail stays while a belt is touched. At each bench it takes the first rule that fits:

1. The bench is paused. End there.
2. It was short for under a tenth of the study. End there: it's a bottleneck if it worked nine tenths or more, and otherwise it keeps up.
3. Take the part that it was short of longest, with ties by recipe order. If no belt brings that, end there.
4. A loop held it back for at least a tenth of that shortage, and for longer than the loop's supplier was short or paused. End at that loop, which needs more cards or a shorter belt. Of several, take the one that held it back longest.
5. Go to that part's supplier. Of several, take the one that was short longest, then the one that worked longest.

Other ties go to the belt that was laid first. The rules go by ticks, and not by the rounded percents that are shown.

## Limits
- **The floor isn't kept.** A reload loses a learner's belts, cards, studies and passed lessons. "Start over" and "Take up the belt" act at once, with no undo.
- **A dragged belt goes where it's drawn, so it can hide another,** or lie where a "+" button will lay one. The buttons of the hidden belt's benches still reach it.
- **Long queues can meet.** If cards are added to both of two belts that cross or run side by side, the bins at the backs of their queues may overlap.
- **A keyboard can't shape a belt.** It can lay any belt, but only along the usual path.
- **On a phone, a notice can briefly cover a control.**
- **In a short window, the footer can cover the chain or the focused button.** Scrolling the panel brings it back.
- **A pick doesn't stay with the bin that it began on.** If a belt that was laid earlier delivers partway through, the bench takes that piece instead, in the time that's left. That's about one pick in sixty, and the piece in flight is seen to swap.

## The code
- site/src/rules has the factory, in whole numbers. Start with belt.stet and factory.stet. over_time.stet has the proofs that span many ticks, and story.stet tells a chain one why at a time.
- site/src/floor gives it a place: the plan, the belts' routes, the street and the lessons.
- site/src/study has the time study: its counts, its trail and its shares.
- site/src/draw turns that into a list of rounded boxes, which one shader draws over the ground. There are no images.
- site/src/page has the page's state, the pointer and the panel.
- proofs/found has the proofs that took a long search. `stet prove` keeps it up to date.

The page uses Stet's look, tabs, toasts, icons and gestures, extra/data_table for the study's figures, and the rules and buttons of extra/zoomable. It leaves out the `Zoomable` frame, since a drag from a bench has to draw a belt and the canvas has to be redrawn sharp at each scale. It leaves out the shortcuts widget too, since Escape is its only command, and the other keys come from gestures. It has no dialogs.
