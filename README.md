# For Want of a Screw

This is a bicycle factory, drawn in the browser, for people who are learning factory work. It shows how cards pull parts through a line, and how to trace any stoppage to its one missing piece.

Every bin of parts carries a card. When the bin is emptied, its card flies back up the belt, and only then may the supplier fill another. So each rider who buys a bicycle pulls tubes, spokes and screws through the whole floor.

## Trace a stoppage
Run this in the project's folder, and open http://127.0.0.1:8080 in a browser that has WebGPU.

    stet run

1. Press **Stop**, and then **Start over**, so that you begin with no parts on the floor.
2. Touch the bench named **Screws**, and press **Pause**.
3. Press **Fast**, and wait for 15 seconds or more. The stoppage spreads, and riders queue at the Shop.
4. Touch the **Shop**. The chain of shortages behind it lights up, and the panel says:

       For want of a bicycle, the rider waits.
       For want of a crank, the bicycle waits.
       For want of a pedal, the crank waits.
       For want of a screw, the pedal waits.
       And all because the screw bench is paused.

5. Touch **Screws** and press **Resume**, and bicycles soon begin to sell.

That passes the first of the five lessons in the panel, and the other four go on from there. You can zoom in at any time, and Run brings time back to its usual speed.

## The rules
A *loop* is a belt with its cards, and a *tick* is a sixtieth of a second.

### The factory
- **Every bicycle contains exactly its list of parts,** and so does every assembly.
- **Nothing is built without a card.** A bench needs a free card, or one on the bin that it's filling. Each card stands for one bin, which is never overfilled.
- **At the Shop, a waiting rider does the job of a card.** Each sale takes one rider and one bicycle. Nobody is turned away while the queue has room, and everyone who has come is on the way, waiting, counted as turned away, or has bought a bicycle.
- **No part is lost or doubled.** Each one that has been made is on a bench, in a bin, in a bicycle that was sold, or scrapped along with a card or a belt.
- **Cards are conserved.** Each is free, on a bin or on its way back, and only the learner changes how many a loop has.
- **A bench that can work does,** in every tick, and spends just the set time on each pick or build.
- **Bins and cards take their belt's time,** which comes from its route. Each starts with the whole belt to go. In every tick a bin comes one step nearer and a card two, unless the bin is at the end or queuing. Nothing overtakes.

### Changing the floor
Each of these changes only the bench, the belt or the demand that it names.
- **Touch a bench to pause or resume it.** It keeps its work so far.
- **Touch a belt to add or remove a card,** up to six, or to take the belt up. Removing a card scraps a bin only if every card is on one.
- **Drag from bench to bench to lay a belt,** which starts with two free cards. It runs from the supplier to the customer, and a drag is refused only if it doesn't end on a bench that fits. No two belts join the same benches, so a second drag moves the first belt, which keeps its cards and its bins, each the same share of the way along.
- **Slide the riders** to call more or fewer.

Two spare benches start with no belts, and a longer belt needs more cards. A bench's "+" button lays a belt along a set path, which reaches the customer at a place of its own. It may cross the plan's other belts, but otherwise keeps clear of them as far as the floor has room, and its waiting bins cover no others.

### The chain
Under Now, touching an idle bench lights its chain. Amber links lack a part, blue ones lack a card, and a red beacon marks the cause.
- **Every link is really waiting.** Its bench isn't paused, and does nothing in the next tick. Either it holds no card, or it has nothing that it can pick up, and then the link names the first part in its recipe that it lacks.
- **Every chain ends at a true cause.** It starts at the touched bench, and each link leads along its belt to whoever is holding it up.
- **A bin or a card that's said to be on its way does arrive** within its belt's time, if the learner changes nothing. That needn't end the wait, since a card may come back to a paused bench.
- **A fault that's blamed does stop the chain.** A fault here is a paused bench, a missing belt or a loop without cards. The chain's waiting benches then finish nothing until the learner changes something, however many riders come.

Of the belts that could end a wait, a link follows the first that fits:

1. A belt on which the wanted bin or card is on its way. Of several, it takes the one with the least way to go.
2. A belt through which the chain ends at something moving: a bench at work, or a bin or card on its way.
3. A belt through which the chain ends at a shop with no rider.
4. Any other belt that has cards.
5. A belt with no cards.

Ties go to the belt that was laid first. Moving a belt doesn't change its place in that order, but one that's taken up and laid again comes last.

So a chain blames a fault only when, at each link, every belt that could end the wait leads to a fault too. The choice isn't a forecast, and another belt may end the wait sooner. A chain is traced afresh on each frame, so on a busy floor it seldom lasts long, and it helps to press Stop.

### One why at a time
This checkbox is shown only under Now, and lets a learner guess each link before seeing it. It's clear on opening, and Start over doesn't clear it.
- **Only the first link comes unasked.** Each press of "Why?" adds one link, and the press after the last link gives the cause. A chain with no links is told at once.
- **What's shown is the start of the chain as it now stands.** The links stay up to the first where the chain now has another bench or another want. The rest go, and have to be asked for again even if they come back, except that the first link is always shown.
- **A hidden cause stays hidden** when the chain grows shorter, so long as it has a link. One that has been given follows the floor, with no further press, until the chain has a link that wasn't shown.

A link lights its own bench and belt, and the next bench stays dim until its turn. The beacon and any "Go to that belt" come with the cause, and "Why?" is there only while the cause is hidden. If it goes while it has the focus, it gets that back when it returns, unless the learner has moved on.

Touching any bench, or ticking the box, begins again at the first link, and clearing the box shows the whole chain. After a visit to Time study, the story goes on from where it was, as far as that's still true.

### The time study
A chain explains a stopped line, and the study explains a slow one. Under Time study, every bench wears a bar of how it spent its time. Touch a bench for its shares, or a belt for how long it held back its customer.
- **Each tick counts once for each bench,** as its lamp shows when the tick ends: at work, short, no card (at the Shop, no rider) or paused. A short tick goes to the part that its chain would name.
- **A loop holds back its customer** in the ticks when that bench is short of its part, and the supplier has none of that loop's cards, free or on a bin being filled.
- **The counts cover the last two minutes,** or as much as the study has seen.
- **A bench's four shares add to 100,** and each is less than a point out.

The study runs under both Now and Time study. It begins afresh on opening, on Start over, after a fault is hidden, and when a card, a belt, a pause or the demand changes. Nothing else restarts it, not even a belt that's laid again along the very same line. The minutes that are skipped on opening, or to hide a fault, belong to no study.

Its figures are its length, sales a minute, the average of the parts in bins, and the average wait of the riders who were served during it. A wait runs from joining the queue, even if that was before the study began. Beside them are the figures of the last earlier study that reached 30 seconds, until Start over. A figure with nothing to go on is a dash.

### The trail
Once the study has 30 seconds, a dashed trail leads to the likely cause, and is always told whole. It starts at the touched bench, or else at the Shop, even while a belt is touched. At each bench it takes the first rule that fits:

1. The bench is paused. End there.
2. It was short for under a tenth of the study. End there: it's a bottleneck if it worked nine tenths or more, and otherwise it keeps up.
3. Take the part that it was short of longest, with ties by recipe order. If no belt brings that, end there.
4. A loop held it back for at least a tenth of that shortage, and for longer than the loop's supplier was short or paused. End at that loop, which needs more cards or a shorter belt. Of several, take the one that held it back longest.
5. Go to that part's supplier. Of several, take the one that was short longest, then the one that worked longest.

Other ties go to the belt that was laid first, and the rules go by ticks, and not by the rounded percents. A trail only says where to look first. Its benches needn't be waiting now, and a change there may not sell more.

### The lessons
Lessons 1 and 2 are passed only under Now, by a chain whose cause is shown.

In lesson 3, "Hide a fault" takes all the cards of one belt, and no others, and skips two minutes. It picks a loop that the Shop would miss, which is one where the Shop's chain then ends. If there's none, it refuses and changes nothing.

The fault is mended by the first sale that's made while its belt has a card, and lesson 3 is done when the latest fault is mended. So a bench that's still paused, or an earlier fault, may have to be seen to as well. While that belt has a card and the lesson isn't done, the lesson says so, and points to the Shop.

### Touches, keys and the panel
**A touch chooses what the learner sees under their finger.** Anywhere on a name, or on a bar that's shown, it chooses that bench, at any size and zoom. A drag may begin or end there too, and the wheel and a pinch zoom there as they do on the floor. Where belts overlap, a touch opens the one on top, which is the last in the order of laying. A touch that just misses a bench or a track still finds it.

**A keyboard works too.** Tab reaches the switch, the checkbox, "Why?" and every bench. Press Enter on a bench, and its belts are buttons in the panel. Escape lets go. While the focus is on the floor, the arrows pan, and +, - and 0 zoom.

**The panel holds still.** However it's scrolled, Pause, the belts' buttons and everything above them stay put until the learner acts. Only what lies below a chain's or a trail's first line may move, and that includes the lessons. So a chain that grows shorter in a scrolled panel leaves a blank, until the learner scrolls back or turns to something else. The page scrolls the panel only to show a story that's told one why at a time, when the box is ticked, "Why?" is pressed or another bench is touched.

## What is proved, and what is only tested
    stet prove   # proves the claims
    stet test    # runs the tests, and needs Chromium

### Proved
The proofs hold whatever a learner does. They cover the factory and what's worked out from it, and not the page.
- All seven rules of the factory are proved. A piece records what really went into it, and the list of parts is written apart from the recipes. One person stands in the street for each of the Shop's riders, and each belt has its own route.
- What a pause, a card or a belt does to the floor is proved, and so is when a drag is refused. A change of demand is proved to disturb no bench or belt.
- The chain's four rules are proved, and so is its choice of belt, ties included.
- The three rules of one why at a time are proved, for each press and each change of the chain.
- The study's four rules are proved, for the ticks that it's given. It only watches, since the compiler lets it change nothing on the floor.
- There's a trail just when the study has 30 seconds. Every trail ends, and follows its five rules, ties included. It never names a shortage that didn't happen, or blames a loop that held nothing back.
- What "Hide a fault" takes, and when it refuses, are proved. That the Shop's chain ends at that belt is checked on every call. A new fault isn't mended, and the rule for mending it is proved for each tick that it's given.

### Where the proofs stop
- They take the recipes, the list of parts, the times, the speeds and the limits as they're written. They check only that the recipes and the list agree.
- They follow a bench a tick at a time, and don't say that a whole floor goes on selling. A chain's cause that's a bench at work, or a shop with no rider, is only proved to be so at that moment.
- On a floor with two shops, the second doesn't work once the first has served the last rider. The page's floor has only one.
- They say nothing about a call that panics, or stops with an error. The code in site/src/rules is proved not to panic, short of a counter passing 2^56 or the stack or memory running out. But it's checked at run time that the bench or belt which it's asked about exists, and that a belt which it's asked to lay fits. The rest of the code isn't proved never to panic.
- None of the project's functions is assumed to return. But some claims use the same helpers as the code that they check, so a slip in one of these could go unseen: `could_bring` and `far_end` for a chain, `Story.links` for one why at a time, `Route.ticks` for a belt's time, `Stroke.target` and `Touch.bench` for where a drag ends, and `without_cards`, which skips the two minutes, for a fault.
- A study's claims assume that its counts were made on the belts that the floor has now. That rests on its beginning afresh, which is only tested.

### Only tested
Every other rule above is only tested, and so are these.
- The floor keeps up with the usual demand, any floor sells again once it's whole and each loop has a card, and a bench with several customers serves them in turn.
- Each lesson can be done, and isn't passed by the near misses that were tried. A fault can be hidden on any belt of the opening floor.
- The page gives every tick, once, to the study and to the latest fault, and starts a trail at the right bench. It shows no more of a chain than was asked for, and asking why changes nothing on the floor.
- The picture, the words and the figures match the floor, and each control changes the thing that it names. The tests look in the picture for benches, lamps, kits, belts, bins, cards, riders, the lit chain and its beacon, and the trail and its sign.
- On a phone 390 wide, names and bars are legible and don't overlap, and "Why?" keeps the focus and stays in sight.
- A route runs under no bench. Its line and its length are only tested too, as are how often riders come, where they walk, and the rounding of a step's share or a belt's.

## Limits
- **The floor isn't kept.** A reload loses a learner's belts, cards, studies and passed lessons. "Start over" and "Take up the belt" act at once, with no undo.
- **A dragged belt goes where it's drawn, so it can hide another,** or lie where a "+" button will lay one. The buttons of the hidden belt's benches still reach it.
- **Long queues can meet.** If cards are added to both of two belts that cross or run side by side, the bins at the backs of their queues may overlap.
- **A keyboard can't shape a belt.** It can lay any belt, but only along the usual path.
- **On a phone, a notice can briefly cover a control.**
- **In a short window, the footer can cover the chain or the focused button.** Scrolling the panel brings it back.
- **A pick doesn't stay with the bin that it began on.** If a belt that was laid earlier delivers partway through, the bench takes that piece instead, in the time that's left. That's about one pick in sixty, and the piece in flight is seen to swap.

## The code
- site/src/rules has the factory, in whole numbers. Start with belt.stet and factory.stet. chain.stet traces a chain, story.stet tells it one why at a time, and over_time.stet has the proofs that span many ticks.
- site/src/floor gives the factory a place and a clock. It has the plan, the routes, the street, the lessons and the hidden fault, and touch.stet decides what a touch finds.
- site/src/study has the time study's counts, its trail and its shares.
- site/src/draw turns all that into a list of rounded boxes, which one shader draws over the ground. There are no images.
- site/src/page has the page's state, the camera, the pointer and the panel. stillness.stet explains how the panel holds still.
- site/src/testing has the helpers that tests share: floors to start from, and ways to act on the page, read it and look at it.
- proofs/found has the proofs that took a long search, and `stet prove` keeps it up to date.

The page uses Stet's look, tabs, toasts, icons and gestures, extra/data_table for the study's figures, and the rules and buttons of extra/zoomable. It leaves out the `Zoomable` frame, since a drag from a bench has to draw a belt and the canvas has to be redrawn sharp at each scale. It leaves out the shortcuts widget too, since Escape is its only command, and the other keys come from gestures.
