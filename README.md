# Sorting the Shreds

This is a recycling line for a recycling center's visitors to play with. It runs in a browser, is written in Stet and is drawn by WebGPU.

Letters, bottles, cans and foil are shredded onto a conveyor, and fall toward a row of bins. You hang air jets, magnets, rotors and dividers round the stream, so that paper, plastic, glass, steel and aluminum each fly into their own bin. Each full bin makes a bale, and only a clean bale is shipped.

## Run it

Start the page, and open http://127.0.0.1:8080 in a browser that has WebGPU.

    stet run

It opens on the open day, whose line is already working. To sort a shift and have it judged:

1. Choose **Letters**. It has no machines yet, so the paper misses its bin.
2. Press **Show me a way**, which hangs an air jet. Click the jet, and press S five times to lower its power from 80 to 65.
3. Press **Run a trial**, and then **Fast forward**. After 20 seconds the result has two stars, and reads:

       Trial score: 91.4%
       15 bales shipped, and 0 refused.
       For a third star, the score has to be at least 99.0%.
       It's your new best.
       Held up in the hall: 11 g of paper.

4. Press W four times, and run another trial. It scores 100.0%, and earns all three stars.

Add your own machines from the tray, and drag a machine's knob to set its aim and its power. Click a scrap, or press N, to follow it and see what the machines can feel of it. You can also pause the line or slow it down, and open the scales to see where every gram is. Help lists the keys.

## What is proved, and what is only tested

The proofs cover the line, the machines and the figures that are worked out from them, for any arrangement and any length of play. Above all, no gram is lost, machines act on physical properties alone, and no dirty bale is accepted.

What the page does with those is only tested. That includes each button, key and drag, and all that's saved, drawn or printed. Tests look for things in the picture, and read the figures back. The page has been run only on Chromium's software GPU, so its frame rate on a real one is unknown.

A proof says nothing about a step that panics or never ends. Indexes and sums that the compiler can't prove safe are checked as the page runs. The table of materials' properties is taken as given.

These commands check it all:

    stet prove --thorough
    stet test --thorough --scripts               # needs Chromium, and about ten minutes
    stet build slow/all_day.stet && tmp/all_day  # eight hours of each shift, in about four minutes

## The rules

Each rule is given once. What's **in bold** is proved, and the rest is only tested.

### Scraps

Bottles are plastic or glass, and cans are steel or aluminum. The physics is a toy's. Scraps don't collide with each other, they pass in front of a jet, and a rotor throws wherever it's aimed.

- **Every gram of every material is kept, so what has been delivered equals what's in the shredder, loose, in the bins, in bales and shipped. Each item counts once, at its own weight, as it reaches the rollers.**
- **The shredder sets each scrap off with the next random motion, whatever it's made of.** No material gets luckier numbers than another.
- **Each loose scrap moves once in each step, unless it's freed. Its move depends only on the hall, the machines, its own motion, how much air it catches, how magnetic it is and how well it conducts. Those three come from its pieces' measurements, and never from a material's name.** Each kind of machine moves the right scraps. Shape matters too, so foil blows about like paper, and a wad falls faster than a strip.
- **A clump of stuck scraps, or a large shard of glass, breaks just when it hits something hard at more than 10 units a second.** Dividers, rotors and the bins' sides are hard, and a scrap hits only what's near it.
- No scrap gets into or through a divider, a drum, a belt or a bin's side, which each flight checks as it moves. One that's wedged jams until a machine is moved or it's freed. A machine that's put down on a scrap may let it out on either side.
- **A scrap that passes a wall, the ceiling or the return belt is put back in the same step, and the only way through the left wall is the lift's mouth.** Its place is always a valid number. Whatever misses the bins rides the lift, and comes round again.
- Deliveries wait while refused bales or tipped piles fill the shredder, and the shredder waits while 2,200 scraps are loose. "The line is full" shows just when it has had to wait in the last two seconds of the line's time.

### Freeing stuck scraps

- **A scrap that's still loose 5 minutes after it left the shredder goes straight back into it, wherever it is and whatever it's made of. Neither breaking nor the lift restarts that time. The shredder gains exactly its weight of each material, and no other scrap, bin or bale changes.** It's then cut afresh.
- **Nothing is freed in a line's first 5 minutes,** so no trial is touched.
- Show me a way's lines keep their rate for 8 hours. But freeing doesn't mend a jam, since machines that trap scraps go on to trap the next ones.

### Bins and bales

- **A bin catches only the scraps that are in it, and every one that comes down to its floor.** Working out which bin a place is in is only tested.
- **A full bin is pressed as soon as its last bale is out of the way. The bale holds just what was in the bin, and is never short of weight.**
- **A bale is accepted just when under 5% of its weight is other material. An accepted bale goes to its buyer and a refused one to the shredder, so no buyer's total ever reaches the limit.** Every bale gets to the end of its trip.
- **Each material gets its share of the 280 tiles on a bale's face, to within one tile, and so it does on a pile's.** Straps and a stamp cover some tiles, and a pile shows only as much of its face as the bin is full.

### Tip out

Tip out, or T, works at any pace, Pause included, and touches only its own tab's line. Presses that fall between the same two frames count as one.

- **It empties just the dirty bins, which are those whose pile isn't empty and has 5% or more of other material by weight. Each whole pile goes into the shredder, even if it was waiting for the press, and nothing else in the line changes.**
- A notice gives the weight that was tipped, or says that no bin is dirty. It lasts 5 seconds, or until the line starts again. It replaces the last such notice, but not the notice that a shift is done. On a narrow screen these notices show at the top, clear of the tray.

### The scales, the gauges and Streams

The figures, and "The line is full", are brought up to date four times a second.

- **Each figure on the scales is the weight in that place.**
- **A gauge has its own bin's contamination, and warns just when a bale of it would be refused. A gauge, or a refused bale's verdict, names the heaviest foreign material, or the first on the scales in a tie.**
- Streams shows where each material went in the last 5 seconds of the line's time. Its rows are in the order of the scales, and its bins in the order that they stand in.
- **Each gram counts once when a bin catches it, and stays counted when it's pressed or tipped out. It counts as Round again each time that it enters the lift or is freed. Each piece of a clump counts under its own material.** Nothing else adds to Round again, so a refused bale's ride and tipping don't. Scraps that are cut afresh count anew.
- **A material's *recovery* is the share of its row that reached its own bin, rounded down to a tenth of a percent, or "none" if the row has no weight.**
- Streams and a trial's result stand beside the hall, or under it on an upright screen, and on a phone the shift's brief makes way for them. Where there's too little room for both, the result goes above Streams, and the two scroll together. Its score is in sight at each of over a hundred sizes of window.

### Shifts

Beside the open day there are five shifts, each with its own waste, bins and kit.

- **A shift is done just when each of its bins has shipped a bale.** Except on the open day, it then gets a tick, which the browser remembers. A shift can't be lost.
- With the page's own seed, each shift can be done with its kit, even after a dirty start. None is done in 70 seconds with no machines and no tipping.
- The page keeps one line until you change shift, reload, run a trial or start over. After a change of shift or a reload, the new line has shipped no bales, and the machines and Undo stay.

### Trials

Run a trial starts the line again, empty and at 0 s. A paused line goes on at the usual pace.

- **A trial is judged at exactly 60 s of the line's time.**
- **A loose scrap is then *held up* if 20 s or more have passed since it left the shredder or last entered the lift. Breaking doesn't restart that time. In a result, each material's held-up weight is part of its row, so it lowers the recovery.** The result gives that weight, if there's any, and leaves a gap for it in the row's bar. The Streams panel leaves it out.
- **The *score* is the lowest recovery, where "none" counts as 0.0%. It's never 100.0% if a gram of a material that the shift delivers went astray or is held up.**
- **A result has one star if every bin shipped a bale, two if also no bale was refused, and three if also the score is at least 99.0%. A dirty bale counts as refused from when it's pressed.** The open day gives no stars.
- A result depends only on the shift and its machines, and not on the pace, the frame rate, earlier play, following a scrap or another tab's tipping.
- So any change to the shift's machines, from any tab, calls the trial off, even a drag of one pixel. So does tipping a pile in its own tab, which could dodge a refusal. **The trial is told of every such tipping.** A Tip out that finds no dirty bin leaves it running. The notice that a trial is off stays until it's closed or the line starts again.
- Leaving the shift, reloading, or Start over in any tab ends a trial with no result. A result stays, even after a tipping, until it's closed, the shift is left or its line starts again.

### Bests

Each shift keeps its best result, with its machines, and Put up my best brings those back.

- **A result is kept only if it has a star, beats the best and isn't Show me a way's, and never on the open day. More stars win, and then the higher score.** It's compared with the latest saved best, and a tie keeps the earlier one.
- Show me a way's machines are recognized in any order. Any other difference, even one degree of aim, makes the arrangement the visitor's own.
- **A new result never lowers a best, since the best is the highest saved result, and saving one never writes over another.** Only Start over removes one, even if tabs finish together, miss each other's results or fail to save.
- A best that was saved before held-up waste counted, or while the machines' order still mattered, keeps its stars and its score. Its machines may now get another result, and if it has three stars and 100.0%, nothing can beat it until Start over.

### Machines and Undo

- Dragging a machine from the tray hangs it in the part of the hall that's in sight. A click, a tap or a key hangs it on a free hook, with the seven usual hooks first. A press that never leaves its button is a click.
- **No more machines are put up than the kit holds, and a spare one can always be added. There's always a free hook for it, more than 9 units from every machine, where machines can be dragged, and clear of the shredder and the conveyor.**
- **The order in which machines were put up changes no flight.** Where two act on one scrap, the higher acts first. The page numbers and draws them in the order that they went up.
- **Clear, Take down, Show me a way, Put up my best and Undo lose no arrangement. What each replaces joins a queue, and Undo brings back the first in it.** Pressing on comes round to them all. A bare hall is never set aside, so it's Clear that brings one back.
- Undo's queue has no limit, and only Start over empties it. In Chromium, saving it takes about 2 ms with 100 arrangements, 5 ms with 1,000 and 40 ms with 10,000, which nearly fills the browser's storage.

### Saving, and Start over

- Each shift's machines, Undo and best are saved at every change, and tabs share them, so neither a reload nor another tab loses any. Where saving fails, they last until the page is closed or reloaded.
- **Start over happens only after a yes to its question,** and never by itself. It takes away every shift's machines, Undo, tick and best, and leaves the page as on a first visit.
- Other open tabs lose those too, but their lines run on, and can still earn a tick. Tabs hear of a Start over through the browser's storage, so where that takes nothing at all, each keeps its own unsaved work.

## Known faults

- At 667 by 375, a second tap on Start over can confirm it, and another column's digits run into a result's recoveries.
- On a phone on its side, the notice that a shift is done can cover a result.
- On a phone or a tablet, the scales open scrolled past their title.
- After a key adds a machine, the arrow keys still move the one that has the focus.
- Holding T replaces the tipped total with "No bin is dirty."
- Pressing Enter in the middle of a drag from the tray adds a machine, and the same drag then adds another.

## The code

It's all in site/src. Start with plant.stet, which takes one step of the whole line, and running.stet, which runs that on the page.

- stock.stet owns all the waste, and orders.stet says what a line has to sort. grading.stet judges a bale, and faces.stet shares out its tiles.
- flight.stet, machines.stet and surfaces.stet move a scrap. They're given its properties, and never its material.
- plant.stet and stock.stet have most of the claims. outcomes.stet says what a step has to make of a scrap, and stated.stet has the claims' own figures. Both repeat the code on purpose, so keep them apart from it.
- tally.stet counts where scraps go, history.stet keeps the last few seconds of that, and streams.stet makes the table's rows. trials.stet judges a line, and bests.stet says which result is kept.
- running.stet, workshop.stet and judging.stet hold the page's state. plans.stet is how machines and Undo are saved, and records.stet saves the bests.
- views/ has the controls, and presses.stet follows a press on the tray. picture/ draws the hall, starting from scene.stet. There are no images, since shaders cut each shape out of a quad.
- Tests that open the page are in page_tests/, with a file for each subject. The other tests are beside the code, and test_helpers/ has what they share.

The page uses Stet's look, tabs, dialog, toasts, tooltips, shortcuts, icons and data_table. It leaves out extra/zoomable, whose drag to pan would compete with dragging a machine, so on a phone the hall scrolls sideways. Undo and the notice that a trial is off aren't toasts, which could be gone before a visitor looked. A result isn't a dialog, which would hide the line and the shifts' tabs.
