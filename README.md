# Sorting the Shreds

A recycling line in the browser, written in Stet and drawn by WebGPU. Letters, cans, bottles and foil are shredded onto a conveyor, and fall toward a row of bins. Hang air jets, magnets, rotors and dividers round the stream, so that each material flies into its own.

Shape matters: foil blows about like paper, and a wad falls faster than a strip. Some scraps are stuck together until they hit something hard. A full bin is pressed into a bale whose face shows its mixture. A clean bale is shipped, a dirty one goes back to the shredder, and whatever misses the bins rides round again.

- Drag a machine from the tray into the part of the hall that's in sight, or click it to hang it on a free hook. Drag its knob to set its aim and its power. Help lists the keys.
- Undo brings back what Clear, Take down or Show me a way replaced. Press it again for earlier arrangements, and it comes round to the latest. It outlasts a reload, and tabs share it.
- Start over clears the screen for the next visitor. It asks first, and then takes away every shift's machines, Undo, ticks and best, and leaves the page as on a first visit. Other open tabs lose those too, and their lines run on. Nothing starts over by itself.
- Play on the open day, where the line is already working, or take on five shifts. Each has its own waste, bins and kit, and is done when every bin has shipped a bale. The browser remembers which you've done, and the machines that are up in each.
- Press Tip out, or T, to send every dirty pile straight back to the shredder.
- Click a scrap, or press N, to follow it and to see what the machines can feel of it.
- Pause, slow the line down or hurry it, and open the scales to see where every gram is.
- Open Streams to see where each material goes, and run a trial to earn up to three stars on a shift.

To run it and check it:

    stet run                        # serves it at http://127.0.0.1:8080
    stet prove --thorough
    stet test --thorough --scripts  # needs Chromium
    stet build slow/all_day.stet && tmp/all_day  # eight hours of each shift, in about four minutes

## Freeing stuck scraps

**A scrap that's still loose 5 minutes after it left the shredder goes straight back into it,** wherever it is and whatever it's made of. Neither breaking nor the lift restarts that time, so the rule also takes a scrap that rides round and round without landing. It's then cut afresh, as a refused bale is. Streams counts it as Round again, once, and it counts anew when it lands. Nothing is freed in a line's first 5 minutes, so no trial is touched. The rule doesn't mend a jam: machines that trap scraps go on to trap the next ones.

## Tip out

**Tip out** empties every dirty bin at once. A bin is dirty if its pile isn't empty, and 5% or more of its weight is other material at that moment. The whole pile goes straight into the shredder, even if it's full and waiting for the press, and deliveries wait for it as they do for a refused bale. A clean pile stays, and so does every bale. A notice gives the total or says that no bin is dirty, and replaces the last such notice. It works at any pace, Pause included, and touches only this tab's line.

**Tipping a pile calls a trial off,** with a notice. The ticket for Tip out doesn't mention trials, but a result has to depend only on the shift and its machines, and tipping could earn a star by getting rid of a pile before it's refused. A press that finds no dirty bin leaves the trial running, and a result that's already shown stays.

## Streams, trials and bests

**Streams** shows where each material went in the last 5 seconds of the line's time. A scrap counts when a bin catches it, and as Round again each time that it enters the lift or is freed. Each piece of a clump counts under its own material. A refused bale's ride doesn't count, and nor does tipping, but their scraps count anew once they're shredded. What a bin had caught stays counted. A material's *recovery* is the share of its row that reached its own bin, rounded down to a tenth of a percent, or "none" if the row has no weight. A gauge, and a refused bale's verdict, name the heaviest foreign material. Ties go by the order of the scales.

**Run a trial** starts the line again, empty and at 0 s, and judges it at exactly 60 s of its own time. A paused line goes on at the usual pace. Any change to the shift's machines, from any tab, calls the trial off with a notice, and so does tipping a pile in its own tab. Leaving the shift, reloading, or Start over in any tab ends it with no result. A result stays until it's closed, the shift is left or its line starts again.

**Waste that never lands counts against a trial.** At 60 s, a loose scrap is *held up* if 20 s or more have passed since it left the shredder or last entered the lift. Breaking doesn't restart that time, and each piece of a clump counts under its own material. In a result, a recovery is what reached its own bin, as a share of its row and its held-up weight together, and is "none" only if both are empty. The result gives each material's held-up weight, if it has any, and leaves a gap for it in the row's bar. The Streams panel leaves held-up waste out, and a best that was saved before this rule keeps its stars and its score.

A result's *score* is the lowest recovery, where "none" counts as 0.0%. Except on the open day, it gives stars:

1. Every bin shipped a bale.
2. Also, no bale was refused. A dirty one counts from when it's pressed.
3. Also, the score is at least 99.0%.

**Each shift keeps its best** starred result, with its machines. More stars win, and then the higher score, and a tie keeps the earlier one. Put up my best brings back its machines, and Undo brings back those that they replaced. Bests outlast a reload, and tabs share them. Where saving fails, they last until the page is closed or reloaded. Only Start over lowers or removes one.

A trial of exactly Show me a way's arrangement isn't kept. That's the limit of the check: any difference, even one degree of aim, makes the arrangement the visitor's own. The order in which the same machines were put up isn't a difference.

## The rules

The rules below are proved, for any arrangement of machines and any length of play, except where one says otherwise. They share two limits:

- The proofs are about the line, the machines and the figures that are worked out from them. **What the page does with those is only tested:** that each button, key and drag does the right thing to the right line, and all that's saved, drawn or printed. It's also only tested that the page keeps one line until you change shift, run a trial or start over.
- A proof says nothing about a step that panics or never ends. Indexes and sums that the compiler can't prove safe are checked as the page runs.

### The line

- **Every gram of every material is kept.** What has been delivered equals what's in the shredder, loose, in the bins, in bales and shipped. Each item counts once, at its own weight, as it reaches the rollers.
- **Machines act on physical properties alone.** Every loose scrap moves once in each step, unless it's freed. Its move depends only on the hall, the machines, its own motion, and how much air it catches, how magnetic it is and how well it conducts. Those three come from its pieces' measurements, and never from a material's name. That the forces are sensible is only tested.
- **The shredder sorts nothing.** Each scrap sets off with the next random motion, whatever it's made of. That no material gets luckier numbers than another is only tested.
- **Scraps stay stuck until they hit something hard.** A clump or a large shard breaks just when it moves into metal at more than 10 units a second. Which things are metal, and which are near enough to hit, are only tested.
- **No scrap leaves the hall,** because one that passes a wall, the ceiling or the return belt is put back in the same step. The only way through the left wall is by the lift's mouth. That a scrap's place is always a valid number is only tested.
- **A bin catches only the scraps that are in it,** and every one that comes down to its floor. Working out which bin a place is in, and that a bin's sides hold, are only tested.
- **No scrap stays loose for 5 minutes.** Freeing takes just the scraps whose time is up, and goes by nothing else. The shredder gains exactly their weight of each material, and so does Round again. No bin or bale changes, and nothing is freed in a line's first 5 minutes. That Show me a way's lines then keep their rate for 8 hours is only tested.
- **A full bin is pressed** as soon as its last bale is out of the way. The bale holds just what was in the bin, and is never short of weight.
- **A bale is accepted just when under 5% of its weight is other material.** An accepted bale goes to its buyer and a refused one to the shredder, so no buyer's total ever reaches the limit. That every bale gets to the end of its trip is only tested.
- **Tipping loses no gram of any material, and makes none.** It empties just the dirty bins, and the shredder gains exactly what they held, which is the total for the notice. Nothing else in the line changes, so clean piles, bales and Streams stay as they were.

### The figures

- **A bale's face is true.** Of its 280 tiles, each material gets its share of the weight, to within one tile. Straps and a stamp cover some of them. A pile has a true face too, but shows only as much of it as the bin is full.
- **The scales and the gauges are true.** Each figure on the scales is the weight in that place. A gauge has its own bin's contamination, and warns just when a bale of it would be refused. A gauge or a verdict names the heaviest foreign material, or the first on the scales in a tie.
- **A shift is done just when each of its bins has shipped a bale.**
- **Streams counts every caught gram once.** Since the line started, a bin's count of each material is what it holds, has pressed and has had tipped out. A scrap counts as Round again each time that it enters the lift or is freed. A recovery is the row's true share, rounded down, so it's never 100.0% if a gram went astray. That the panel looks back just 5 seconds, and that nothing else adds to Round again, are only tested.

### Trials and bests

- **A trial is judged at exactly 60 s, and at no other time.** Its score is the lowest recovery, and its stars follow the three rules above. That a trial starts on an empty line, gets its result and is called off when it should be is only tested, though it's proved that the trial is told of every tipping.
- **A result is never 100.0% if a gram of a material that the shift delivers went astray or is held up.** Each row counts just the loose scraps that have gone 20 s without a new lap, and only the lift begins one.
- **The order in which machines were put up changes no flight,** and so no result.
- **A result is kept only if it has a star, beats the best and isn't Show me a way's,** and never on the open day. That it's compared with the latest saved best, and that Show me a way's machines are recognized in another order, are only tested.
- **A new result never lowers a best.** The best is the highest of a shift's saved results, and saving one never writes over another. Which of two that tie is shown, and that only Start over removes them, are only tested.

### Machines

- **No more machines are put up than the kit holds,** and a spare one can always be added.
- **A machine that's added by a click, a tap or a key never hides another.** It's proved that there's always a free hook, more than 9 units from every machine, where machines can be dragged, and clear of the shredder and the conveyor. That a click, a tap or a key uses a hook, and the seven usual ones first, is only tested, and so is that a press that never leaves its button is a click.
- **Clear, Take down, Show me a way and Undo lose no arrangement.** What each replaces joins a queue, and Undo brings back the first in it. Three things are only tested: that the queue survives being saved and read back, which happens at every change; that pressing on comes round to them all; and that only Start over empties it.
- **Start over happens only after a yes** to its question. What it then takes away is only tested.

### Only tested

- The motion: that each kind of machine moves the right scraps, that shape changes a flight, and that a missed scrap comes round again. The table of materials' properties is taken as given by the proofs.
- That no scrap gets into or through a divider, a drum, a belt or a bin's side. Each flight checks its own move, and generated layouts test that check. A machine that's put down on a scrap may let it out on either side.
- That the machines and Undo's queue are saved after each change, and shared between tabs, so that neither a reload nor another tab loses an arrangement. Where saving fails, both work until the page is closed or reloaded.
- That a trial's result depends on nothing but the shift and its machines. It's tried at each pace, at three frame rates, after other play, while scraps are followed, after a Tip out that found nothing and while another tab tips.
- That only Start over lowers or removes a saved best. It's tried with tabs that finish together, that missed another's result, and that have failed to save.
- That "The line is full" shows just when the limit of 2,200 loose scraps has held the shredder up in the last two seconds of the line's time. Like the gauges, it's brought up to date four times a second.
- That each shift can be done with its kit, even after a dirty start, and that none is done in 70 seconds with no machines and no tipping. These use the page's own seed.
- All that the page draws or prints. Page tests look in the picture for scraps, arcs, goods, machines, piles, stamps and sparks, read the stacked bales tile by tile, and read back the gauges, the scales, Streams and a trial's result. They check that a result's score is in sight at over a hundred sizes of window.

It has been run only on Chromium's software GPU, so its frame rate on a real one is unknown.

## Choices that the brief left open

- Bottles are plastic or glass, and cans are steel or aluminum, which makes five materials with paper.
- The physics is a toy's. Scraps don't collide with each other, they pass in front of a jet, and a rotor throws wherever it's aimed. A scrap that's wedged between two things jams until one is moved, or it's freed. Large shards of glass break too.
- Where two machines act on one scrap, the higher acts first. The page numbers and draws them in the order that they went up. A best that was saved when the order still mattered may now get another result from its machines, and keeps its stars and its score.
- A shift can't be lost. While refused bales fill the shredder, deliveries wait, and while 2,200 scraps are loose, the shredder does.
- Going to another shift, or reloading, starts the line over with no bales shipped. The machines and Undo stay.
- Undo's queue has no limit, and it's saved with each move of a machine. In Chromium that takes about 2 ms with 100 arrangements set aside, 5 ms with 1,000 and 40 ms with 10,000, which nearly fills the browser's storage. Start over empties it.
- After Start over, another tab's line can still earn a tick, if it goes on to finish its shift. Tabs hear of a Start over through the browser's storage, so where that takes nothing at all, each keeps its own unsaved work.
- Streams has its rows in the order of the scales, and its bins in the order that they stand in. It's brought up to date four times a second. It and a result stand beside the hall, or under it on an upright screen, and on a phone the shift's brief makes way for them. Where there's too little room for both, a result goes above Streams, and the two scroll together.
- Tip out's notice lasts 5 seconds, and goes sooner if the line starts again. It doesn't replace the notice that a shift is done. Presses that fall between the same two frames count as one. On a narrow screen, toasts show at the top, so that they don't cover the tray.
- The notice that a trial is off stays until it's closed or the line starts again, since the change may have come while its tab was hidden. A press that drags a machine by even a pixel is a change.
- Undo never sets a bare hall aside, so if Put up my best replaced nothing, it's Clear that brings that back.

## The code

It's all in site/src. Start with plant.stet, which takes one step of the whole line.

- stock.stet owns all the waste. It and plant.stet have most of the claims, and outcomes.stet says what a step has to make of a scrap. grading.stet judges a bale, and faces.stet shares out its tiles.
- flight.stet, machines.stet and surfaces.stet move a scrap. They're given its properties, and never its material.
- tally.stet counts where scraps go, and streams.stet makes the table's rows. trials.stet weighs what's held up and judges a line, and bests.stet says which result is kept.
- picture/ draws it, starting from scene.stet. There are no images, since shaders cut each shape out of a quad.
- running.stet, workshop.stet and judging.stet hold the page's state, and records.stet saves the bests. hooks.stet finds a place for a new machine, plans.stet is how machines and Undo are saved, and views/ has the controls.

The page uses Stet's look, tabs, dialog, toasts, tooltips, shortcuts, icons and data_table. It leaves out extra/zoomable, whose drag to pan would compete with dragging a machine. On a phone the hall scrolls sideways instead. Undo is a button and not a toast, which would be gone before a visitor had watched a solution work. For the same reason, the notice that a trial is off isn't a toast. A result isn't a dialog, which would hide the line and the shifts' tabs.
