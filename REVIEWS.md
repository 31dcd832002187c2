# Reviews

Bugs 1 to 4, and the score of a line that jams, have since been fixed. The other points stand.

## 2027-01-09, of 210f591

Four bugs, worst first. Each was seen on the page as it's committed. Times are by the line's own clock, and places are in the hall's units.

### 1. The open day chokes if it's left running

**Input.** Open the page for a first visit, and touch nothing for four and a quarter hours. In fast forward, that's 85 minutes.

**Right answer.** The line keeps sorting and shipping. It's the page's own working arrangement, on a screen that visitors share, and nothing starts over by itself.

**What it did.** It showed "The line is full, so the shredder is waiting. Get some scraps into the bins." Scraps come to rest in the hall and stay there, about 350 an hour, and most are aluminum just left of the rotor. The same `Plant`, run without the page and with its seed, goes on like this:

| Half hour that ends at | Scraps at rest | Loose in all | Bales shipped in it |
|-|-|-|-|
| 1 h | 345 | 984 | 487 |
| 4 h | 1,412 | 2,195 | 483 |
| 6 h | 1,766 | 2,200 | 158 |
| 8 h | 1,874 | 2,200 | 32 |
| 10 h | 1,902 | 2,200 | 6 |

Run that way, Show me a way's Rush hour is full at 4 h too, with paper at rest by its rotor. Its Foil and Clumps ran for 4 h without filling. A few scraps also stay balanced on the bins' rims, 41 of them after the open day's 10 h.

### 2. The same machines get other stars if they were put up in another order

**Input.** On Clumps, press Show me a way. Add these two, by their keys, the arrow keys and the Aim slider, and run a trial:

- A magnet at (98, 48): press 2, move it 10 right and 12 down, and set its aim to 72.
- A divider at (103, 42): press 4, move it 15 right and 6 down, and set its aim to -37.

Then do it all afresh, but add the divider first.

**Right answer.** One result for both. README.md says that a result has to depend only on the shift and its machines, and its rule for Show me a way counts the same machines in any order as one arrangement.

**What it did.** With the magnet first, it gave three stars, 99.5% and 16 bales. With the divider first, it gave two stars, 97.3% and 15 bales. Each was kept as a best. Show me a way's own arrangements of Clumps and Rush hour scored the same in every order that was tried.

### 3. On a short phone, Streams hides a trial's result

**Input.** On a touch screen of 320 by 568 or 375 by 553, go to Rush hour, press Show me a way and Streams, and run a trial to its end.

**Right answer.** The result appears, with its score and stars. Both panels are meant to work on a phone.

**What it did.** The countdown went, and no result could be seen. It was an empty strip, 8 or 9 px high, at or behind the tray. Closing Streams showed it, but nothing says so. At 360 by 640 it's 41 px high, and at 390 by 800 it's fine.

### 4. In a low window, a click that slips by a pixel hangs one machine on top of another

**Input.** In a window of 700 by 450, go to Letters and open Streams. Click Air jet in the tray twice, moving the mouse 1 px between each press and its release. A finger does the same at 667 by 375, once the hall is scrolled to its left end.

**Right answer.** The jets hang on the hooks at (88, 36) and (104, 26), as they do when the pointer keeps still. It never left the button, and a machine that's added by a click must never hide another.

**What it did.** Both jets hung at (170, 5), one exactly over the other, in a part of the hall that was scrolled out of sight.

### For the owner to decide

- **The next visitor can inherit a tick.** With Show me a way running on Tins in one tab, confirm Start over in another while the first bales are being graded. Tins is then ticked in the fresh tab, though it has no machines. README.md names this.
- **One key turns Show me a way into a best.** On Letters, choose its jet, press W and run a trial, and the result is kept as the visitor's own. README.md names this too.
- **Holding T hides the total.** The key's first repeat replaces "Tipped 808 g back into the shredder." with "No bin is dirty." So does a second click 150 ms later.

### Also tried, with nothing wrong

- On the page: 80 random keys, with tipping, on each of three shifts. The scales added up at every reading, and Undo worked after Show me a way and a reload. Keys do nothing behind a dialog. A still press or a right click on a machine leaves a trial running. A tab that failed to save says so, and doesn't write over another's work.
- Without the page: 200 lines whose machines were moved at random for a minute, some with tipping. No scrap was found outside the hall. Each shift ran bare for 30 minutes, with and without a tipping each second. None did itself, and Show me a way then finished each within 43 s.

Nothing was tried on a real GPU or phone.

## 2027-01-09, of 8d1d600

This review ran the built site in a headless Chromium, with the browser's own input, storage and clock. It found two small bugs, both in the display. The first question for the owner matters more than either. The four bugs above weren't tried again, since the code hasn't changed.

### 5. On a phone or a tablet, the scales open with their top out of sight

**Input.** On a touch screen of 390 by 800, tap Scales.

**Right answer.** The dialog opens at its top, as Help does. Its title is there, and so is the only sentence that says that the figures are grams, and how they add up.

**What it did.** It opened scrolled down by 141 px, on "Paper" and figures with no unit. The title was also out of sight at 320 by 568, 667 by 375, 768 by 1024 and 844 by 390. The test "on a small screen, each dialog opens at its top" uses that last size, and passes.

### 6. On a phone that's on its side, another column's digits run into the recoveries

**Input.** On a touch screen of 667 by 375, go to Rush hour, press Show me a way, and run a trial to its end.

**Right answer.** Aluminum's recovery reads "100.0%", with nothing after it.

**What it did.** It read "100.0%74", and each other recovery had part of a 0 after it. Those are the ends of the Aluminum bin's figures, such as 4,674. Paper's 5,143 read "5,14". Swiping the table to its far end cleared that up, but took the materials' names out of sight. Streams has stray marks too at 568 by 320. At 844 by 390 the result is fine.

### For the owner to decide

- **A line that jams for good can get three stars and 100.0%.** On Tins, press Show me a way, and then 2. Move the new magnet 52 left and 10 up, to (36, 26), set its aim to 92 and its power to 63, and run a trial. From about 24 s the page says "The line is full". At 60 s, 25,731 g of the 35,910 g delivered are still loose, and just two bales have shipped. Two minutes later it's still two, and nothing is landing. Yet the result says "That's all three stars. It's your new best." A tie keeps the earlier best, so no working line can replace it until Start over. This follows the ticket's rules, in which a scrap that never lands isn't counted, but that ticket set out to tell a wasteful line from a perfect one. Should waste that's held up in the hall count against a trial? Two of 150 random additions to Letters' solution also filled the line and scored 100.0%.
- **A second tap on Start over can confirm it.** At 667 by 375, "Yes, start over" opens over the middle of the open day's Start over button. Two taps there, 0.6 s apart, took away the saved machines, a tick and a best. Taps 0.3 s apart or less left the question open. Should the two buttons be kept apart?
- **A machine that's added by a key is chosen, but the arrow keys move another.** On Tins, click a magnet, press 4, and then press Down. The magnet moves, and the new divider doesn't. Help does say that the arrows move the machine that has the focus, but Undo doesn't take back a move.

### Also tried, with nothing wrong

- Two real tabs: long drags in one, Show me a way in the other during a drag, and coming Back to a page that had missed a Clear or a Start over.
- With site data blocked, a trial, Put up my best and Start over all worked, and the page said that it couldn't save.
- The open day's trial gave the ticket's figures. Keys worked in capitals, from a slider, and after the focused control had gone or been disabled.
- The picture came back after a canvas of no size, and after a crash of the GPU's process. After a second crash Chromium gave no GPU, and the page said that it needs one. After three minutes of changing shifts and starting trials, the heap was 5.4 MB, and the page had no more nodes.
- Without the page: 500 trials of Show me a way's arrangements, with random machines added. No scrap rose into a bin from below. 109 of them filled the line, and each shipped from every bin again within two minutes of losing the extra machines.

Nothing was tried on a real GPU or phone, or in another browser.
