# Sorting the Shreds

A recycling line in the browser, written in Stet and drawn by WebGPU. Letters, cans, bottles and foil are shredded onto a conveyor, and fall toward a row of bins. Hang air jets, magnets, rotors and dividers round the stream, so that each material flies into its own.

Shape matters: foil blows about like paper, and a wad falls faster than a strip. Some scraps are stuck together until they hit something hard. A full bin is pressed into a bale whose face shows its mixture. A clean bale is shipped, a dirty one goes back to the shredder, and whatever misses the bins rides round again.

- Drag a machine from the tray into the hall. Drag its knob to set its aim and its power. Help lists the keys.
- Play on the open day, where the line is already working, or take on five shifts. Each has its own waste, bins and kit, and is done when every bin has shipped a bale. The browser remembers which you've done, but not your machines.
- Click a scrap to follow it, and to see what the machines can feel of it.
- Pause, slow the line down or hurry it, and open the scales to see where every gram is.

To run it and check it:

    stet run                        # serves it at http://127.0.0.1:8080
    stet prove --thorough
    stet test --thorough --scripts  # needs Chromium

## The rules

These are proved, for any arrangement of machines and any length of play:

- **Every gram of every material is kept.** What has been delivered equals what's in the shredder, loose, in the bins, in bales and shipped. Shredding, flight, breaking, baling and sending a bale back leave that total as it was. The figures that are worked out for the scales add up in the same way.
- **Machines act on physical properties alone.** Two scraps that are moving alike, and have the same sail, magnetism and conductivity, take the same next step, whatever they're made of.
- **A bale is accepted if under 5% of its weight is other material, and not otherwise.** A bale holds just what was in its bin. At the end of its trip, an accepted one goes to its buyer and a refused one to the shredder. So no buyer's total is ever at or over the limit.
- **A bale's face is true.** Of its 280 tiles, each material is allotted its share of the weight, to within one tile.
- **No more machines are put up than the kit holds.**

These are only tested:

- The motion: that each kind of machine moves the right scraps, that shape changes a flight, that clumps break on a divider, that a missed scrap comes round again, and that none is thrown out of the hall.
- That a scrap is put in the bin that it fell into, and that a full bin gets pressed.
- That each shift can be done with its kit, and none is done with no machines.
- That every tile is laid once on a face, and all that the page draws or prints. Page tests look in the picture for scraps, arcs, goods, machines, piles, bales, stamps and sparks, and read back the gauges and the scales.

It has been run only on Chromium's software GPU, so its frame rate on a real one is unknown.

## Choices that the brief left open

- Bottles are plastic or glass, and cans are steel or aluminum, which makes five materials with paper.
- The physics is a toy's. Scraps don't collide with each other, they pass in front of a jet, and a rotor throws wherever it's aimed. Large shards of glass break too.
- A shift can't be lost. While refused bales fill the shredder, deliveries wait, and while 2,200 scraps are loose, the shredder does.

## The code

It's all in site/src. Start with plant.stet, which takes one step of the whole line.

- stock.stet owns all the waste, and has most of the claims. grading.stet judges a bale, and faces.stet shares out its tiles.
- flight.stet, machines.stet and surfaces.stet move a scrap. They're given its properties, and never its material.
- picture/ draws it, starting from scene.stet. There are no images, since shaders cut each shape out of a quad.
- running.stet and workshop.stet hold the page's state, and views/ has its controls.

The page uses Stet's look, tabs, dialog, toasts, tooltips, shortcuts, icons and data_table. It leaves out extra/zoomable, whose drag to pan would compete with dragging a machine. On a phone the hall scrolls sideways instead.
