# The Ironing Board Surfs

An ironing board has escaped the laundry room with a basket of odds and ends. Bend its nose, set its legs, and strap on bottles, trays, scoops and an iron that slides on a spring. Then leave it in the sea, where three waves are on their way. It has to tip forward enough to be caught, without burying its nose.

This is a web page written in Stet. Stet's pages are experimental, and this one has been tried only in Chromium.

    stet run --watch    # serves it at http://127.0.0.1:8080 (needs Node 22.15 or later)
    stet test           # runs the tests, many of them in Chromium
    stet prove          # proves the claims
    stet release        # writes the site to site/dist

## Playing

- **Build.** Drag a thing from the basket onto the board, or click it. Drag it off to put it back. The yellow handles bend the nose and open the legs, and the panel beside them does all of this by keyboard too. The bath test shows how the board will float.
- **Launch.** Nobody steers, and nothing is random, so the same board at the same beach always gets the same ride.
- **Watch.** The replay charts lift, drag and balance, and a tape measures the ride along the beach. Slow it down, or drag along a chart. At the end it says what went wrong and what to try.
- **Win pegs.** Each of five beaches has two for distance and one for a dare. The browser keeps your board, your pegs and the best board for each beach.
- **Share.** A ride's link plays it for a friend, and leaves their own board and pegs alone.

Ctrl+Z and Ctrl+Shift+Z undo and redo, Delete puts the selected thing back, Escape ends a drag, and K pauses the replay.

## The rules

1. **Only submerged parts give buoyancy,** in proportion to how much of each is under.
2. **Skimming lift depends on speed through the water,** and not on speed over the sand.
3. **A ride counts only while the board keeps pace with one wave's face.** Its middle has to be between that wave's crest and its foot, with at least 80% of the wave's speed. It has to be within 60° of level, with its nose no more than 12 cm under. That's checked 60 times a second, and must hold for a second. Only the longest unbroken ride is measured, and it's shown rounded down.
4. **Every attached thing comes from the basket, and is used once at most.** A strap holds one thing, and the iron goes only on the flat of the deck.

A voyage ends when the last wave has passed, or the board has been capsized, sunk or in the shallows for three seconds. If there was a ride, the replay stops three seconds after it.

The sea is a toy. It's seen from the side, so nothing rolls or turns, things on neighboring straps may overlap, and the waves never break. Its numbers were tuned for play, and weren't measured.

## What's proved, and what's only tested

Proved, for every input:

- A part that's clear of the water gets no buoyancy, lift or drag. Working out how far a part reaches and how deep it is, and how much buoyancy a wet one gets, is only tested.
- A part that's carried along with the water gets no lift, and changing its speed and the current's by the same amount changes none of its forces. That lift grows with speed, and by how much, is only tested.
- In every frame of the ride that's scored, the board's measurements meet rule 3 for one and the same wave, and the distance is from that ride's first frame to its last. The judge misses no ride in the frames that it's given, and picks the longest. Taking those measurements from the simulation is only tested.
- Each of the twelve things is on the board once or in the basket once. No two share a strap, and each is on a strap that suits it. Attaching or removing one leaves the others alone. Which straps suit the iron, and that the simulation counts each thing's mass and volume once, are only tested.
- Entering a ride in the logbook never shortens a best distance or takes away a peg, and adds just the pegs that the ride wins. The distances and dares that win them are only tested.

The rest is only tested. That includes the shape of the waves, the motion of the board and the iron, the advice, links and saving, and that all fifteen pegs can be won. Page tests drag, interrupt and undo, and read back the figures and sample pixels of the board, the tape, the arrows and the charts. No test reads the words and numbers that are painted on a canvas.

## The code

It's all in site/src.

| Files | What they hold |
|-|-|
| basket, design, craft | What there is, what the player chose, and the parts that this makes |
| sea, beaches, forces, motion, bath | The physics, at 600 steps a second |
| ride, voyage, verdict, outing, gauges | The judge, a whole voyage, and what's said about it |
| goals, logbook, board_code, bench, camera | Pegs, best rides, links and the workshop's geometry |
| workshop, dragging, replay, progress, sharing, keys | The page's state. None of the files above has any |
| app, views/, art/ | The markup, and the drawing on each canvas |

The page uses Stet's look, icons, tabs, toasts, shortcuts and extra/undo. It doesn't use extra/sortable, which orders rows, or extra/gestures, which pans and zooms, since a drag here snaps a thing to a place in a drawing.
