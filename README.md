# The Ironing Board Surfs

An ironing board has escaped the laundry room with a basket of odds and ends. In this game you bend its nose, set its legs, and strap on bottles, trays, scoops and an iron that slides on a spring. Then you leave it in the sea, where three waves are on their way. It has to tip forward enough to be caught, without burying its nose.

## Running it

The game is a web page written in Stet, and needs Node 22.15 or later. Run this in the project's folder, and open http://127.0.0.1:8080.

    stet run --watch

Stet's pages are experimental, and this one has been tried only in Chromium.

## A first ride

A new browser starts in the workshop at Laundry Cove. The starter board is on the washing line, with a jug, a bottle and the iron strapped on.

1. Press **Put it in the sea**, and watch, or press **Skip to the result**. The board rides 5.7 m. The result says "It buried its nose", and advises "Bend the nose up, or move weight back and floats forward."
2. Press **Back to the basket**, and slide **Nose bend** to 20°. The workshop lists that change as "Nose 0° → 20°".
3. Press **Put it in the sea** again. Your first try rides beside you as a ghost.
4. Read the result. The board rides 35.1 m, which is "29.4 m further than try 1", and wins the peg for 15 m. This time it says "The wave left it behind", and gives you something else to try.

## The rules

### Building a board

Drag a thing from the basket onto the board, or click it. Drag it off the board to put it back. The yellow handles bend the nose and open the legs, and the panel beside them does all of this by keyboard too.

**Every attached thing comes from the basket, and is used once at most.** A strap holds one thing, and the iron goes only on the flat of the deck. Only a tray or a scoop can be tilted.

The bath test shows how the board comes to rest when it's set down gently in calm water. The jolt of a launch can still tip a tippy one.

### Riding a wave

Nobody steers, and nothing is random, so the same board at the same beach always gets the same ride.

- **Only submerged parts give buoyancy,** in proportion to how much of each is under.
- **Skimming lift depends on speed through the water,** and not on speed over the sand.
- **A ride counts only while the board keeps pace with one wave's face.** Only the longest unbroken ride is measured, and it's shown rounded down.

To keep pace, the board's middle has to be between that wave's crest and its foot. It needs at least 80% of the wave's speed, measured at the balance point of everything but the iron. It has to be within 60° of level, with its nose no more than 12 cm under. The rest of it may be deeper, or in the air. All this is checked 60 times a second, and must hold for a second. A wave that has sunk below 5 cm has no face.

A voyage ends when the last wave has passed, or the board has been capsized, sunk or in the shallows for three seconds. A capsized board gets no longer, even if it would have righted itself for a later wave.

The sea is a toy, whose numbers were tuned for play and weren't measured. It's seen from the side, so nothing rolls or turns, things on neighboring straps may overlap, and the waves never break.

### The replay and the result

A tape measures the ride along the beach, and charts show lift, drag and balance. On the Balance chart the water is a broad band, and the board a thin line. You can slow the replay down, or drag along a chart to move it. If there was a ride, the replay stops three seconds after it. A line that goes off its chart's scale runs along the edge, and the reading beside it stays true.

The result says what went wrong. After a ride, it tells why that ride ended, even if the wave takes hold again. A ride that ends in the shallows "rode all the way in" only if it's at least as long as that beach's long ride. A shorter one "started late", and is told the distance to make. That goes by the ride alone, whichever pegs you have and whoever's board it is.

With no ride, a dive or a capsize is blamed only if it lasts half a second, or if the board is on a wave's face during it. A dive lasts for as long as the nose is buried, even once the board has flipped, and the one that began first is blamed.

The result's advice names only what can be done to the board that was launched. So a thing is told to move only if it's aboard, and a free strap that suits it lies that way. If none of an ending's usual advice can be taken, it offers something else, such as a float from the basket, or as a last resort another bend in the nose. The two endings in the shallows name no part of the board.

### Pegs and bests

Each of the five beaches has two pegs for distance, and one for a dare.

| Beach | Ride | Long ride | Dare |
|-|-|-|-|
| Laundry Cove | 15 m | 45 m | 35 m with all three weights aboard |
| Suds Bay | 15 m | 42 m | 35 m without the jug or the softener |
| The Washboard | 15 m | 42 m | 30 m with the legs open 25° or more |
| The Mangle | 20 m | 55 m | 45 m without bending the nose up |
| Long Rinse | 30 m | 65 m | 50 m with the whole basket aboard |

A beach's best ride is kept with the board that rode it, and a tie leaves the earlier one. "Rebuild that board" is offered whenever yours differs from it, even if only in the spring of an iron in the basket.

### Tries

Every launch of your own board is a try, even with no ride, and so is changing beaches while it's at sea. Each beach lists its tries, newest first, with their numbers, distances, headlines and pegs. Numbers start from 1 at each beach, and are never reused. "Rebuild" opens the workshop with a try's board on the line, as one step to undo. "Compare" pins or unpins a try, and each beach saves one pin at most.

Launching a listed board again only moves its row to the top, so a try keeps the headline that it was saved with. Two boards that differ only in the spring are the same try while the iron is in the basket.

A beach keeps twelve tries. One more drops the one launched longest ago, but never the best, the longest that wins the dare, or the pinned one. A tie goes to the lower number, and a try with no ride isn't a best.

A launch is saved at once, so leaving early loses nothing, but its tab shows the list as it was until the result shows. So that tab may still list a try that the launch has dropped. Pinning that one keeps it after all, and the launch drops the next in line instead.

### The rival

A board's rival is the pinned try, or else the newest, always leaving out its own.

- It rides as a pale ghost, up to the last frame of its own replay. A label says how far ahead or behind it is, from middle to middle and rounded down. Under 10 cm is level.
- Its skimming, buoyancy, drag and pitch are faint lines on your charts, drawn no further than yours.
- The result says how much further or shorter you rode, subtracting the distances as they're shown.
- The result and the workshop list what's changed since: the nose, the legs, and then things in the basket's order. A tilt or the spring is named only for a thing that's on both boards.

During a replay, only "Compare" in that tab changes the rival, and it doesn't move the time.

### Taking back one change

In a result each change is plain text. In the workshop it's a button, which takes back that change alone:

- The nose, the legs, a tilt or the spring gets the value that it had in the rival.
- A thing that was "added" goes back in the basket.
- A thing that was "moved" returns to its strap in the rival, and keeps its present tilt or spring.
- A thing that was "taken off" returns to its strap in the rival, with the tilt or the spring that it had there.

That's one step to undo, leaves the same thing selected, and is saved like any other edit. The rival is then chosen as always, so the list may turn to another try, or go. It never adds, drops or alters a try, a pin, a best, a peg or the board that's set aside.

If another thing is on that strap now, nothing changes. A notice names the thing and the strap, and offers to select that thing. So of two things that have swapped straps, one has to be moved or put back by hand first.

### A friend's board

"Copy a link to this ride" gives a link that plays the ride for a friend. When you watch a friend's board, it has a rival as yours would, but it adds no try, sets nothing aside, and leaves your own board and pegs alone.

"Tinker with this one instead" takes the friend's board and sets your own aside, where it outlasts a reload and the tab. Whenever that one differs from the board on the line, the workshop offers "Rebuild the board you set aside". That's one step to undo, changes no beach, best or peg, and leaves it set aside too.

Only one board is kept aside. If there's none yet, any board that's replaced by a different one is kept. After that, taking a friend's board puts your own in its place, unless yours is just as it came in the last link that you took, in any tab, or is the same as the one that you're taking. For those two exceptions, the spring doesn't count while the iron is in the basket.

If a link can't be copied, a notice shows it, with "Try again", until you dismiss it or copy again.

### Keys, fingers and notices

Ctrl+Z and Ctrl+Shift+Z undo and redo, Delete or Backspace puts the selected thing back, and K pauses the replay. Escape ends a drag, and so does any other shortcut, or pressing a change. While your board is at sea, the arrow keys in the row of beaches launch it at each one that they pass.

A press that stays on one thing's button, and doesn't scroll the page, is a click however far it slips. A swipe that scrolls the page only scrolls, even from a chart or a slider. So those follow a finger once it has gone sideways, or has lifted.

A double click on the launch button is two presses. A double click or tap on a change is one, since the next change slides into its place.

Notices fit the window, and leave the launch button clear. In a narrow or a low window they're at the top, apart from the one about saving.

### Saving, and several tabs

The browser keeps your board, your pegs, your tries and the best board for each beach. All tabs share the tries, and list another tab's launch straight away. They also share the one board that's set aside.

A new tab gets the board and the beach that were last changed in any tab. A tab keeps through a reload only what was changed in it, whether board or beach.

If you take a friend's board in a tab where you've changed no board, your own is the one that a new tab would get, and Undo brings that one back too. A tab where you have changed one sets aside its own. **So a newer board from another tab isn't set aside there,** and is lost once that other tab is closed, unless it's listed as a try.

If the browser can't save, a notice says so, and a board is set aside only until a reload.

Damaged saves are dropped without a notice. The starter takes the place of a saved board that breaks a rule of building. A beach whose saved tries are missing or can't be read starts again with its best as try 1. Saved distances, pegs and headlines are taken on trust.

## What's proved, and what's only tested

A proof holds for every input, unless limits are given below. But it covers a rule, and not how the page uses it. **For every rule, it's only tested that the page gives it the right board, beach or moment, and shows or saves its answer.** The proofs about what the page records and saves assume Stet's experimental model of a page.

| Subject | What's proved | What's only tested |
|-|-|-|
| Building | Each thing is on the board once or in the basket once, and every board keeps the rules of building. A free strap that suits a thing is never refused. Attaching or removing one leaves the others alone, and tilting one moves nothing. Each thing aboard is simulated as one part, with its own mass and volume. | The workshop offers every such strap. The parts have the right places, shapes and totals. |
| Buoyancy | A part that's clear of the water gets no buoyancy, lift or drag. Its wet share grows from none to all in proportion to its depth. Its buoyancy comes from the water that this share pushes aside, leans downhill, and never exceeds what its whole volume could give. The last two sentences allow for rounding, and cover parts from 1 mm to 5 m and up to 100 liters, on slopes of up to 10 in 1. | Real parts and waves are within those limits. A tilted part reaches the right depth, and the parts' forces add up correctly. |
| Lift | A part that's carried along with the water gets no lift. The same motion through the water gives the same forces, whatever the current. | Lift grows with speed, by the right amount. |
| The ride | By its measurements, every frame of the scored ride keeps pace with the same wave. The ride lasts a second or more, is measured from its first frame to its last, and is written rounded down. If the replay has any ride, its longest is scored. | A voyage ends when it should. |
| Measuring | A frame's position and nose depth match how the board lies in that sea at that time, to the nearest centimeter. It's upright exactly when it's within 60° of level. It's judged against a real wave at least 5 cm high, and the nearest wave is never overlooked if it's that high. | The surface has the right shape, and slopes where the face is. The nose's tip is placed correctly, and the judged speed is the board's real one. |
| The tape and charts | The tape starts at the catch, and each number stands at that many meters. Each flag names the catch, a peg's distance or the ride's length, and stands there, except for the sign that points back to the finish. The finish is flagged from the ride's end on, and never before. Each number on a chart's scale is just above that value's height. | Meters become the right pixels. The tape is as long as the ride so far, and its numbers and flags appear in the right colors. The charts' lines, shading and readings are right. |
| The result | A topple, a flip or a buried nose is blamed only if the replay has one. With no ride, it has to be on a face or last half a second, and a board that had such a one is never told that it sat on its tail or dragged. A ride that ends in the shallows gets the ending that its length calls for, and no other voyage gets either. | Otherwise the right cause is named. The shallows begin in the right place, and each headline has the right words. |
| Advice | Choosing tips always gives at least one. None is to bend up a nose at 45°, fold folded legs, move or take off a kind of thing that isn't aboard, or add one that isn't in the basket. | Each ending outside the shallows gives its tips in the right words. A free strap lies the way that's asked. (Nothing checks that advice helps.) |
| Pegs and bests | A ride wins a peg exactly when it covers that distance, on a board that meets any dare. Recording a ride never shortens a best or takes away a peg, and adds exactly the pegs that it wins. A best keeps the board that rode it. What's recorded is a simulated voyage's beach, board and distance. | The distances and dares are those listed above, and all fifteen can be won. Your launches are recorded, and nothing else erases a best or a peg. The best board can be rebuilt. |
| Tries | A list has twelve tries at most, no board twice, and at most one pin, on a listed try. Launching a listed board only moves it to the top. Any other goes on top with the next number, and its simulated distance and ending. Only a full list drops a try, and it's the one that the rules name. Pinning a listed try changes nothing else, and no pinning loses the longest ride or the longest that won the dare. | Tabs share the list, a row appears at the right time, and its "Rebuild" and "Compare" buttons work. A best with no tries becomes try 1. Pinning a dropped try keeps it, and the next in line goes. |
| The rival | It's the try that the rules name, and there's one whenever another board is listed. Its ride is simulated from that try's board alone. "Further" and "shorter" subtract the distances as shown. The label rounds the gap down, and says level, ahead or behind. | The gap is measured correctly, and the rival finishes on time. Its ghost and faint lines are drawn, and leave your replay alone. |
| Changes | The list has every difference that the rules name, and nothing else. It's empty exactly when the boards count as the same try. | Each change comes once, in the right order and words. Boards that count as the same are simulated alike. |
| Taking back | What a listed change names goes back as the rules say, and nothing else on the board is altered. Every other difference remains, and there's no new one. It's refused exactly when the strap is taken, and the board is then as it was. A press saves nothing except by the usual save of the board. | That save touches nothing else, and a press never panics. Undo, the focus and the notice work, and the longest list is in view. |
| A friend's board | Opening a link records nothing, sets nothing aside, and doesn't edit or save your board. Taking a board keeps the one that the rules name, exactly as it was. That one never makes way for a friend's board with no change to list. | A friend's board isn't recorded at another beach, and only "Tinker" takes it. The right board counts as yours among several tabs, and can be rebuilt. |

Everything else is only tested. That includes the motion of the board and the iron, the commentary, links, saving and the bath. For the bath, generated boards are left in calm water as shown, and have to stay so. A saved board is checked against the rules of building whenever it's read.

Page tests drag, swipe, interrupt and undo, and read back the page's figures, layout and pixels. They have three limits:

- Their fingers are Chromium's emulation, and not a real phone.
- The proofs stop before any words are painted, so tests read the pixels of the tape's 1 to 10, two flags' distances and every chart's scale. They go by rough shapes, and need the system's font to be a plain sans-serif.
- A test can't see where text is cut off, so the "Place" list's width is checked against an allowance for each letter.

## The code

    stet test       # runs the tests, many of them in Chromium
    stet prove      # proves the claims
    stet release    # writes the site to site/dist

The styles are in site/style.css, and the code is in site/src.

| Files | What they hold |
|-|-|
| basket, design, craft | What there is, what the player chose, and the parts that this makes |
| vector, sea, beaches, forces, motion, bath | The physics, at 600 steps a second, and where a board rests |
| ride, voyage, verdict, advice, outing, gauges | The judge, a whole voyage, and what's said about it |
| goals, logbook, set_aside, board_code | Pegs, best rides, the board that's set aside, and a board's code in a link |
| tries, rival, changes | A beach's tries, the one that's raced, and finding and taking back what differs |
| bench, camera | The workshop's geometry, and turning meters into pixels |
| workshop, dragging, replay, progress, sharing, keys | The page's state, of which the files above have none |
| app, views/, art/ | The markup, and the drawing on each canvas |

A rule's tests are beside it, as verdict.tests is beside verdict.stet. The tests of the page go by subject.

| Test files | What they cover |
|-|-|
| app | The first ride above, and clicking about at random |
| workshop, dragging, keys | Building by clicks and sliders, by drags and taps, and by shortcuts |
| replay, racing | The replay's clock, tape, charts and picture, and the rival |
| try_list, change_list, taking_back | The list of tries, the list of changes, and pressing a change |
| progress, sharing, setting_aside | Reloads and tabs, links, and taking a friend's board |
| layout, scrolling, notices | What has to fit the window, swipes that scroll, and where notices show |

What the tests share is in helpers/. There, samples has boards and links, playing and pointing work the page, and reading, pixels and lettering read it back.

Keep each spec function and test model separate from the code that it checks, so that one slip can't change both.

The page uses Stet's look, icons, tabs, toasts, shortcuts, extra/undo and extra/data_table, whose rows are restyled to fit the side panel. It doesn't use extra/sortable, which orders rows, or extra/gestures, which pans and zooms, since a drag here snaps a thing to a place in a drawing. Nor does it use widgets/range_slider, which has two thumbs.
