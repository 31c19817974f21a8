# The Ironing Board Surfs

An ironing board has escaped the laundry room with a basket of odds and ends. Bend its nose, set its legs, and strap on bottles, trays, scoops and an iron that slides on a spring. Then leave it in the sea, where three waves are on their way. It has to tip forward enough to be caught, without burying its nose.

This is a web page written in Stet. Stet's pages are experimental, and this one has been tried only in Chromium.

    stet run --watch    # serves it at http://127.0.0.1:8080 (needs Node 22.15 or later)
    stet test           # runs the tests, many of them in Chromium
    stet prove          # proves the claims
    stet release        # writes the site to site/dist

## Playing

- **Build.** Drag a thing from the basket onto the board, or click it. A press that stays on one thing's button, and doesn't scroll the page, is a click however far it slips. Drag a thing off the board to put it back. The yellow handles bend the nose and open the legs, and the panel beside them does all of this by keyboard too. The bath test shows how the board comes to rest when it's set down gently in calm water. The jolt of a launch can still tip a tippy one.
- **Launch.** Nobody steers, and nothing is random, so the same board at the same beach always gets the same ride. A double click on the launch button is two presses.
- **Watch.** The replay charts lift, drag and balance, and a tape measures the ride along the beach. On the Balance chart the water is a broad band, and the board a thin line. Slow it down, or drag along a chart. A line that goes off its chart's scale runs along the edge, and the reading beside it stays true. At the end it says what went wrong and what to try.
- **Race a try.** Each beach lists your tries, and one of them rides beside you as a ghost. See "Tries and the rival" below.
- **Take back one change.** The workshop lists what's changed since that try. Press a change to take back that one alone.
- **Win pegs.** Each of five beaches has two for distance and one for a dare. The browser keeps your board, your pegs, your tries and the best board for each beach. A new tab gets the board and the beach that were last changed in any tab. A tab keeps through a reload only what was changed in it, whether board or beach.
- **Share.** A ride's link plays it for a friend, and leaves their own board and pegs alone. If the link can't be copied, a notice shows it, with "Try again", until you dismiss it or copy again.
- **Take a friend's board.** "Tinker with this one instead" sets your own aside, where it outlasts a reload and the tab. Whenever that one differs from the board on the line, the workshop offers "Rebuild the board you set aside". That's one step to undo, changes no beach, best or peg, and leaves it set aside too.

In a tab where you've changed no board, your own is the one that a new tab would get, and Undo brings that one back too. A tab where you have changed one sets aside its own. **So a newer board from another tab isn't set aside there,** and is lost once that other tab is closed, unless it's listed as a try.

Only one board is kept aside, for all tabs. Taking another friend's board puts your own in its place, unless yours is just as it came in the last link that you took, in any tab, or is the same as the one that you're taking. For both, the spring doesn't count while the iron is in the basket. If nothing is set aside yet, any board that's replaced by a different one is kept. Only watching a ride sets nothing aside. If the browser can't save, a notice says so, and the board is set aside only until a reload.

A swipe that scrolls the page only scrolls, even from a chart or a slider. So those follow a finger once it has gone sideways, or has lifted.

Notices fit the window, and leave the launch button clear. In a narrow or a low window they're at the top, apart from the one about saving.

Ctrl+Z and Ctrl+Shift+Z undo and redo, Delete or Backspace puts the selected thing back, Escape ends a drag, and K pauses the replay.

## The rules

1. **Only submerged parts give buoyancy,** in proportion to how much of each is under.
2. **Skimming lift depends on speed through the water,** and not on speed over the sand.
3. **A ride counts only while the board keeps pace with one wave's face.** Its middle has to be between that wave's crest and its foot, and it needs at least 80% of the wave's speed, measured at the balance point of everything but the iron. A wave that has sunk below 5 cm has no face. The board has to be within 60° of level, with its nose no more than 12 cm under. Only the nose's depth is limited, so the rest may be deeper, or in the air. All this is checked 60 times a second, and must hold for a second. Only the longest unbroken ride is measured, and it's shown rounded down.
4. **Every attached thing comes from the basket, and is used once at most.** A strap holds one thing, and the iron goes only on the flat of the deck. Only a tray or a scoop can be tilted.

| Beach | Ride | Long ride | Dare |
|-|-|-|-|
| Laundry Cove | 15 m | 45 m | 35 m with all three weights aboard |
| Suds Bay | 15 m | 42 m | 35 m without the jug or the softener |
| The Washboard | 15 m | 42 m | 30 m with the legs open 25° or more |
| The Mangle | 20 m | 55 m | 45 m without bending the nose up |
| Long Rinse | 30 m | 65 m | 50 m with the whole basket aboard |

A beach's best ride is kept with the board that rode it, and a tie leaves the earlier one.

A voyage ends when the last wave has passed, or the board has been capsized, sunk or in the shallows for three seconds. A capsized board gets no longer, even if it would have righted itself for a later wave. If there was a ride, the replay stops three seconds after it.

With no ride, a dive or a capsize is blamed only if it lasts half a second, or if the board is on a wave's face during it. A dive lasts for as long as the nose is buried, even once the board has flipped, and the one that began first is blamed. A try that was saved before this rule keeps its headline in the list. A ride's ending tells why that ride ended, even if the wave takes hold again.

Advice names only what can be done to the board that was launched. So a thing is told to move only if it's aboard, and a free strap that suits it lies that way. If none of an ending's usual advice can be taken, it offers something else, such as a float from the basket, or as a last resort another bend in the nose.

A ride that ends in the shallows "rode all the way in" only if it's at least as long as that beach's long ride. A shorter one "started late", and is told the distance to make. That goes by the ride alone, whichever pegs you have and whoever's board it is.

The sea is a toy. It's seen from the side, so nothing rolls or turns, things on neighboring straps may overlap, and the waves never break. Its numbers were tuned for play, and weren't measured.

## Tries and the rival

Every launch of your own board is a try, even with no ride, and so is changing beaches while it's at sea. There the arrow keys launch at each beach that they pass. Each beach lists its tries, newest first, with their numbers, distances, headlines and pegs. The lists are saved, and all tabs share them. Numbers start from 1 at each beach and are never reused, and a best from before there were tries is try 1. Launching a listed board again only moves its row to the top. Two boards that differ only in the spring are the same try while the iron is in the basket.

A beach keeps twelve. One more drops the one launched longest ago, but never the best, the longest that wins the dare, or the pinned one. A tie goes to the lower number, and a try with no ride isn't a best.

A launch is saved at once, so leaving early loses nothing, and other tabs list it straight away. Its own tab shows the list as it was until the result shows. So that tab may still list a try that the launch has dropped. Pinning that one keeps it after all, and the launch drops the next in line instead.

"Rebuild" opens the workshop with a try's board on the line, as one step to undo. "Compare" pins or unpins it, and each beach saves one pin at most.

A board's **rival** is the pinned try, or else the newest, always leaving out its own. A friend's board has one too, though watching it adds no try. During a replay only "Compare" in that tab changes the rival, and it doesn't move the time.

- It rides as a pale ghost, up to the last frame of its own replay. A label says how far ahead or behind it is, from middle to middle and rounded down. Under 10 cm is level.
- Its skimming, buoyancy, drag and pitch are faint lines on your charts, drawn no further than yours.
- The result says how much further or shorter you rode, subtracting the distances as they're shown.
- The result and the workshop list what's changed since: the nose, the legs, and then things in the basket's order. A tilt or the spring is named only for a thing that's on both boards.

### Taking back one change

In the workshop each change is a button, and in a result it's plain text. Pressing it takes back that change alone:

- The nose, the legs, a tilt or the spring gets the value that it had in the rival.
- A thing that was "added" goes back in the basket.
- A thing that was "moved" returns to its strap in the rival, and keeps its present tilt or spring.
- A thing that was "taken off" returns to its strap in the rival, with the tilt or the spring that it had there.

It's one step to undo, and is saved like any other edit. The rival is then chosen as always, so the list may turn to another try, or go. It never adds, drops or alters a try, a pin, a best, a peg or the board that's set aside.

**If another thing is on that strap now, nothing changes,** and a notice names the thing and the strap, and offers to select that thing. A strap holds one thing, and clearing it would alter something that the change doesn't name. So of two things that have swapped straps, one has to be moved or put back by hand first.

A press leaves the same thing selected, and ends any drag, as a shortcut does. A double click or tap is one press, since the next change slides into its place.

## What's proved, and what's only tested

A proof holds for every input, unless its row gives limits. But it covers a rule, and not how the page uses it. **In every row, it's only tested that the rule is given the right board, beach or moment, and that its answer is what's shown or saved.** The last column has the other gaps.

| | Proved | Only tested |
|-|-|-|
| Buoyancy | A part that's clear of the water gets no buoyancy, lift or drag. Its wet share grows from none to all in proportion to its depth. Its buoyancy comes from the water that this share pushes aside, leans downhill, and is never more than its whole volume could give. The last two sentences allow for rounding, and cover parts from 1 mm to 5 m and up to 100 liters, on slopes of up to 10 in 1. | That real parts and waves are within those limits. How far a tilted part reaches into the water. Adding up the parts' forces. |
| Lift | A part that's carried along with the water gets no lift. The same motion through the water gives the same forces, whatever the current. | That lift grows with speed, and by how much. |
| The ride | In every frame of the ride that's scored, the measurements meet rule 3 for one and the same wave. The ride lasts a second or more, and is measured from its first frame to its last. If the replay has any ride, its longest is scored. A distance is written rounded down. | When a voyage ends, and so which frames there are. |
| The measurements | A frame's position and nose depth match how the board lies in that beach's sea at that time, to the nearest centimeter. It counts as upright exactly when it's within 60° of level. The face that it's judged against belongs to a real wave at least 5 cm high. The search for a face never overlooks the nearest wave, if it's that high. | The shape of the surface, and that it slopes where the face is. Where the nose's tip is. That the judged speed is the one at which the board moves. |
| The basket | Each of the twelve things is on the board once or in the basket once. No two share a strap, the iron is on the flat of the deck, and only a tray or a scoop is tilted. A free strap that suits a thing is never refused. Attaching or removing one leaves the others alone, and tilting one moves nothing. Each thing aboard is simulated as one part, with its own mass and volume. | That the workshop offers every such strap. Where the parts are, their shapes, and their totals. |
| Pegs | A ride wins a peg exactly when it covers that peg's distance, and for a dare, the board is as the dare asks. | That the distances and the dares' words are those in the table above, and that all fifteen can be won. |
| Bests and pegs won | Recording a ride never shortens a best or takes away a peg, and adds exactly the pegs that it wins. A best keeps the board that rode it. What's recorded is the beach, the board and the distance of a simulated voyage. Opening a link records nothing, and doesn't edit or save your board. | That your own launches are recorded, and a friend's board isn't when it's moved to another beach. That nothing else erases a best or a peg. "Rebuild that board". |
| The tries | A list has twelve tries at most, no board twice, and one pin at most, which is on a listed try. Launching a listed board only moves it to the top. Any other gets the next number and goes on top, with the distance and the ending of its simulated voyage. A launch drops a try only from a full list, and it's the one launched longest ago that isn't the best, the longest that wins the dare, or pinned. Pinning a listed try changes nothing else, and no pinning loses the longest ride or the longest that won the dare. Opening a link records no launch. | Sharing between tabs, and when a row shows. That an old best becomes try 1. Keeping a dropped try that's pinned before the result, and which goes instead. A row's buttons. |
| The rival | It's the pinned try or else the newest, and never the board's own. There's one whenever another board is listed. Its ride is simulated from that try's board alone. "Further" and "shorter" subtract the distances as they're shown. The label rounds the gap down, and says level, ahead or behind. | Measuring the gap, and when the rival has finished. The ghost and the faint lines, and that they leave your own replay alone. |
| The changes | They include every difference between two boards that the rule above names, and nothing else. There are none exactly when the boards count as the same try. | Their order and their words, and that none comes twice. That boards which count as the same are simulated alike. |
| Taking back | What a listed change names goes back as the rules above say, and nothing else on the board is altered. Every other difference from that try remains, and there's no new one. It's refused exactly when another thing is on the strap, and the board is then as it was. A press saves nothing except by the usual save of the board. | That saving the board touches no try, pin, best, peg or board set aside. That a press never panics. Undo, the focus and the notice. That the longest list is in view. |
| The board set aside | When a board is taken, the one that's kept is the one that the rule above names, exactly as it was. It never makes way for a friend's board with no change to list. Opening a link sets nothing aside. | Which board is your own, among several tabs. That only "Tinker with this one instead" takes a board. The offer to rebuild it. |
| The beach | The tape starts at the catch. Each number on it stands at that many meters. Each flag names the catch, a peg's distance or the ride's length, and stands at that place, except for the sign that points back to the finish. The finish is flagged in every frame from the ride's end, and in none before. | Turning meters into pixels. That the tape is drawn as long as the ride so far, that its numbers and the pegs' flags appear, and the flags' colors. |
| The result | A topple, a flip or a buried nose is blamed only if a frame of the replay has one. With no ride, it has to be on a face or last half a second, and a board that had such a one is never told that it sat on its tail or dragged. A ride that ends in the shallows "started late" if it's shorter than that beach's long ride, and otherwise "rode all the way in". No other voyage gets either ending. | That it otherwise names the right cause. Where the shallows begin, and the words of each headline. |
| The advice | At least one thing to try is always chosen. It's never to bend up a nose at 45° or to fold folded legs, to move or take off a kind of thing that isn't aboard, or to add one that isn't in the basket. | That a free strap lies the way that's asked. The words, including those for the two endings in the shallows, which name no part of the board. Nothing checks that the advice helps. |
| The bath | Nothing that a player could rely on. | Finding how a board rests, and drawing it that way. Generated boards are left in calm water as shown, and have to stay so. |
| The charts | Each number on a chart's scale is just above that value's height on the scale. | That the lines follow that scale. The shading and the readings. |

The proofs about a canvas stop before the words are painted. Page tests read the pixels of the tape's 1 to 10, the distances on a peg's flag and the finish flag, and every chart's scale, so a digit that's painted as another is caught. They go by rough shapes, and need the system's font to be a plain sans-serif. The proofs about what the page records and saves assume Stet's experimental model of a page.

Damaged saves are dropped without a notice. A board that's read from the browser's storage is checked against rule 4 at run time, and the starter takes the place of one that breaks it. A saved logbook's distances and pegs are taken on trust, and so are a saved try's distance and headline. If the saved tries can't be read, each beach starts again from its best.

The rest is only tested. That includes the motion of the board and the iron, the commentary, links and saving. Page tests drag by mouse and by finger, slip, swipe, interrupt and undo, measure the notices, and read back the figures and sample pixels of the board, the lit face, the tape, the flags, the arrows, the ghost and the charts. Their fingers are Chromium's emulation, and not a real phone. That each place fits its list is tested against an allowance for each letter, since a test can't see where a list cuts its text off.

## The code

It's all in site/src.

| Files | What they hold |
|-|-|
| basket, design, craft | What there is, what the player chose, and the parts that this makes |
| sea, beaches, forces, motion, bath | The physics, at 600 steps a second, and where a board rests |
| ride, voyage, verdict, advice, outing, gauges | The judge, a whole voyage, and what's said about it |
| goals, logbook, shelf, board_code, bench, camera | Pegs, best rides, the board that's set aside, links and the workshop's geometry |
| tries, rival, changes | A beach's tries, the one that's raced, what differs between two boards, and taking one difference back |
| workshop, dragging, replay, progress, sharing, keys | The page's state. None of the files above has any |
| app, views/, art/ | The markup, and the drawing on each canvas |

The page uses Stet's look, icons, tabs, toasts, shortcuts, extra/undo and extra/data_table, whose rows are restyled to fit the side panel. It doesn't use extra/sortable, which orders rows, or extra/gestures, which pans and zooms, since a drag here snaps a thing to a place in a drawing. Nor does it use widgets/range_slider, which has two thumbs.
