# Reviews

## 2027-01-09, at c2aab0e

One bug, in which a board is lost. I found none in taking back a change, the tries, the rival or the rides.

Below, "my board" is the starter with the tea tray clicked on and the nose at 20°, not yet launched. "The duck" is `?beach=cove&board=5~5~lively~duck.1.0`, and "the jug" is `?beach=suds&board=15~0~lively~jug.13.0`. Each case was seen in Chromium, starting from a fresh browser.

### Bug: taking a friend's board loses mine, if the link's tab was opened before my last edit

- **Input.** Open the page. Open the duck in a second tab, and leave it for later. Build my board in the first tab, and close that. The second says "Yours is still on the line". There press "Tinker with this one instead", and then "Rebuild the board you set aside".
- **Right answer.** My board. It's the only one that I built, it was the one that the browser kept, and I changed no board in the second tab. README.md says that the button "sets your own aside, where it outlasts a reload and the tab". The ticket "Keep my own board" has "the one of my own that it replaces is set aside, and comes back exactly as it was". A later ticket leaves setting aside "as built and as README.md gives it, rare paths included", but README.md doesn't warn of this path.
- **What it did.** It gave the starter, with a flat nose and no tray. My board was in the browser's storage before "Tinker" was pressed, and nowhere in it afterward. There was no warning.

### For the owner to decide

1. **A spring that can't be seen costs the board that's set aside.** Build my board, take the duck, launch it and go back. Click the iron on, press "Stiff", and press "Sliding iron added". The list goes, since the board is the same try as the duck. Take the jug. The duck's board is now the one set aside, and mine is gone. Without "Stiff", mine stays. Should "just as it came" ignore the spring while the iron is in the basket, as tries do?
2. **A tab in which only the beach was changed doesn't keep its board.** Build my board, and close the tab. In a new tab choose Long Rinse. In another press "Strip it". Reload the Long Rinse tab, and its board is bare, with Undo grayed out. Likewise a tab in which only the board was changed reloads at the beach of a link opened elsewhere. Does "A tab in which you've changed the board or the beach keeps its own" mean both, or only the one that was changed?
3. **A double click on "Back to the basket" launches.** Bend the nose to 20°, open the duck, and double-click that button. My own board goes to sea and becomes try 1, which in a full list would drop another. A double click on "Put it in the sea" saves a try and never shows its ride.
4. **Two things that have swapped straps can't be taken back,** as README.md says. Launch the starter, and swap the jug and the lemonade bottle. Neither "moved" button changes the board until one is moved by hand. At 390 wide, the notice about a taken strap covers most of the launch button.
5. **Damaged saves go without a word.** With the saved logbook cut short by hand, the best and the pegs were gone, though the 32.8 m try that earned them was still listed. With the tries cut short, the list started again from the best, as README.md says. Full storage does get a warning.

### What I tried

- 900 random steps in pairs of tabs, against a model written from README.md. They had 144 launches, 54 dropped tries, and 223 presses on a change, with undo and redo after each that wasn't refused. The lists, rivals, margins and boards all matched.
- 9,000 random boards at all five beaches, with the rules built as a native program. None panicked or was flung about. Forty of those rides, opened as links, showed the same distances in the page.
- Double clicks, double taps and a held Enter on a change. Pinning dropped tries in turn before a result shows, with a second tab watching. The browser's Back button after taking a board.
- Nine damaged or cheating links, and one with escapes and a tracking parameter. Full storage, and saves cut short. Pictures at 1280 and 390 wide.
- Eight slips planted together in a scratch copy, to see where the proofs stop. All 122 claims were still proved when saving the board wiped the logbook, a try's "Rebuild" set a board aside, the bath was always drawn level, nearly every result said "It flipped", the result's changes were reversed, the finish flag was up from the start, the charts' lines were doubled, and the front foot's strap wasn't offered. I didn't run the tests on that copy.

## 2027-01-09, a second review, at ccca352

Four bugs. None loses a try, a best or a peg. The code is the same as for the review above, so its bug still stands. This one looked elsewhere: at fingers, drags, the keyboard, the result's advice, and a browser that refuses things.

Each case was seen in Chromium, starting from a fresh browser. "On a phone" means its touch emulation at 390 by 844, and not a real one.

### Bug 1: a tap that slips a little takes a thing off the board

- **Input.** On a phone, tap the tea tray on, tilt it 10°, and tap the jug. Now tap "Tea tray" in the basket, letting the finger slip 8 pixels before it lifts.
- **Right answer.** The tray is selected, and the board is as it was. The page says "Pick one that's aboard to move it, tilt it or put it back", and Chromium counts this as a tap, and sends a click. Neither a still tap nor a swipe of 20 pixels takes the thing off.
- **What it did.** The tray came off the board, and that was saved. Tapping it again strapped it on at 0°. Undo brings it back, until a reload. The jug came off with slips of 6, 8, 12 and 14 pixels, and the same taps on a thing that isn't aboard did nothing.

### Bug 2: scrolling past the charts stops the ride and gives away its result

- **Input.** On a phone, bend the starter's nose to 20°, and launch. Scroll until the charts are in view. Then put a finger near the right end of any chart, and swipe straight up to scroll on.
- **Right answer.** The page scrolls and the ride plays on, as it does when the swipe begins on the readings just above. README.md has a drag "along a chart" move the replay, and this one goes across it.
- **What it did.** The page scrolled, but the replay also jumped from 0.7 s to 13.4 s and paused, with the result up: 35.1 m, "New best". All three charts did so, with a slow swipe or a quick one.

### Bug 3: a board that sits on its tail is told that it buried its nose

- **Input.** `?beach=washboard&board=0~7~lively~jug.5.0~tea_tray.2.0~saucepan.18.-14`.
- **Right answer.** "It never tipped forward enough", since README.md says that the result tells "what went wrong and what to try". The bath has it 14° nose up. On the Balance chart its nose is higher than the water's slope in all 313 frames on a face, by 31° on average, and it's never buried there.
- **What it did.** "It buried its nose. Bend the nose up, or move weight back and floats forward." The nose was buried only for a twelfth of a second at 1.3 s, before the first wave came. Bending the nose to 10°, or moving the jug a strap forward, still gives 0.0 m, and the opposite advice. Moving the jug two straps *back* rides 16.2 m. It's rare: 22 of about 9,000 boards were blamed like this for a short dip before the first wave.

### Bug 4: a link that can't be copied can't be read either

- **Input.** Deny the site the clipboard. Launch the starter, skip to the result, and press "Copy a link to this ride".
- **Right answer.** The whole link in view, since the notice says "Here it is", and a close button that can be reached.
- **What it did.** Both lines of the link ran off the right of the window, which doesn't scroll that way. At 1280 wide, the close button was 195 pixels beyond the edge, and Escape didn't close the notice. On a phone the notice stays over the launch button and takes its taps, until it's swiped to the right. A triple click does select the unseen text.

### For the owner to decide

1. **Scrolling from a slider changes the board.** On a phone, a swipe straight up from near the right end of "Nose bend" scrolled the page, and bent the nose from 0° to 39°. "Legs open", "Tilt" and the replay's time jump too. It may just be the browser's way with sliders, but they lie across the way down to the bath and the tries.
2. **The arrow keys launch at every beach that they pass.** Have twelve tries at Suds Bay. Launch a new board at Laundry Cove, focus its tab, and press Right twice to reach The Washboard. Suds Bay gains try 13 and loses try 1 for good. README.md does make changing beaches at sea a try, but a mouse can skip a beach.
3. **Two more headlines can disagree with the replay.** `?beach=washboard&board=13~20~lively~jug.15.0` says "It flipped", though it only touches 60° nose up for eight frames between waves, and never turns over. `?beach=suds&board=-8~0~slack~jug.14.0~baking_sheet.8.18~saucepan.2.0` says "The wave left it behind" after its pace dips, but the replay ends with "Wave 1 has hold of it", at 96% of that wave's speed.

### What I tried

- 354 random drags from the basket and of the handles, with Escape, Delete, undo and redo, by mouse and finger at three sizes. All matched a model of the straps.
- About 9,000 boards at all five beaches in a native build, over half of them bred from good ones to reach the shallows. None panicked. I searched their endings for ones at odds with the bath or the commentary, and stepped through six of those in the page.
- The order of Tab, and the shortcuts with Caps Lock, with a Russian layout, and after a button grays out.
- Pictures at 320, 844, 880, 915 and 1366 wide, with dark mode and with forced colors.
- On a release build: five saved boards that break a rule, which all gave the starter; storage blocked outright, which is warned of; 150 launches in one tab, with no leak to speak of; and a processor slowed six times, where a launch took a quarter of a second.
