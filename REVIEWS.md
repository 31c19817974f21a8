# Reviews

## 2027-01-09, at c2aab0e

One bug, in which a board is lost. I found none in taking back a change, the tries, the rival or the rides.

Below, "my board" is the starter with the tea tray clicked on and the nose at 20°, not yet launched. "The duck" is `?beach=cove&board=5~5~lively~duck.1.0`, and "the jug" is `?beach=suds&board=15~0~lively~jug.13.0`. Each case was seen in Chromium, starting from a fresh browser.

### Bug: taking a friend's board loses mine, if the link's tab was opened before my last edit

- **Input.** Open the page. Open the duck in a second tab, and leave it for later. Build my board in the first tab, and close that. The second says "Yours is still on the line". There press "Tinker with this one instead", and then "Rebuild the board you set aside".
- **Right answer.** My board. It's the only one that I built, it was the one that the browser kept, and I changed no board in the second tab. README.md says that the button "sets your own aside, where it outlasts a reload and the tab". The ticket "Keep my own board" has "the one of my own that it replaces is set aside, and comes back exactly as it was". A later ticket leaves setting aside "as built and as README.md gives it, rare paths included", but README.md doesn't warn of this path.
- **What it did.** It gave the starter, with a flat nose and no tray. My board was in the browser's storage before "Tinker" was pressed, and nowhere in it afterward. There was no warning.

### For the owner to decide

1. **A spring that can't be seen costs the board that's set aside.** Build my board, take the duck, launch it and go back. Click the iron on, press "Stiff", and press "Sliding iron added". The list goes, since the board is the same try as the duck. Take the jug. The duck's board is now the one set aside, and mine is gone. Without "Stiff", mine stays. Should "just as it came" ignore the spring while the iron is in the basket, as tries do?
2. **A tab in which only the beach was changed doesn't keep its board.** Build my board, and close the tab. In a new tab choose Long Rinse. In another press "Strip it". Reload the Long Rinse tab, and its board is bare, with Undo grayed out. Likewise a tab in which only the board was changed reloads at the beach of a link opened elsewhere. Does "A tab in which you've changed the board or the beach keeps its own" mean both, or only the one that was changed?
3. **A double click on "Back to the basket" launches.** Bend the nose to 20°, open the duck, and double-click that button. My own board goes to sea and becomes try 1, which in a full list would drop another. A double click on "Put it in the sea" saves a try and never shows its ride.
4. **Two things that have swapped straps can't be taken back,** as README.md says. Launch the starter, and swap the jug and the lemonade bottle. Neither "moved" button changes the board until one is moved by hand. At 390 wide, the notice about a taken strap covers most of the launch button.
5. **Damaged saves go without a word.** With the saved logbook cut short by hand, the best and the pegs were gone, though the 32.8 m try that earned them was still listed. With the tries cut short, the list started again from the best, as README.md says. Full storage does get a warning.

### What I tried

- 900 random steps in pairs of tabs, against a model written from README.md. They had 144 launches, 54 dropped tries, and 223 presses on a change, with undo and redo after each that wasn't refused. The lists, rivals, margins and boards all matched.
- 9,000 random boards at all five beaches, with the rules built as a native program. None panicked or was flung about. Forty of those rides, opened as links, showed the same distances in the page.
- Double clicks, double taps and a held Enter on a change. Pinning dropped tries in turn before a result shows, with a second tab watching. The browser's Back button after taking a board.
- Nine damaged or cheating links, and one with escapes and a tracking parameter. Full storage, and saves cut short. Pictures at 1280 and 390 wide.
- Eight slips planted together in a scratch copy, to see where the proofs stop. All 122 claims were still proved when saving the board wiped the logbook, a try's "Rebuild" set a board aside, the bath was always drawn level, nearly every result said "It flipped", the result's changes were reversed, the finish flag was up from the start, the charts' lines were doubled, and the front foot's strap wasn't offered. I didn't run the tests on that copy.
