# Reviews

## 2027-01-08, a second review, at 1f1f40d

One small bug was seen, and no wrong figure. The code hasn't changed since the first review, below,
so its two bugs are still open.

### Bug

1. **The map goes blank when the browser restarts its graphics, and stays blank as you play.**
   - Input: open town 2 in Chromium with accelerated canvases. Restart the GPU process, as a fault in
     a graphics driver would. This was forced with DevTools' `Browser.crashGpuProcess`, on
     SwiftShader. Wait 20 seconds, book 2 tiers for Kit & Dara, and deliver.
   - Right answer: the town is shown again, since the browser gave every canvas back and told the
     page so. SPEC.md says that the map shades every address.
   - What it did: the streets, buildings, shades and limits were all gone, with no message. Hearts,
     the route and Saturday's carts were drawn on an empty ground. The town came back in week 2, or
     on choosing another shop's shading. The pictures in the key of surfaces stayed blank even then.
     The season itself was unharmed.

### For the owner to decide

- **A second press on "See the results" can throw the finished season away.** "Try a new town"
  appears in the same spot, and doesn't ask as "New game" does. A quick double click is ignored, but
  two taps half a second apart, or two clicks 0.6 seconds apart, replaced the save. The standings and
  the town can't then be had back.
- **The arrow keys close the open wedding on the way to Paving.** In town 2, open Olive & Elio, focus
  the Weddings tab and press Right twice. That passes through Diary, so the map now has next week's
  hearts, and the wedding is closed when you go back. Clicking Paving keeps both as they were.
- **The warning that saving failed doesn't return while saves go on failing.** With storage full,
  book a cake and dismiss the warning. Delivering, and booking in week 2, aren't saved either, and
  nothing on the page says so. At 390 pixels wide the warning covers the button that ends the week,
  so it has to be dismissed.

### What else was tried

The built page was driven in Chromium, and nothing else was found.

- Twelve whole seasons of both kinds, with random paving, upgrades, and changed or canceled bookings.
  A separate model agreed with the locks, routes, advised paving and fees of 3,622 heights, with the
  diary's cakes and the surveyor's suggestions, and with all 90 digits sent to the map, 679 times. It
  agreed with every shop's pay on 144 Saturdays, taking the rivals' order of weddings from the code.
  All 132 signings that the diary foretold were made.
- About 4,100 random clicks, keys and reloads, shared between two tabs, through several seasons.
  Nothing panicked, and the tabs agreed. Twenty pairs of first visits at once each settled on one town.
- Storage that's blocked, a browser restart, saves that are cut short or empty, extreme seeds, illegal
  moves in a save, and a save that's damaged while the page is open or while storage is full.
- A save of 2,010 moves, which opened in 2 seconds with the processor slowed six times.
- Emulated touch, with double taps and scrolling over the map. A phone on its side, a width of 320
  pixels, and forced colors, where the key of shades has no colors but the map's digits still tell
  the limits. Dragging the zoomed map, sorting the limits, and typing a street's name.

No real phone or screen reader was tried, and no browser but Chromium.

## 2027-01-08, at ae80479

Two bugs were seen. To open a town by its number, put `{"seed":5}` in local storage under "season".

### Bugs

1. **A tab whose save once failed later wipes out the weeks played in another tab.**
   - Input: open town 2 in tab A. With the browser's storage full, book 2 tiers for Kit & Dara, and
     A says that it couldn't save. Free the storage. Open tab B, and skip three weeks there, which
     are saved. Go back to A, and pave Pudding Lane.
   - Right answer: the saved season stays in week 4, or the player is asked before it's replaced.
     README.md says that tabs share one game, and allows a lost move only for two at the same instant.
   - What it did: A stayed in week 1 while B played, and its paving then replaced the save. B jumped
     back to week 1, with £160. No copy of its three weeks was kept, and A's only warning was the old
     one about its own changes. Seen with Chromium's storage really full, and with `set_storage_full`.

2. **A rival bakes for a poorer wedding, while a richer one that they could serve gets no cake.**
   - Input: in a friendly season in town 5, skip weeks 1 and 2, and read week 2's Saturday.
   - Right answer: Bruno's second cake is 3 tiers to the Fish Hall, for a fee of £120. README.md says
     that each rival "fills their oven from the rest, richest first". That couple also wants the
     taller cake, 6 tiers to the Old Baths' 5.
   - What it did: he took 2 tiers to the Old Baths, for a fee of £66, and the Fish Hall got no cake.
   - In town 49, skip all twelve weeks. In the last, Odile takes two cakes of 6 tiers, at £676 each,
     and leaves the Market and the Old Baths, where she could bring 7 for £1,100 each. With every week
     skipped, it happens in 64 of towns 1 to 100. It lowers the takings that the player has to beat.
   - An earlier ticket left the rivals' fees alone, and other choices would change how saved seasons
     replay. So the owner may prefer to change the README's rule.

### For the owner to decide

- **A rival refuses a favor for a street that does nothing for them.** That follows SPEC.md, but the
  ticket gives only a short purse as a reason, and wants a favor "for the street that I can't quite
  afford". As town 2 begins, 83 of the 100 possible asks are refused this way.
- **"Reach" leaves out the three bakeries, though the map shades them.** In town 3, skip week 1 and
  ask Bruno about Herring Quay. He says that it wouldn't extend his reach. Pave it, and his number at
  your bakery goes from 3 to 4. No wedding is held there.
- **A rollback loses a season with a favor in it, and says nothing.** The build at 1b2e0e7 opens such
  a save as a new town. The text is kept under "season.unread", but the page can't bring it back. An
  old tab that was merely left open didn't overwrite it.
- **Odile's figures are hidden in the table of tier limits** at 1366x768 with ordinary scroll bars,
  until you scroll it sideways.

### What else was tried

The built page was driven in Chromium, and nothing else was found.

- Fifteen whole seasons of both kinds, in random towns, with random paving, asks, upgrades and
  reloads. A separate model agreed with the table of limits each week, with 540 estimates, and with
  the purses after 274 pavings, 30 of them by halves. The signings that an estimate told were
  Saturday's, and the takings were the sum of the reported pay.
- Double clicks on paying, asking, a suggestion and "See the results". Enter, repeated and held,
  through Saturday and the results. Clicks on the zoomed map. A phone's width, and dark mode.
- The Back button to a stale page, and a frozen tab, while another tab played on. Both caught up.
- Two tabs using one favor at the same instant. Both said that their street was paved, but only one
  was, and the favor was used once. The owner has already accepted this.
- Advice by the whole bill, which the owner has also accepted. In week 1 of towns 1 to 40, where one
  street was advised, no other single street would have done for less of the player's money.

No real screen reader was tried, and no browser but Chromium.
