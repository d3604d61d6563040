# Reviews

## 2027-01-09, at 63720f8 (Bookmark and Go back)

**No bug found.** I tried the built page in a real Chromium, by mouse, touch and keyboard. I tried no
other browser, real phone or screen reader.

- About 1,650 random steps in two tabs, over twelve games: drags, turns, hints, Undo,
  Redo, Reset, reloads, Bookmark and Go back. The chains, Deck pulls and verdicts matched my own
  sums, and the tabs agreed. All 137 Go backs gave the bookmarked seats and turns, and the one Undo
  that followed about half of them returned them.
- B and R during a drag, with Caps Lock, in the help and in the phone's popover. Go back after 520
  turns, in a tab that had been frozen, with storage full or refused, and two seconds before a crash.
- Saves edited by hand, with an animal on a broken mount, two on one mount, a bolted one moved and
  huge numbers. The proved rules held. Hints finished all eight scrambled rides that I gave them.
- The layout before and after the ticket, through a whole hinted game: 16 rides at 390 by 800, and
  five at 1366 by 860. Everything still fits, and no direction in Deck pulls broke across lines.
- With all 999 rides saved, a step takes about 45 ms, and the list of rides opens in 0.3 s.

### For the owner to decide

README.md allows each of these, and I saw each happen. The likeliest to hurt a player is first.

1. **One stray R costs the gold for a ride solved alone, and Undo doesn't mend it.** On ride 3, press
   Hint, Bookmark and Reset. Solve it with Q Q Q S S S S. Press R, Undo and Start: the star is
   silver, though that bookmark holds no hinted move. Nothing warns of it on the button. The player
   has to Reset and make every move again.
2. **A bookmark makes a hint nearly free.** On ride 1, seat the whale and the squid, and press
   Bookmark, Hint and Show me. Press Reset and Go back, and seat the crab where it was shown: the
   star is gold. Before, the player had to make every move again after Reset.
3. **Where IndexedDB is refused, a crash loses a star with no warning.** With `indexedDB.open` made
   to throw, I passed ride 3 and killed the browser three seconds later. It came back with "0 rides
   passed", and the ride as it starts.
4. **A rollback marks unhelped work as helped.** I turned a deck on ride 4 with no clue, played ride 5
   in the version at 298daa4, and came back. Ride 4 said "Helped". Ride 3's gold star was kept.
5. **Two tabs that save in the same millisecond lose a move,** even on different rides. That happened
   12 times in 12 by script. A person is unlikely to manage it.
