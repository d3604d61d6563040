# Reviews

## 2027-01-09, at 63720f8 (Bookmark and Go back)

**No bug found.** I tried the built page in a real Chromium, by mouse, touch and keyboard. I tried no
other browser, real phone or screen reader.

- About 1,650 random steps in two tabs, over twelve games: drags, turns, hints, Undo,
  Redo, Reset, reloads, Bookmark and Go back. The chains, Deck pulls and verdicts matched my own
  sums, and the tabs agreed. All 137 Go backs gave the bookmarked seats and turns, and the one Undo
  that followed about half of them returned them.
- B and R during a drag, with Caps Lock, in the help and in the phone's popover. Go back after 520
  turns, in a tab that had been frozen, with storage full or refused, and two seconds before a crash.
- Saves edited by hand, with an animal on a broken mount, two on one mount, a bolted one moved and
  huge numbers. The proved rules held. Hints finished all eight scrambled rides that I gave them.
- The layout before and after the ticket, through a whole hinted game: 16 rides at 390 by 800, and
  five at 1366 by 860. Everything still fits, and no direction in Deck pulls broke across lines.
- With all 999 rides saved, a step takes about 45 ms, and the list of rides opens in 0.3 s.

### For the owner to decide

README.md allows each of these, and I saw each happen. The likeliest to hurt a player is first.

1. **One stray R costs the gold for a ride solved alone, and Undo doesn't mend it.** On ride 3, press
   Hint, Bookmark and Reset. Solve it with Q Q Q S S S S. Press R, Undo and Start: the star is
   silver, though that bookmark holds no hinted move. Nothing warns of it on the button. The player
   has to Reset and make every move again.
2. **A bookmark makes a hint nearly free.** On ride 1, seat the whale and the squid, and press
   Bookmark, Hint and Show me. Press Reset and Go back, and seat the crab where it was shown: the
   star is gold. Before, the player had to make every move again after Reset.
3. **Where IndexedDB is refused, a crash loses a star with no warning.** With `indexedDB.open` made
   to throw, I passed ride 3 and killed the browser three seconds later. It came back with "0 rides
   passed", and the ride as it starts.
4. **A rollback marks unhelped work as helped.** I turned a deck on ride 4 with no clue, played ride 5
   in the version at 298daa4, and came back. Ride 4 said "Helped". Ride 3's gold star was kept.
5. **Two tabs that save in the same millisecond lose a move,** even on different rides. That happened
   12 times in 12 by script. A person is unlikely to manage it.

## 2027-01-09, at a17644f (a second look, where the first didn't)

**One small bug found,** and none in the rules, the sums or saving. I tried the released site in a
real Chromium, with touch emulated. I tried no other browser, real phone or screen reader.

- All 999 rides, played by Hint and Show me at 390 by 800, with a failed start after each clue. In
  20,802 states, the chains and Deck pulls matched my own sums, Start and Hint stayed in view, and no
  labels overlapped. All 6,268 aims were met, and no two rides start alike.
- 4,500 random touches and keys with up to three fingers down. Nothing stuck or panicked, the riders
  were drawn on their mounts, and a reload gave the same seats.
- Keys after the focused button is disabled, in the list of rides, held down and with modifiers.
  Double clicks, long presses, wide fingertips, the wheel and the right button in a drag, turning the
  phone with the popover open, and the browser's Back after another tab has played.
- Tooltips, the sound's switch in two tabs, 24 window sizes at three sizes of text, and high contrast.

### Bug

1. **A tooltip covers the other row of tools, and takes the click that was meant for a button there.**
   Use a mouse at 1366 by 860, and begin each case on ride 3 as it starts. The right answer is that
   the button acts on the first click. The tooltip can be seen, but it stays for as long as the
   pointer is on it (I waited six seconds), and only a second click works.
   - Turn a deck. On the way down to Undo, pause over Bookmark for half a second, and then click
     Undo. Nothing is undone. At 7796bcc the same movement undoes the turn, and the ticket says that
     a player who never uses the bookmark plays the same game.
   - Press Q Q Q B A A X. Rest on Hint for half a second, move to Go back and click. It should give
     13.86 and 27.71, but the chains stay at 15.59 and 31.53.
   - Bookmark, and turn the top deck three steps clockwise. Rest on Redo, move to the middle of
     Bookmark and click. No bookmark is made. So A A R then gives 13.54 and 28.51, from the old one,
     and not 13.86 and 27.71.

   Bookmark's tooltip covers 85% of Undo, Redo and Reset. Go back's covers most of Reset and Hint,
   and Hint's most of Go back. It's the same at 1920 by 950. No click was lost without a pause.

### For the owner to decide

README.md rules out none of these, and I saw each happen. The five points above still stand.

1. **On a phone that has to scroll, a swipe that starts on a deck turns it.** At 375 by 553, on ride
   3, a swipe up from the middle deck's 5 o'clock turned it five steps, and didn't scroll.
2. **Large text squeezes Start out on a phone.** With the browser's font at 24 pixels, Start is 30
   pixels wide at 390 by 800. At 360 it's 18, and a tap on its middle opens the bookmark's popover.
   It was as narrow before the ticket. The turn buttons also lie over the mounts at 3 and 9 o'clock.
3. **A light high-contrast theme hides the chains' ring, their dotted gap and a clue's dashed arrow,**
   which are then white on white. The readings in words still show.
4. **The letter keys do nothing on a Russian layout,** though Ctrl+Z works.
5. **With reduced motion, the organ plays only the waltz's first beat.**
