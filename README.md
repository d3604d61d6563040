# Balance the Sea Carousel

This is a puzzle in a web page. You seat crabs, squid and whales round the three decks of a carousel,
and turn the decks, until the ride neither pulls sideways nor rocks. Twelve rides each bring in an
idea, and mystery rides follow them, up to number 999.

## Running it

The game is written in Stet, as HTML and SVG. Stet's pages are experimental, and this one has been
tried only in Chromium. You need Node 22.15 or later, and for the tests Chromium and Python 3.

    stet run --watch       # serves it at http://127.0.0.1:8080
    stet prove             # proves the claims
    stet test --scripts    # runs the tests, and the scripts in test/
    stet release           # writes the site to site/dist

## Passing a ride

Drag an animal to a mount, or press one and then the other. Turn a deck by dragging it round, or with
the arrows beside it. Two panels lay the animals' pulls head to tail, and your job is to close both
chains and then start the ride. It can all be played by keyboard, and `?` lists the keys.

Try ride 3, where everyone is already aboard:

1. Press All rides and choose Whale Sandwich. The chains are off by 13.54 and 28.51.
2. Press Q three times to turn the top deck, and S four times to turn the middle one. Both chains
   now say "Closed".
3. Press G to start the ride. The page says "Passed: no sideways pull, and no rocking.", and your
   ticket has a gold star.

This plays the same ride from the project's folder, and prints that verdict:

```sh
stet eval site/src/app.stet <<'END'
tab = open_tab("/"); tab.click("All rides"); tab.click("Ride 3: Whale Sandwich")
  for key in "q q q s s s s g".words() { tab.press(key) }; tab.texts(css(".verdict"))
END
```

## The rules

### The rides

- Each deck has twelve mounts, 30° apart, and turns as a unit. A broken mount never holds an animal,
  and no mount holds two. Some animals start bolted on, and move only with their deck.
- A crab weighs 1 or 2, a squid 3 to 5, and a whale 6 to 9. In the second chain, which shows the
  rocking, a pull counts once on the bottom deck, twice in the middle and three times on top.
- Two animals that want one mount trade places, which is a move even if they weigh the same. To call
  one back, drag it off the carousel or press its place in the queue.
- Any arrangement passes if every animal is aboard, and both the pull and the rocking cancel exactly.
  You earn the pass by starting the ride. You can start an unbalanced one too, and watch it lurch.
- A third panel, Deck pulls, adds up each deck. It says "No pull", "toward" an hour or "match" only
  if that's exact. Like the chains, it previews a move, and says "Would be" while it does.
- No ride has to be passed to open another. A new player is offered rides 1 to 13, and one more as
  each mystery ride is opened. A number always gives the same ride, since saved games rely on that.

### Hints and stars

- Hint gives a clue and moves nothing. Show me then makes that move, and is Hint again once the ride
  has changed or the page is reloaded.
- A clue's aim is the pull that its deck would end with if hints were followed. The clue and its
  aim stay until the next clue, a Reset of that ride in any tab, another ride or a reload.
- A try is helped from its first clue on, in whichever tab that was given. Deck pulls isn't help, and
  neither is Hint on a balanced ride. Only Reset begins an unhelped try, even if nothing has moved.
- Undo, Redo and Go back never take help back, even across a Reset. They lead to a helped try just
  when the present try is helped, or the arrangement that they bring back came from a helped one.
- A pass earns a gold star if its try was unhelped, and otherwise a silver one. A ride keeps its pass
  and its best star, whatever is done to it later.

### Undo and the bookmark

- Undo takes back a move, hinted or not, a Reset or a Go back. Another tab's clue doesn't clear it.
- Bookmark (B) notes the ride as this tab shows it, even if the tab has missed another's save. It
  replaces any earlier bookmark, changes nothing else, and isn't a step for Undo.
- Go back (R) puts every animal and deck where it was bookmarked. Like a move, it's saved, withdraws
  the verdict and lets go of an animal in hand. It's disabled, and its key does nothing, while
  there's no bookmark or everything is already in its own place, and not in a twin's.
- The bookmark belongs to its tab, and isn't saved. Only a reload or opening a different ride drops it.

### Saving

- The browser remembers how each ride was left, whether it's helped, and its star. A star, a clue or
  a move that's two seconds old outlasts a crash, and the page comes back on the last ride played.
  A star that has been saved isn't lost to another tab.
- While storage is full, one line in the queue's panel says that play isn't saved, or else that the
  sound's setting isn't, and covers no control. The tab's first step that has room saves all its
  play. If another tab has changed the same ride meanwhile, this tab's arrangement stands.
- Games that earlier versions saved open as they were, and never undo later play. If that version
  had no gold, its passes are silver, and a ride counts as helped unless it's just as it starts.
- If the saved text isn't JSON, or has no list of records, the game comes from a spare copy. With no
  spare it starts afresh, and the page says so until the first step. A step is anything that's saved,
  so picking an animal up isn't one. Either way, the next save copies that text to "sea-carousel.unread".

The game is kept under "sea-carousel". The spare is in Stet's `:unsent` area, which outlasts a crash,
and a count of saves tells which copy is newer. A star in either counts, and so does a clue, until
Reset has begun a later try. Gold and help are also kept under "sea-carousel-marks", since an earlier
version would drop them from both copies. With all 999 rides, it comes to about 0.75 MB.

### The page

- At 1366 by 860, all three panels are in view. In a narrow or short window, a button at the top puts
  Deck pulls in the chains' place. At 390 by 800, the queue, the decks, both chains and the buttons
  are in view together, and Bookmark and Go back are behind the bookmark icon beside Start.
- No deck hides an animal, no two labels of a chain overlap, and Deck pulls keeps each direction on
  one line. From 320 pixels wide, the ticket covers no mount, animal or control.
- With the browser's font at 16 to 24 pixels, and from 320 pixels wide, every button holds its words,
  and Start is at least 44 pixels each way. Nothing is cut off at the side, and no button covers
  another, or the middle of a mount. The text grows with the font, and the page may then scroll down,
  but never sideways. Where there's no room for Start beside the tools, it goes below them.
- A press reaches the animal that's drawn in front, and isn't a drag until it has gone ten pixels. A
  tooltip may lie over a button, but never takes a press that's meant for it.
- While the page is taller than the window, those ten pixels also decide what a touch that would turn
  a deck does. If it sets off more up or down than sideways, it scrolls the page and changes nothing
  in the ride. Otherwise it turns the deck, wherever it goes next. Taps, carrying an animal and the
  mouse don't go by this rule.
- In a light or a dark high-contrast theme, every mark in the three panels, and each arrow on the
  carousel, has a contrast of at least 3 to 1. The panels take the theme's colors, and the carousel
  keeps its night sky, with a darker pole.

## Known limits

- The letter keys do nothing on a Russian layout.
- With reduced motion, the organ plays only the waltz's first beat.
- A swipe down from a deck may start a phone's pull-to-refresh, which hasn't been tried.
- With a large font on a phone, Tab reaches Start before the tools above it.
- A drawing's numerals and labels grow with the drawing, and not with the font.
- The pointer can't rest on a tooltip to keep it open.
- Play that had no room in storage lasts only as long as its tab, and other tabs can't see it. A
  reload then loses its clues along with its moves.
- If two tabs save within a few milliseconds, one's move may be lost. Its star or its clue is saved
  again, unless that tab closes within half a second.
- A crash can take the last minute of play in a tab that runs a version with no spare. It can also
  do so, with no warning, if the browser refuses Stet the IndexedDB where the spare goes.
- After a rollback to a version with no gold has saved, every ride that isn't as it starts is helped.
- After a crash, the page shows an older game for a moment. A move that's made in that moment may be
  undone, or stand in place of the lost ones, but no star or clue is lost.
- An open tab saves its passes again if they're erased, so close the game before clearing its data.

## What's proved

**Moves.** No ride ever has an animal on a broken mount, or two on one mount. The ride on the page
always has the animals, weights and broken mounts that its number starts with, and its bolted animals
are on their own mounts. That holds however it was reached, even from a save that was edited by hand.
A move is refused only for a broken mount, a bolted animal or an animal that doesn't exist, and then
it changes nothing. A seated animal lands on the chosen mount, and whoever was there takes its old
place. One that's called back goes to the queue, and a turn moves the chosen deck by the given amount.
No move changes anything else. Returning to a kept arrangement puts everything just where it was.

**Balance.** A ride passes if and only if everyone is aboard and both sums are zero. A failure names
the right fault, or the right number of waiting animals, and once everyone is aboard, a chain has no
gap just when its sum cancels. The sums are exact: they're kept as whole numbers a and b in
(a + b√3) / 2, which is zero only if both are, and the twelve directions are truly 30° apart. A ride
that passes doesn't rock about any other whole-numbered height either. Its top and bottom decks pull
alike, and its middle deck pulls twice as hard the other way.

**Deck pulls.** A deck's pull is the exact sum of its own animals' pulls. It's found to have no pull,
or to match another deck, just when that's exact. A pull "toward" an hour is exactly in line with it,
and one "between" two hours is in line with neither.

**Hints and stars.** There's no hint if and only if the ride passes, and every hint has a clue that
holds its move. No move changes whether a try is helped, Reset gives the ride's start unhelped, and
returning to an arrangement is helped just as the rules say. Recording a ride adds a pass exactly when
the player starts it and it passes, and gold exactly when that try also isn't marked as helped.

**Saving.** Recording a ride leaves the others as they were, and makes it the last ride played. It
reopens with the same seats, turns and help, or as it starts if it has no record, and an earlier
version's ride is helped as the rules say. The mystery rides on offer are those that have a record,
and the first that hasn't. Merging two copies gives the stars of both and no others, the newer one's
arrangements, and the help of either unless the newer has gone on to a later try. No step is saved
unless it has first called for the latest game, and a save keeps every star that it has just read.

The compiler also checks that the page makes a new move only by `game.play`, records a start only by
`game.start` and opens a ride only by `commands.run`. It writes to storage only through the sound's
switch and the four `write_` functions in saves.stet.

The proofs begin at a move or a save, and end at a value, so they believe a pass that's written into
the saved text by hand. They take each ride's start as given, and those in app.stet rest on Stet's
experimental model of a page. They say nothing of a call that panics. Indexes and sums that aren't
proved safe are checked on every call. So are the rules that a puzzle bolts its animals to free, sound
mounts, that the search finds a hint for an unbalanced ride, and that Undo, Redo and Go back stay on
the same ride.

## What's only tested

- All 999 rides are made, solved by legal moves and solved by hints, and their starts are compared
  with fingerprints, which leave out titles and tips. Hints are also tried from random positions.
  They don't always take the shortest way.
- The controls are tested, and not proved, to make the right move, to end a drag, and to bring back
  the right arrangement. The same goes for a clue marking its try as helped, and for the bookmark's
  rules. Besides examples, game.tests plays in two tabs, and compares both with a plain model.
- Of what finally reaches storage, the proofs say only that no star is dropped. Tests show that each
  step is saved, on the latest game, with the right arrangement and help and no unearned star. They
  also cover reading and writing the text, and telling which copy is newer and which try is later.
- The tests in site/src/saving try a full storage, missed and simultaneous saves, earlier versions'
  games, and a crash after each kind of step. They show that bad seats or turns cost only that ride's
  arrangement, and that no bad record spoils another. test/crash.py kills a real Chromium.
- All that's drawn or worded is only tested, which includes a clue's aim and that a direction names
  the right hours. The drawings use floats, but "Closed", the hours and the verdict don't.
- The page's layout is measured in Chromium alone, with rides 1 to 13 on a phone, and the ticket in
  48 sizes of window. A shorter phone still has to scroll. Touch is emulated, in twelve directions.
- test/fonts.py measures each screen with four sizes of font in a dozen widths, but checks only on a
  phone that the text keeps up. test/contrast.py tries only Chromium's own two themes.

Nothing checks how the organ sounds.

## The code

The code is in site/src, where a file's tests and styles are beside it. site/style.css has only what
the whole page shares, app.css lists the layouts, and player.tests has the page tests' helpers.

| Files | What they do |
|-|-|
| exact, ride, balance | They have the rules, and their claims. |
| puzzle, tour, mystery | They make each ride backward from its answer. |
| attempt | It ties a ride in play to its number, and marks whether it's helped. |
| hint, steering | They search for a hint, and give its clue. |
| progress, with its parts in progress/ | They say what's saved, and how it's read, recorded and merged. |
| saves | It keeps the two copies and the marks in the browser's storage. |
| layout, chain, labels, spin, words | They work out geometry and wording, as plain functions. |
| game, hand, drags, motion, commands, keys, organ | They hold the page's state. |
| app, and the rest | They draw the views. |

The page uses Stet's look, icons, dialogs, tooltips, shortcuts, the popover of widgets/menus,
extra/undo and the drag tracker of extra/sortable. It leaves out sortable's lists, since mounts are
fixed places on a ring, and toasts, since nearly every move has a message and one steady line is
easier to follow. It leaves out widgets/list_keys, since the arrow keys go both round a deck and
between decks, and widgets/tabs, since a phone has no height for a row of them.
