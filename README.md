# Balance the Sea Carousel

A puzzle in a web page. Seat crabs, squid and whales round the three decks of a carousel, and turn
the decks, until the ride neither pulls sideways nor rocks. There are twelve rides that each bring
in an idea, and then mystery rides, up to number 999, which are made from their numbers.

It's written in Stet, as HTML and SVG. Stet's pages are experimental, and this one has been tried
only in Chromium. These commands need Node 22.15 or later, and the tests need Chromium too.
The scripts in test/, which drive a real browser, need Python 3.

    stet run --watch    # serves it at http://127.0.0.1:8080
    stet prove          # proves the claims
    stet test           # runs the tests, and with --scripts those in test/ too
    stet release        # writes the site to site/dist

## How to play

- Drag an animal to a mount, or press one and then the other. Two animals that want one mount trade
  places. Drag one off the carousel, or press its place in the queue, to call it back.
- Turn a deck by dragging it round, or with the arrows beside it. If the page scrolls, set off
  sideways with your finger, since a swipe up or down scrolls it.
- Two panels lay the animals' pulls head to tail. When everyone is aboard and both chains are
  closed, start the ride. You can start an unbalanced one too, and watch it lurch.
- A third, Deck pulls, adds up each deck. In a narrow or short window, a button at the top puts it in
  the chains' place.
- Hint gives a clue and a pull to aim for, and then Show me makes that move. Undo takes back a move,
  hinted or not, or a reset.
- Bookmark (B) notes an arrangement, and Go back (R) returns to it after you've tried another idea.
  On a phone, they're behind the bookmark icon beside Start.
- A ride that's solved with no clue earns a gold star, and any other a silver one.
- It can all be played by keyboard, and `?` lists the keys.

The browser remembers how each ride was left, and the star it has. No ride has to be passed to
open another. A new player is offered rides 1 to 13, and one more as each mystery ride is opened.

## The rules

- Each deck has twelve mounts, 30° apart, and turns as a unit, with its broken mounts.
- A broken mount never holds an animal, and no mount holds two.
- A ride passes only if every animal is aboard, and both the pull and the rocking cancel exactly.
- A pass is earned by starting a ride that passes, and is kept whatever is done to the ride later.
- Its star is gold if the try was unhelped, and otherwise silver. A ride keeps its best star.
- A try is helped from its first clue on, and that's saved with the ride, like a move. Only Reset
  begins an unhelped try, even if nothing has moved. Undo, Redo and Go back never take help back,
  and what they bring back from a helped try is helped. A helped try never earns gold.
- Passes from before there was gold are silver, and a ride that was saved then is helped unless it's
  just as it starts.
- A pass or a gold star that has been saved isn't lost to another tab.
- A deck reads "No pull" or "toward" an hour, and the top and bottom "match", only if that's exact.
  Deck pulls isn't help, and neither is Hint on a balanced ride.
- A clue moves nothing. Show me makes its move, and is Hint again once the ride has changed or the
  page is reloaded. A clue's aim is the pull that its deck would end with if hints were followed. It
  stays until the next clue, Reset, another ride or a reload.
- Bookmark notes the ride as it stands, in place of any earlier bookmark. It changes nothing else,
  and isn't a step for Undo.
- Go back puts every animal and every deck where it was bookmarked. Like a move, it's one step for
  Undo, is saved, withdraws the verdict and lets go of an animal in hand. It's disabled, and its key
  does nothing, while there's no bookmark or everything is already in its place.
- The bookmark belongs to its tab, and isn't saved. Only opening another ride, or a reload, drops it.
- While storage is full, one line in the queue's panel says that play isn't saved, or else that the
  sound's setting isn't, and covers no control. The tab's first step that has room saves all its play.
  If another tab has changed the same ride meanwhile, this tab's arrangement stands. A clue in either
  tab counts.
- A star, a clue or a move that's two seconds old outlasts a crash, and the page comes back on the
  last ride played. Games that earlier versions saved open as they were, and never undo later play.
- If the saved game can't be read at all, the page says so until the player's first step. A step is
  anything that's saved, so picking an animal up isn't one.
- A number always gives the same ride, since saved games rely on that.
- No deck hides an animal, and from 320 pixels wide the ticket covers no mount, animal or control.
- At 390 by 800, the queue, the decks, both chains and the buttons are in view together, and Deck
  pulls, Bookmark and Go back are one press away. At 1366 by 860, all three panels are in view.
- With the browser's font at 16 to 24 pixels, and from 320 pixels wide, every button holds its words,
  and Start is at least 44 pixels each way. Nothing is cut off at the side, and no button covers
  another, or the middle of a mount. The text grows with the font, and the page may then scroll down,
  but never sideways. Where a large font leaves no room for it beside the tools, Start goes below them.
- While the page is taller than the window, a touch that would turn a deck, and sets off more up or
  down than sideways, scrolls the page and changes nothing in the ride. One that sets off sideways
  turns the deck, wherever it goes next. Its first ten pixels decide. Taps, carrying an animal, the
  mouse and a page that fits don't go by this rule.
- In a light or a dark high-contrast theme, every mark in the three panels, and each arrow on the
  carousel, has a contrast of at least 3 to 1. The panels take the theme's colors, and the carousel
  keeps its night sky, with a darker pole.
- A tooltip may lie over a button, but never takes a press that's meant for it.
- No two labels of a chain overlap, and Deck pulls keeps each direction on one line.

The brief left these open, so they were decided here:

- Weights are from 1 to 9. A crab weighs 1 or 2, a squid 3 to 5, and a whale 6 to 9.
- In the second chain, a pull counts once on the bottom deck, twice in the middle and three times
  on top.
- Some animals start bolted on, and move only with their deck. They give a puzzle somewhere to begin.
- Any arrangement that meets the rules passes, and not only the one that a ride was made from.
- Deck pulls previews a move as the chains do, and says "Would be" while it does.
- Undo or Redo from a helped try always leads to a helped one, even across a Reset.
- A clue in another tab leaves this tab's Undo. A Reset there takes this tab's clue and aim.
- Go back restores the seats and turns, but can't take back a clue that came after the bookmark.
  After a Reset, it leads to a helped try if the bookmark was made after a clue, and not otherwise.
- Choosing the ride that's already open keeps the bookmark.
- Bookmark notes what the tab shows, even if that tab has missed another's save.
- Two animals of one weight that have traded places aren't as bookmarked, just as that's a move.

## Known limits

- The letter keys do nothing on a Russian layout.
- With reduced motion, the organ plays only the waltz's first beat.
- A swipe down from a deck may start a phone's pull-to-refresh, which hasn't been tried.
- With a large font on a phone, Tab reaches Start before the tools above it.
- A drawing's numerals and labels grow with the drawing, and not with the font.
- The pointer can't rest on a tooltip to keep it open.

## What's proved

Moves, as the page makes them (`Attempt.after`, `Ride.after` and `Ride.play`):

- No ride ever has an animal on a broken mount, or two on one mount. The ride on the page always has
  the animals, weights and broken mounts that its number starts with, and its bolted animals are on
  their own mounts. Both hold however it was reached, which includes Undo, Go back, Reset, a hint
  and a saved game that was edited by hand.
- A move is refused only for a broken mount, a bolted animal or an animal that doesn't exist, and
  then it changes nothing.
- A seated animal lands on the chosen mount. Whoever was there takes its old place, on a mount or in
  the queue. Nobody else moves, and no deck turns.
- Calling an animal back sends it to the queue. Nobody else moves, and no deck turns.
- A turn moves all twelve mounts of the chosen deck by the given amount, and no others. Everyone
  keeps their mount.
- No move changes whether a try is helped, and Reset gives the ride's start, unhelped. That a clue
  marks the try is only tested.
- Returning to a kept arrangement (`Attempt.back_to`) puts every animal and deck just where it was.
  The try is then helped if it already was, or if the arrangement came from a helped try, and not
  otherwise. That Undo, Redo and Go back use this, each with the right arrangement, is only tested.
- The compiler checks that a ride is opened only by `commands.run`. That this ends any drag first is
  only tested.

The inspection:

- It passes a ride if and only if everyone is aboard and both sums are zero. When it fails a ride, it
  names the right fault, or the right number of waiting animals. Once everyone is aboard, a chain
  has no gap just when the inspection finds that its sum cancels.
- Those sums are exact. They're kept as whole numbers a and b in (a + b√3) / 2, the twelve
  directions are truly 30° apart, and such a number is zero only if a and b both are.
- A ride that passes doesn't rock about any other whole-numbered height either. Its top and bottom
  decks pull alike, and its middle deck pulls twice as hard the other way, as the help says.
- A hint has no move to offer if and only if the ride passes. That its search finds one for any
  other ride is checked on every call.
- There's a clue just when there's a hint, and it holds that hint's move. Its words and its aim are
  only tested.
- A deck's pull is the exact sum of its own animals' pulls, with no height. It's found to have no
  pull, or to match another deck, just when that's exact. A pull "toward" an hour is exactly in line
  with it, and one "between" two hours is in line with neither. That these are the right hours, and
  not the opposite ones or others, is only tested.

What's saved (`Progress`, and the claims in app.stet):

- A save keeps every pass and gold star that it has just read from storage. That doesn't cover one
  that can't be read, or that another tab saves at the same moment.
- Recording a ride adds a pass exactly when the player starts it and it passes, and only for that
  ride. It adds gold exactly when that try also isn't marked as helped.
- Recording one ride leaves the others' records as they were, and makes it the last ride played.
- A recorded ride reopens with the same seats, turns and help, and one with no record is as it
  starts. One that an earlier version saved is helped unless it's as it starts.
- Merging two copies of the game gives the stars of both, and no others. Where both have a ride, the
  newer copy's arrangement stands. Help in either counts, unless the newer has gone on to a later
  try. Telling which copy is newer, and which try is later, is only tested.
- The mystery rides on offer are those that have a record, and the first that hasn't.
- No step is saved unless it has first called for the latest saved game. That the step then uses
  that game, and not a stale one, is only tested.
- The compiler checks that only `game.play` makes a move, that only `game.start` records a start,
  and that the page writes to storage only through the four `write_` functions in saves.stet and the
  sound's switch.

## Where the proofs stop

- They begin at a move or a save, and end at a value. No claim says which move a control asks for,
  that a step is saved at all, or what the page draws. That `saves.read` gives what's stored, and that
  the `write_` functions store what they're given, are only tested. The claims in app.stet rest on
  Stet's experimental model of a page.
- Of what the page finally writes to storage, they say only that no star is dropped. That it has the
  right arrangements, keeps the marks of help and has no unearned star is only tested. So "a helped
  try never earns gold" is proved for a try that's marked, and tested across reloads and tabs.
- They're about the saved value, and not its text. A pass that's written in by hand is believed.
- They take each ride's start as given, and assume that making it doesn't panic. The tests make all
  999.
- They say nothing of a call that panics. Indexes and sums that aren't proved safe are checked at run
  time, and so is the rule that a puzzle bolts its animals to free, sound mounts. That Undo, Redo
  and Go back stay on the same ride is checked on every call.

## How it saves, and what can still be lost

The game is kept under "sea-carousel", as it always has been. Each save also goes to a spare in
Stet's `:unsent` area, which outlasts a crash. A count of saves tells which copy is the newer, and a
star in either one counts. So does a clue, until there's a try with a higher number, which only Reset
makes. Gold and help are also kept under "sea-carousel-marks", since an earlier version would drop
them from both copies after a rollback. It all comes to about 0.75 MB for all 999 rides.

- Work that had no room lasts only as long as its tab, and other tabs can't see it. That goes for a
  clue too, so a reload then loses the help along with the hinted moves.
- If two tabs save within a few milliseconds, one's move may be lost. Its star or its clue is saved
  again, unless that tab closes within half a second.
- Once an earlier version has saved, every ride that isn't as it starts counts as helped again.
- Stet doesn't say if the browser refuses it IndexedDB, where the spare goes. Saves then outlast a
  reload, but a crash can take the last minute of them, and the page gives no warning.
- A tab that still runs an earlier version keeps no spare, so a crash can take its last minute too.
- After a crash, the page shows an older game for a moment. A move that's made in that moment may be
  undone, or stand in place of the lost ones. No star or clue is lost.
- If the text isn't JSON, or has no list of records, the game comes from the spare. With no spare,
  it starts afresh. Either way, the next save copies that text to the key "sea-carousel.unread".
- An open tab saves its passes again if they're erased, so close the game before clearing its data.

## What's only tested

- Each of the 999 rides can be solved by legal moves. The tests play every one.
- Each number still gives the ride that it first did. The tests hold fingerprints of all 999 starts,
  and open a game as the first version saved it. Titles and tips aren't in the fingerprints.
- Hints reach an answer. That's tried from the start of every ride, and from random positions. They
  don't always take the shortest way.
- A saved game comes back the same from its text. A bad value in a ride's seats or turns costs only
  that ride's arrangement, and no bad value in one record spoils another.
- That a press, a drag, a touch or a key reaches the move that it should, and that Undo, Reset, a
  reload and a second tab keep the right arrangement, verdict, help and stars. Besides examples,
  game.tests plays two rides in two tabs by keyboard, and compares both with a plain model.
- That Bookmark changes nothing else, how long a bookmark lasts, when Go back is disabled, and that
  one Undo takes it back. The model has bookmarks too.
- A press reaches the animal that's drawn in front. It isn't a drag until it has gone ten pixels.
- That a press goes through any tooltip, in each layout.
- Whether a touch on a deck scrolls or turns it. That's tried in twelve directions, with Chromium's
  emulated touch, and not on a real phone.
- Large text. test/fonts.py measures each screen with fonts of 16, 17, 20 and 24 pixels, in a dozen
  widths. That the text keeps up with the font is checked only on a phone. A drawing's numerals and
  labels grow with the drawing, and not with the font.
- High contrast. test/contrast.py measures each kind of mark in Chromium's own light and dark themes.
  A theme with other colors isn't tried.
- A tab that has missed another's save, as a frozen one does, catches up before its next step.
- Crashes. test/crash.py kills a real Chromium, and saving.tests plays one after each kind of step.
- A full storage and its warning, two tabs that save at once, an earlier version's game and one that
  can't be read.
- That the game fits a phone, with rides 1 to 13, and that the ticket is clear of it in windows of 48
  sizes. Both are measured in Chromium alone. A shorter phone still has to scroll.
- All that's drawn or worded: the chains and their labels, Deck pulls, the size of a gap, the
  carousel, the ticket, the list of rides and the reason for a refusal. The drawings use floats, but
  "Closed", a deck's hours and the verdict come from the exact sums.

Nothing checks how the organ sounds.

## The code

It's in site/src, where a file's tests and styles are beside it.

| Files | What they have |
|-|-|
| exact, ride, balance | The rules, and their claims |
| puzzle, tour, mystery | The rides, each made backward from its answer |
| attempt | A ride in play, tied to its number, and whether it's helped |
| hint, steering | The search for a hint, and its clue |
| progress | What's saved, and its claims |
| layout, chain, labels, spin, words | Geometry and wording, as plain functions |
| saves | The two copies and the marks in the browser's storage |
| game, hand, drags, motion, commands, organ | The page's state |
| app, and the rest | The views |

The page uses Stet's look, icons, dialogs, tooltips, shortcuts, the popover of widgets/menus,
extra/undo and the drag tracker of extra/sortable. It leaves out sortable's lists, since mounts are
fixed places on a ring and not an order, and toasts, since nearly every move has a message and one
steady line is easier to follow.
It leaves out widgets/list_keys too, since the arrow keys move in two directions here, round a deck
and between decks. Deck pulls has a plain switch in place of widgets/tabs, since a phone has no height
for a row of tabs, and a large window shows every panel at once.
