# Balance the Sea Carousel

A puzzle in a web page. Seat crabs, squid and whales round the three decks of a carousel, and turn
the decks, until the ride neither pulls sideways nor rocks. There are twelve rides that each bring
in an idea, and then mystery rides, up to number 999, which are made from their numbers.

It's written in Stet, as HTML and SVG. Stet's pages are experimental, and this one has been tried
only in Chromium. These commands need Node 22.15 or later, and the tests need Chromium too.

    stet run --watch    # serves it at http://127.0.0.1:8080
    stet prove          # proves the claims
    stet test           # runs the tests
    stet release        # writes the site to site/dist

## How to play

- Drag an animal to a mount, or press one and then the other. Two animals that want one mount trade
  places. Drag one off the carousel, or press its place in the queue, to call it back.
- Turn a deck by dragging it round, or with the arrows beside it.
- The two panels lay the animals' pulls head to tail. When everyone is aboard and both chains are
  closed, start the ride. You can start an unbalanced one too, and watch it lurch.
- Hint makes one move toward an answer. Undo takes back a move, a hint or a reset.
- It can all be played by keyboard, and `?` lists the keys.

The browser remembers how each ride was left, and which have passed. No ride has to be passed to
open another. A new player is offered rides 1 to 13, and one more as each mystery ride is opened.

## The rules

- Each deck has twelve mounts, 30° apart, and turns as a unit, with its broken mounts.
- A broken mount never holds an animal, and no mount holds two.
- A ride passes only if every animal is aboard, and both the pull and the rocking cancel exactly.

The brief left these open, so they were decided here:

- Weights are from 1 to 9. A crab weighs 1 or 2, a squid 3 to 5, and a whale 6 to 9.
- In the second chain, a pull counts once on the bottom deck, twice in the middle and three times
  on top.
- Some animals start bolted on, and move only with their deck. They give a puzzle somewhere to begin.
- Any arrangement that meets the rules passes, and not only the one that a ride was made from.

## What's proved

- No ride ever has an animal on a broken mount, or two on one mount, however it was reached. That
  includes Undo, and a saved game that was edited by hand.
- No move adds or loses an animal, changes a weight, mends a mount or takes a bolted animal off its
  mount. A move that's refused changes nothing.
- Seating is refused only for a broken mount, a bolted animal or an animal that doesn't exist.
  Otherwise the animal lands on the chosen mount, and nobody else moves but the one that was there.
- A turn moves all twelve mounts of one deck by the same amount, and no others.
- The inspection passes a ride if and only if everyone is aboard and both sums are zero. When it
  fails a ride, it names the right fault.
- Those sums are exact. They're kept as whole numbers a and b in (a + b√3) / 2, the twelve
  directions are truly 30° apart, and such a number is zero only if a and b both are.
- A ride that passes doesn't rock about any other whole-numbered height either. Its top and bottom
  decks pull alike, and its middle deck pulls twice as hard the other way, as the help says.

## What's only tested

- Each of the 999 rides can be solved by legal moves. The tests play every one.
- Hints reach an answer. That's tried from the start of the first twelve rides, and from random
  positions of the first thirty. They don't always take the shortest way.
- All that's drawn or worded: the chains, the size of a gap, the carousel and the verdict's text.
  The drawings use floats, but "Closed" and the verdict come from the exact sums.
- That a press, a drag, a touch or a key reaches the seating or the turn that it should, and that
  Undo, saving and a second tab keep the right arrangement.

Nothing checks how the organ sounds.

## The code

It's all in site/src, where a file's tests and styles are beside it.

| Files | What they have |
|-|-|
| exact, ride, balance | The rules, and all of the claims |
| puzzle, tour, mystery | The rides, each made backward from its answer |
| hint, steering | The search for a hint |
| progress | What's saved |
| layout, chain, spin, words | Geometry and wording, as plain functions |
| game, hand, drags, motion, commands, organ | The page's state |
| app, and the rest | The views |

The page uses Stet's look, icons, dialogs, tooltips, shortcuts, extra/undo and the drag tracker of
extra/sortable. It leaves out sortable's lists, since mounts are fixed places on a ring and not an
order, and toasts, since nearly every move has a message and one steady line is easier to follow.
It leaves out widgets/list_keys too, since the arrow keys move in two directions here, round a deck
and between decks.
