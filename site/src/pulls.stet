// The panel that shows each deck's total pull.
import vectors { vec2 }
import ./arrow { Arrow }
import ./balance { deck_pull }
import ./chain { deck_tips }
import ./dial { Dial }
import ./game
import ./hand
import ./layout { Point, point_of }
import ./motion
import ./ride { Deck }
import ./words { Phrase }

// How far the longest arrow goes from the center.
const reach = 50.0

pub view Pulls() {
  live top = deck_pull(hand.preview, :top)
  live bottom = deck_pull(hand.preview, :bottom)

  <section class="pulls plate" aria-label="Deck pulls">
    <h3>"Deck pulls"</h3>
    if hand.is_previewing { <p class="previewing">"Would be"</p> }
    <Compass/>
    <dl>
      for deck in Deck.all {
        <div class={deck.name}>
          <dt>"{deck.title} deck"</dt>
          <dd><PullWords phrase={words.pull_reading(deck_pull(hand.preview, deck))}/></dd>
        </div>
      }
    </dl>
    <p class="likeness" class.alike={@top == @bottom}>{words.likeness(@top, @bottom)}</p>
    if game.clue is some(clue) {
      <p class="aim {clue.deck.name}">
        <b>"{clue.deck.title}: "</b>
        <PullWords phrase={words.aim(clue.aim)}/>
      </p>
    }
  </section>
}

view PullWords(phrase: Phrase) {
  if phrase.direction is some(way) {
    {phrase.before} <span class="direction">{way}</span> {phrase.after}
  } else {
    {phrase.text()}
  }
}

view Compass() {
  live tips = deck_tips(hand.preview, motion.turns)
  live aim = game.clue.map(clue => point_of(clue.aim))
  live longest = max(@tips.map(tip => tip.length()).max() else 0.0, @aim?.length() else 0.0)

  // Weak pulls don't fill the dial, so that a near miss still looks small.
  live scale = reach / max(@longest, 4.0)

  <svg
    class="compass"
    viewBox="-64 -64 128 128"
    role="img"
    aria-label="Each deck’s pull, drawn as an arrow from one center"
  >
    <circle class="rim" r={reach}/>
    <Dial top={-54} middle={3} bottom={61} side={58}/>
    for deck in Deck.all.reversed() { <DeckArrow deck={deck} tip={@tips[Int(deck)] * @scale}/> }
    if game.clue is some(clue) and @aim is some(aim) {
      <g class="aim-arrow">
        if clue.aim.is_zero() {
          <circle class="still" r="14"/>
        } else {
          <Arrow from={vec2(0.0, 0.0)} to={aim * @scale} head={8.0}/>
        }
      </g>
    }
  </svg>
}

// A lower deck's arrow is broader, and lies beneath, so that all show when they coincide.
view DeckArrow(deck: Deck, tip: Point) {
  depth = F64(Int(deck))

  <g class="deck-pull {deck.name}">
    if deck_pull(hand.preview, deck).is_zero() {
      <circle class="still" r={3.0 + 3.5 * depth}/>
    } else {
      <Arrow from={vec2(0.0, 0.0)} to={tip} head={8.0 + 4.0 * depth} flare={0.45 + 0.12 * depth}/>
    }
  </g>
}
