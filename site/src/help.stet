// The rules, as the player is told them.
import icons { Icon }
import widgets/dialog
import widgets/shortcuts
import ./creatures { Portrait }
import ./keys

pub view Help(on.close) {
  <dialog.Dialog class="help" aria-label="How to play" on.close={on.close()}>
    <header>
      <h2>"How to play"</h2>
      <button class="ghost icon" aria-label="Close" on.click={on.close()}>
        <Icon name={icons.x}/>
      </button>
    </header>
    <ol>
      <li>
        <Portrait weight={2}/>
        <p>
          <b>"Seat every animal. "</b>
          "Its number is its weight. A broken mount can’t hold anyone, and an animal with a padlock"
          " is bolted on. Turn a deck, and everything on it goes round together."
        </p>
      </li>
      <li>
        <Portrait weight={4}/>
        <p>
          <b>"Close the first chain. "</b>
          "Each animal pulls outward from the pole. Laid head to tail, their arrows have to come"
          " back to the ring that they start from, or the ride pulls sideways."
        </p>
      </li>
      <li>
        <Portrait weight={7}/>
        <p>
          <b>"Close the second chain too. "</b>
          "A high seat has more leverage, so a pull counts three times on the top deck, twice in"
          " the middle and once at the bottom. If these don’t cancel, the pole rocks."
        </p>
      </li>
    </ol>
    <p class="aside">
      "Both chains close only when the top and bottom decks pull alike, and the middle deck pulls twice"
      " as hard the other way. It has to be exact. Deck pulls adds up each deck for you, and"
      " it’s free to use."
    </p>
    <p class="aside">
      <b>"Stuck? "</b>
      "Hint gives a clue, and a pull to aim for, which Deck pulls draws as a dashed arrow. Then Show"
      " me makes that move."
    </p>
    <p class="aside">
      <b>"Another idea? "</b>
      "Bookmark (B) notes the ride as it stands, and Go back (R) returns to it, in one step that"
      " you can Undo. There’s one bookmark, which lasts until you open another ride or reload."
    </p>
    <p class="aside">
      <b>"Go for gold. "</b>
      "A ride that you solve alone earns a gold star. After a clue it’s silver, even if you Undo"
      " or Go back, until you Reset and try afresh. A bookmark made after a clue still leads to"
      " silver. A ride keeps its best star."
    </p>
    <details>
      <summary>"Playing by keyboard"</summary>
      <p class="aside">
        "Tab to an animal or to the carousel. The arrow keys go round a deck and between decks, Enter"
        " picks up and puts down, and Delete sends an animal back to the queue."
      </p>
      <shortcuts.Sheet commands={keys.all}/>
    </details>
  </dialog.Dialog>
}
