// How to play, by pointer or by keyboard.
import widgets/dialog
import widgets/shortcuts
import ./keys

pub view Primer(...h2) {
  <h2 ...>"How to play"</h2>
  <ol>
    <li>
      <strong>"Cut. "</strong>
      "You may remove one arrow, and then so may your opponent. Every record keeps a way out."
    </li>
    <li>
      <strong>"Steer. "</strong>
      "From START, the face on each record’s label picks which arrow to follow."
    </li>
    <li>
      <strong>"Loop. "</strong>
      "When a record comes up again, add up the moods inside that loop. Whatever played before it doesn’t count."
    </li>
  </ol>
}

pub view HelpDialog(on.close) {
  <dialog.Dialog class="roomy" aria-label="Help" on.close={on.close()}>
    // If Close had the focus, a short window would open at the foot of the help.
    <Primer tabindex="-1" autofocus/>
    <p>
      "Sunny wins if the total is more than 0, and Misty wins otherwise. Look for the loops "
      "that your opponent could trap you in, and remember that they cut after you."
    </p>
    <p>
      <strong>"Show me why "</strong>
      "opens the winner’s plan once a game is over, with an ending for every way that the loser "
      "could play against it. Step through them on the board. Your own game stays as it was."
    </p>
    <p>
      <strong>"Cuts I’ve tried "</strong>
      "notes how each finished game against the house began. Before your next first cut, a tick "
      "marks an opening that can win, and a cross one that loses. Reading notes and plans never "
      "costs you a gold record."
    </p>
    <p>
      "Try an opening again, and the house varies its reply where it can, while Turn by turn "
      "shows what it did last time."
    </p>
    <p class="muted">
      "During a game, you can hear any record that you can’t pick by pressing it."
    </p>
    <shortcuts.Sheet class="wide-only" commands={keys.bindings}/>
    <button on.click={on.close()}>"Close"</button>
  </dialog.Dialog>
}
