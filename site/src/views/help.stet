// How to play, by pointer or by keyboard.
import widgets/dialog
import widgets/shortcuts
import ../state/keys

pub view Primer() {
  <h2>"How to play"</h2>
  <ol>
    <li>
      <strong>"Cut. "</strong>
      "You may remove one arrow, and then so may your opponent. Every record keeps a way out."
    </li>
    <li>
      <strong>"Steer. "</strong>
      "From START, the face on each record’s label picks which arrow to follow."
    </li>
    <li>
      <strong>"Loop. "</strong>
      "When a record comes up again, add up the moods inside that loop. Whatever played before it doesn’t count."
    </li>
  </ol>
}

pub view HelpDialog(on.close) {
  <dialog.Dialog class="roomy" aria-label="Help" on.close={on.close()}>
    <Primer/>
    <p>
      "Sunny wins if the total is more than 0, and Misty wins otherwise. Look for the loops "
      "that your opponent could trap you in, and remember that they cut after you."
    </p>
    <p class="muted">
      "During a game, you can hear any record that you can’t pick by pressing it."
    </p>
    <shortcuts.Sheet class="wide-only" commands={keys.commands}/>
    <button on.click={on.close()}>"Close"</button>
  </dialog.Dialog>
}
