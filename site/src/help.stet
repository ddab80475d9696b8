// How to play.
import icons { Icon }
import widgets/dialog
import widgets/shortcuts
import ./keys

pub view HelpButton() {
  var is_open = false

  <button class="ghost" aria-label="How to play" on.click={@is_open = true}>
    <Icon name={icons.circle_question_mark}/><span class="wide-only">"How to play"</span>
  </button>
  if @is_open { <Help on.close={@is_open = false}/> }
}

view Help(on.close) {
  <dialog.Dialog class="help" aria-label="How to play" on.close={on.close()}>
    <h2 tabindex="-1" autofocus>"How to play"</h2>
    <p>
      "The grocer won't take his display apart, so the bad tomatoes have to be swapped at speed."
    </p>
    <ul>
      <li>
        <b>"Throw. "</b>
        "Pick a size, pull the tomato back against the band, and let go. To call it off, let go in front of the band."
      </li>
      <li>
        <b>"Follow the lines. "</b>
        "White ones show where weight is carried, and the thicker, the heavier. Yellow ones are a blow passing through."
      </li>
      <li>
        <b>"Don't bruise any more. "</b>
        "A tomato bruises when any one contact is more than its firmness, and it never recovers. Dark ones are soft, and pale ones are firm. Point at one to see what it can take, in newtons (N). A medium tomato weighs 1 N."
      </li>
      <li>
        <b>"Wait for the verdict. "</b>
        "Once it all settles, he counts the sound fruit, and the rows that have a sound tomato in every place. Complete every row for two stars, and do it in par for three. If the basket runs out first, you earn one if sound fruit and complete rows add up to more than they did at the start, and no more bruised tomatoes are on show than you found."
      </li>
    </ul>
    <h3>"Displays of your own"</h3>
    <ul>
      <li>
        <b>"Build. "</b>
        "Build a display opens your draft, of three to six rows. Pick some fruit, or a gap, and press where it should go. Or go to a place with Tab or the arrows, and press F, O, S or V for firm, ordinary, soft or very soft, X for bruised, or G for a gap."
      </li>
      <li>
        <b>"Try it, and keep it. "</b>
        "It needs a title, two tomatoes beneath each one above the bottom row, and something to mend. The basket holds up to six, and needs one for each bruised tomato or gap. Mend it in a trial, and Keep it puts it under Your displays, with your throws as its par and its hints."
      </li>
      <li>
        <b>"Pass it round. "</b>
        "Copy link gives an address that puts it on a friend's shelf. Its stars are its own, and don't count towards the 36. Rename changes its title and keeps its stars, Edit a copy makes it your draft, and Remove drops it with its stars."
      </li>
    </ul>
    <details><summary>"Keys"</summary><shortcuts.Sheet commands={keys.commands}/></details>
    <footer><button class="primary" on.click={on.close()}>"Got it"</button></footer>
  </dialog.Dialog>
}
