// The explanation of the page, with a list of its keyboard shortcuts.
import icons { Icon }
import widgets/dialog { Dialog }
import widgets/shortcuts
import ./keys

var is_open = false

pub fn open() { @is_open = true }

pub view Help() {
  <button class="ghost" on.click={open()}><Icon name={icons.info}/>"Help"</button>
  if @is_open {
    <Dialog aria-label="How it works" on.close={@is_open = false}>
      <h2 tabindex="-1" autofocus>"How it works"</h2>
      <ol>
        <li>
          <strong>"Tune the six gold notes. "</strong>
          "Drag one up or down. The melody goes clockwise from the top left, and round again."
        </li>
        <li>
          <strong>"Draw ornaments. "</strong>
          "Each is for a kind of interval: a step is 1 note of the scale, a skip 2, a leap 3 or "
          "more, and a wide leap 5 or more. Your drawing is stretched to fit, and turned over "
          "when the tune falls."
        </li>
        <li>
          <strong>"Give each its generations. "</strong>
          "An ornament acts from its first generation to its last, or to the end, and elsewhere "
          "it's as if switched off. Acting in generation 2 means decorating the line before it to "
          "make generation 2. Aurora has broad figures low and trills high."
        </li>
        <li>
          <strong>"The most specific match wins. "</strong>
          "Size counts first: a repeated note, a step, a skip or a wide leap, then a leap, and "
          "last any interval. For the same size, up or down alone beats “up or down”. Next, the "
          "range with fewer generations wins: one that runs to the end has more than any that "
          "doesn't, and of two such, the later start wins. A tie goes to the first in the list. "
          "If the winner has no room, the note stays plain in that generation."
        </li>
        <li>
          <strong>"Let it grow. "</strong>
          "The new notes make new intervals, which are decorated in turn, down to the shortest "
          "note. No note ever moves: it only gives up some of its time. A generation that adds no "
          "note is left out, and later ones keep their numbers and instruments."
        </li>
        <li>
          <strong>"Let it swing. "</strong>
          "With Swing on, an ornament's beats go in pairs: the first takes two thirds of the "
          "pair's time, and the second one third. A last beat with no partner keeps its length. "
          "Every generation swings, within the notes of the one before. The shortest note still "
          "holds, so the number of notes can change. The drawing pad and the little crystals in "
          "the list stay even."
        </li>
        <li>
          <strong>"Read the snowflake. "</strong>
          "Each crystal is an ornament and its mirror image. Time runs from root to tip, and "
          "pitch sets the width. Its branches decorate its notes in later generations."
        </li>
      </ol>
      <shortcuts.Sheet commands={keys.commands}/>
      <small>
        "The up and down arrows move a note that has the focus, and Delete rubs out a drawn one."
      </small>
      <footer><button class="primary" on.click={@is_open = false}>"Close"</button></footer>
    </Dialog>
  }
}
