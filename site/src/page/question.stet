// Asks before much rewound drawing is forgotten.
import widgets/dialog { AlertDialog }
import ./pointer
import ./stage { ask }

// This is drawn for just as long as the world is waiting, so the two can't disagree.
pub view Question(drawing_edits: Size) {
  // A button or a finger may still be down, and mustn't go on drawing after the answer.
  task end_stroke { pointer.let_go() }

  <AlertDialog aria-labelledby="question" on.close={ask(:keep)}>
    <h2 id="question">
      "Forget the {drawing_edits.with_commas()} drawing edits that were rewound?"
    </h2>
    <footer>
      <button autofocus on.click={ask(:keep)}>"Keep"</button>
      <button class="danger" on.click={ask(:forget)}>"Forget"</button>
    </footer>
  </AlertDialog>
}
