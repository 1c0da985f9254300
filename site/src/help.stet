// The rules and the controls.
import widgets/shortcuts
import ./example { Example }
import ./keys
import ./titled_dialog { TitledDialog }

pub view Help(on.close) {
  <TitledDialog
    title="How to play"
    subtitle="Honeypot ants store nectar in their own bodies. Give each chamber an ant with 1 to 6 drops."
    on.close={on.close()}
  >
    <div class="topics">
      <section>
        <Example ants={[4, 1, 5, 3, 2]}/>
        <h3>"A clue adds up its tunnel"</h3>
        <p>
          "It counts in a straight line, the way it points. No number repeats among the ants that it counts."
        </p>
      </section>
      <section>
        <Example ants={[2, 3, 6, 2, 5]}/>
        <h3>"A six plugs the way"</h3>
        <p>
          "The clue counts her and stops. Ants behind her may hold anything, unless another clue counts them."
        </p>
      </section>
      <section>
        <h3>"Working it out"</h3>
        <p>
          "Press a clue or a chamber to see the combinations that your numbers and notes still allow."
        </p>
        <p>"A clue turns green when it's met, and red when your numbers make it impossible."</p>
        <p>
          "Entering a number rubs it out of the notes in its tunnels. A chamber's only note stays, and so does one that still fits, since a number may repeat behind a six."
        </p>
        <p>
          "Undo brings back the notes that were rubbed out. So does replacing the number or taking it out, but only while its entry is the move that Undo would take back."
        </p>
        <p>"Every nest has one answer, and none needs a guess."</p>
      </section>
      <section>
        <h3>"What fits"</h3>
        <p>
          "A number fits a chamber if each clue that crosses it could still be met with that number there. Each clue is judged alone, by its tunnel's numbers and notes, and without the combinations that you've struck out."
        </p>
        <p>
          <b>"Show what fits"</b>
          " dims the numbers that wouldn't fit the selected chamber if it were blank. You can still write them."
        </p>
      </section>
      <section>
        <h3>"Pencil work"</h3>
        <p>
          <b>"Pencil in"</b>
          " notes what fits the selected chamber. If it has notes already, it takes out those that don't fit."
        </p>
        <p>
          <b>"Pencil all"</b>
          " does that for every chamber with no number or notes. Neither writes a number, and one Undo takes a press back."
        </p>
        <p>
          "If nothing fits a chamber, nothing is written, and some mark or strike must be wrong. "
          <b>"Hint"</b>
          " finds it, and offers to restore a combination that you shouldn't have struck out."
        </p>
      </section>
      <section>
        <h3>"Keys"</h3>
        <p>
          "The arrows move, and 1 to 6 write. Enter lights each of a chamber's tunnels in turn."
        </p>
        <p>"Shift with a digit makes a note, but not on every keyboard. N always works."</p>
        <p>"If your keyboard's letters aren't Latin ones, go by their places on a US keyboard."</p>
        <shortcuts.Sheet commands={keys.commands}/>
      </section>
    </div>
  </TitledDialog>
}
