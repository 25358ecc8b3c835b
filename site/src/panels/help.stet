// A short guide to the picture, and some things to try.
import widgets/dialog
import widgets/shortcuts
import ./toolbar

pub view Help(on.close) {
  <dialog.Dialog class="help" aria-label="How it works" on.close={on.close()}>
    // With the focus on its one button, the guide would open at its end.
    <h2 tabindex="-1" autofocus>"How it works"</h2>
    <p>
      "All this land is below the sea, so its rain has to be lifted out. Each mill lifts it one wall higher, until it reaches the canal. The canal drains only at low tide, and no mill may overfill it."
    </p>
    <p>
      "A bead is 150 m³ of water. The rings in the canal are its remaining room, which the controller shares out until the next low tide. Threatened homes, which have a red sign, get theirs first, and their districts' beads turn red. A mill with a yellow sign is waiting. Brown silt shows where a flood has stood."
    </p>
    <h3>"Favoring a district"</h3>
    <p>
      "The "<b>"Favor"</b>
      " switch on a district's card gives it a pink border, and serves it first when room is short, up to all that it needs. The others share what's left. Threatened homes still come before any field, so its homes go ahead of the other homes, and its fields go ahead of the other fields."
    </p>
    <p>
      "One district at most is favored. Favor another to move the favor, or press the switch again to end it. In a trial, the favor counts as one of the works, and costs nothing."
    </p>
    <h3>"Trying a storm again"</h3>
    <p>
      "Once a storm has ended, "<b>"Try that storm again"</b>
      " takes you back to the minute before it, with today's works. Time stands still while you build. Arrows show the storm's way, and purple lines where its rain will fall. "
      <b>"Run"</b>" brings the same storm, and ends a day after it. "<b>"Skip"</b>
      " goes to the end, and "<b>"Stop"</b>" goes back to building, with no score. "<b>"Leave"</b>
      " returns to your world as you left it, and you can bring the works along."
    </p>
    <p>
      "A score adds up the hours that each home and each crop is flooded. "<b>"By district"</b>
      " also has the hours that each district waited for room in the canal. A plot of ditch costs 1 guilder, a flood meadow 2 and a mill 10."
    </p>
    <p>
      <b>"Before"</b>" is for the works that stood when the storm began, and "<b>"Latest"</b>
      " for your last finished run. "<b>"Best"</b>
      " has the fewest hours for homes, then for crops, and then the lowest cost. Works that cost over 300 guilders can't be best. You can put back the works of any of the three."
    </p>
    <h3>"Things to try"</h3>
    <ul>
      <li>"Soak the tulips, and then drag the storm onto Oudedorp. Whose mill stops?"</li>
      <li>"Drain Nieuwland. It needs a pump below each of its walls, and ditches to join them."</li>
      <li>"Hold a gale over Diepmeer. Then try that storm again, with two flood meadows."</li>
    </ul>
    <p>"Zoom with the wheel or a pinch. Move the map with the right button or two fingers."</p>
    <shortcuts.Sheet commands={toolbar.commands}/>
    <footer><button class="primary" on.click={on.close()}>"Back to the polder"</button></footer>
  </dialog.Dialog>
}
