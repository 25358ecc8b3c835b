// A short guide to the picture, and some things to try.
import widgets/dialog
import widgets/shortcuts
import ./toolbar

pub view Help(on.close) {
  <dialog.Dialog class="help" aria-label="How it works" on.close={on.close()}>
    <h2>"How it works"</h2>
    <p>
      "All this land is below the sea, so its rain has to be lifted out. Each mill lifts it one wall higher, until it reaches the canal. The canal drains only at low tide, and no mill may overfill it."
    </p>
    <p>
      "A bead is 150 m³ of water. The rings in the canal are its remaining room, which the controller shares out until the next low tide. Threatened homes, which have a red sign, get theirs first, and their districts' beads turn red. A mill with a yellow sign is waiting. Brown silt shows where a flood has stood."
    </p>
    <h3>"Things to try"</h3>
    <ul>
      <li>"Soak the tulips, and then drag the storm onto Oudedorp. Whose mill stops?"</li>
      <li>"Drain Nieuwland. It needs a pump below each of its walls, and ditches to join them."</li>
      <li>"Hold a cloudburst over Diepmeer, with and without flood meadows."</li>
    </ul>
    <p>"Zoom with the wheel or a pinch. Move the map with the right button or two fingers."</p>
    <shortcuts.Sheet commands={toolbar.commands}/>
    <footer><button class="primary" on.click={on.close()}>"Back to the polder"</button></footer>
  </dialog.Dialog>
}
