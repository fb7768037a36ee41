import widgets/dialog
import widgets/shortcuts
import ../game
import ../keys

pub view Help() {
  <dialog.Dialog class="help" aria-label="How to play" on.close={game.close_sheet()}>
    <header>
      <h2>"How to play"</h2>
      <button on.click={game.close_sheet()}>"Close"</button>
    </header>
    <p>
      "Strawberry poison frogs raise their young in the spoonfuls of rain that bromeliads hold. "
      "You tend the plants, and the frogs do the rest."
    </p>
    <h3>"Water"</h3>
    <p>
      "Drag a plant to move it, and drag its round handle to tilt it. A full plant spills along the "
      "dashed line. The further it leans, the further it pours and the less it holds. Wide, high "
      "and sunny pools dry fastest, and a tadpole can last only 20 seconds without water."
    </p>
    <h3>"Mothers"</h3>
    <p>
      "Each mother likes a certain depth and height, and a heart marks each free pool that suits "
      "her. She carries one tadpole to each, and lays a first egg for it to eat as she leaves it. "
      "Then she makes rounds to feed them more unfertilized eggs. The numbers show her order: first "
      "the one that was hungriest when she last saw it. The bar under a pool shows how hungry it "
      "really is."
    </p>
    <p>
      "She can change limbs only by the trunk or the liana, so scattered pools make a long round. "
      "Hungry tadpoles grow slowly, and can starve."
    </p>
    <h3>"Froglets"</h3>
    <p>
      "A froglet earns you a new plant, and comes back with her mother’s tastes to raise tadpoles "
      "of her own. There’s room for four mothers at a time, so the older ones make way."
    </p>
    <h3>"Keys"</h3>
    <p>"The arrows work once you’ve clicked or tabbed to the picture."</p>
    <shortcuts.Sheet commands={keys.all}/>
  </dialog.Dialog>
}
