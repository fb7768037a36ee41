import widgets/dialog
import widgets/shortcuts
import ../game
import ../keys

pub view Help() {
  <dialog.Dialog class="help" aria-label="How to play" on.close={game.close_sheet()}>
    <header>
      <h2>"How to play"</h2>
      <button on.click={game.close_sheet()}>"Close"</button>
    </header>
    <p>
      "Strawberry poison frogs raise their young in the spoonfuls of rain that bromeliads hold. "
      "You tend the plants, and the frogs do the rest."
    </p>
    <h3>"Water"</h3>
    <p>
      "Drag a plant to move it, and drag its round handle to tilt it. A full plant spills along the "
      "dashed line. The further it leans, the further it pours and the less it holds. Wide, high "
      "and sunny pools dry fastest, and a tadpole can last only 20 seconds without water."
    </p>
    <h3>"Mothers"</h3>
    <p>
      "Each mother likes a certain depth and height, and a heart marks each free pool that suits "
      "her. She carries one tadpole to each, and lays a first egg for it to eat as she leaves it. "
      "Then she makes rounds to feed them more unfertilized eggs. The numbers show her order: first "
      "the one that was hungriest when she last saw it. The bar under a pool shows how hungry it "
      "really is."
    </p>
    <p>
      "She can change limbs only by the trunk or the liana, so scattered pools make a long round. "
      "Hungry tadpoles grow slowly, and can starve."
    </p>
    <h3>"Froglets"</h3>
    <p>
      "A froglet earns you a new plant, and comes back with her mother’s tastes to raise tadpoles "
      "of her own. There’s room for four mothers at a time, so the older ones make way."
    </p>
    <h3>"The dry season"</h3>
    <p>
      "Days 19 to 24 are a dry season, which comes again every 18 days. There’s only a little mist "
      "each morning, and pools dry twice as fast. Its tally counts the froglets that leave their "
      "pools and the tadpoles that are lost. The notebook lists each season, and marks your best."
    </p>
    <h3>"Wicks"</h3>
    <p>
      "A moss wick passes water down the dashed line a drop at a time, even from a pool that isn’t "
      "full. Wicks are free: hang one or take it off from the pool’s panel, or with W."
    </p>
    <p>
      "A wick rests while a tadpole lives in its pool, or that pool is dry, or the line ends on the "
      "ground, or the pool below is less than 2 mm short of full. It starts again by itself. It’s "
      "green while it works, and the color of straw while it rests. Mothers know nothing of wicks, "
      "so one can leave a pool too shallow to be chosen."
    </p>
    <h3>"Undo"</h3>
    <p>
      "The Undo button, Z or Ctrl+Z (⌘Z on a Mac) takes back your latest move, tilt, swap or wick, "
      "and then the one before, as far as the last twenty. A whole drag or a held key is one change. "
      "There’s no redo. Reloading, starting over or playing in another window forgets them."
    </p>
    <p>
      "It doesn’t turn back time, dig up a pup or bring back water. A plant whose old place is taken "
      "goes as close as it can, and a swap is passed over if a tadpole now lives in the plant."
    </p>
    <h3>"Keys"</h3>
    <p>"The arrows work once you’ve clicked or tabbed to the picture."</p>
    <shortcuts.Sheet commands={keys.all}/>
  </dialog.Dialog>
}
