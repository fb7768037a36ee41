// The young bromeliads that are waiting to be planted.
import ../game
import ../rules/plant { Kind }
import ../rules/world

pub view Pups() {
  live count = game.world.pups()

  <section class="pups">
    <h2>
      "Plant a pup "
      <small>
        if @count > 0 {
          "{@count} left"
        } else if game.world.garden.plants.size < world.most_plants {
          "Each froglet earns another"
        } else {
          "The branch is full"
        }
      </small>
    </h2>
    <div class="kinds">
      for kind in Kind.all {
        <button
          aria-label="Plant {kind.label}"
          disabled={@count == 0}
          on.click={game.plant_pup(kind)}
        >
          {kind.label}
          <small>"{kind.shape}, {kind.depth_mm} mm"</small>
        </button>
      }
    </div>
  </section>
}
