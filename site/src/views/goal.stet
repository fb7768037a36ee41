// The next goal, and the celebration when there are none left.
import browser
import widgets/dialog
import ../draw/scene
import ../game
import ../rules/goals { Goal }
import ../rules/weather
import ./painting

pub view GoalPanel() {
  live met = game.world.goals_met

  <section class="goal">
    <header>
      <h2>{game.world.next_goal()?.title else "The branch is thriving"}</h2>
      <small>"{@met.size} of {Goal.all.size} done"</small>
    </header>
    <p>
      if game.world.next_goal() is some(goal) {
        {goals.advice(goal)}
      } else {
        "You’ve met every goal. The frogs will go on for as long as you tend them."
      }
    </p>
  </section>
}

pub view Celebration() {
  live family = game.world.colony.family

  <dialog.Dialog
    class="celebration"
    aria-label="The branch is thriving"
    on.close={game.close_sheet()}
  >
    <canvas
      width="800"
      height="200"
      aria-hidden="true"
      on.mount={await painting.keep_still(element, scene.paint_portrait)}
    ></canvas>
    <h2>"A nursery in every leaf"</h2>
    <p>"Red, green, gold and blue, they all know this branch as home."</p>
    <dl class="stats">
      <div><dt>"Days"</dt><dd>{weather.day_of(game.world.tick)}</dd></div>
      <div><dt>"Froglets"</dt><dd>{@family.froglet_count()}</dd></div>
      <div>
        <dt>"Generations"</dt><dd>{@family.frogs.map(frog => frog.generation).max() else 0}</dd>
      </div>
    </dl>
    <button class="primary" on.click={game.close_sheet()}>"Keep tending"</button>
  </dialog.Dialog>
}
