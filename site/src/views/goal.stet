// The next goal, and the cheers for those that are met.
import widgets/dialog
import widgets/toasts
import ../game
import ../rules/goals { Goal }
import ../rules/weather

pub view GoalPanel() {
  live met = game.world.goals_met
  var cheered = @met.size
  var is_celebrating = false

  task cheer {
    restart on @met.size

    for goal in @met[min(@cheered, @met.size)..] {
      toasts.show("Done: {goal.title}", kind: :success)
      @is_celebrating = @met.size == Goal.all.size
    }

    @cheered = @met.size
  }

  <section class="goal">
    <header>
      <h2>{game.world.next_goal()?.title else "The branch is thriving"}</h2>
      <small>"{@met.size} of {Goal.all.size} done"</small>
    </header>
    <p>
      if game.world.next_goal() is some(goal) {
        {goals.advice(goal)}
      } else {
        "You’ve met every goal. The frogs will go on for as long as you tend them."
      }
    </p>
  </section>
  if @is_celebrating { <Celebration on.close={@is_celebrating = false}/> }
}

view Celebration(on.close) {
  live family = game.world.colony.family

  <dialog.Dialog class="dark celebration" aria-label="The branch is thriving" on.close={on.close()}>
    <h2>"A nursery in every leaf"</h2>
    <p>"Red, green, gold and blue, they all know this branch as home."</p>
    <dl class="stats">
      <div><dt>"Days"</dt><dd>{weather.day_of(game.world.tick)}</dd></div>
      <div><dt>"Froglets"</dt><dd>{@family.froglet_count()}</dd></div>
      <div>
        <dt>"Generations"</dt><dd>{@family.frogs.map(frog => frog.generation).max() else 0}</dd>
      </div>
    </dl>
    <button class="primary" on.click={on.close()}>"Keep tending"</button>
  </dialog.Dialog>
}
