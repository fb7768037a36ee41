// The mothers on the branch, and what the one that's being followed wants and remembers.
import ../draw/frogs
import ../game
import ../rules/mother { Mother }
import ../rules/nursery
import ../words

pub view MotherPanel() {
  live away = game.world.colony.family.frogs.size - game.world.colony.family.returned

  <section class="mothers">
    <header>
      <h2>"Mothers"</h2>
      if @away > 0 { <small id="away">"{@away} more to come"</small> }
    </header>
    <div class="choices" role="group" aria-label="Follow a mother">
      for frog in game.world.colony.mothers key frog.id { <Choice frog={frog}/> }
    </div>
    if game.followed is some(frog) { <Details frog={frog}/> }
  </section>
}

view Choice(frog: Mother) {
  <button
    class="small"
    class.wanting={game.world.colony.lacks_pool(frog, game.world.garden.plants)}
    aria-pressed={game.followed?.id == frog.id}
    on.click={game.follow(frog.id)}
  >
    <span class="dot" style.background-color={frogs.skin_of(game.world, frog.id).back}></span>
    {words.frog_name(frog.id)}
  </button>
}

view Details(frog: Mother) {
  live kin = game.world.colony.family.frogs[frog.id]
  live ticks = frog.round_ticks(game.world.garden.plants)
  live is_at_risk =
    game.world.colony.risks_starving(frog, game.world.garden.plants, game.world.tick)

  <dl class="facts">
    <dt>"Family"</dt>
    <dd>{words.descent(@kin)}</dd>
    <dt>"Likes"</dt>
    <dd>{words.taste(@kin.taste)}</dd>
    <dt>"Now"</dt>
    <dd>{words.errand(frog)}</dd>
    <dt>"To house"</dt>
    <dd>
      {frog.clutch.with_noun("tadpole", "tadpoles")}
      if game.world.colony.lacks_pool(frog, game.world.garden.plants) {
        <span class="warning">", but no free pool suits"</span>
      }
    </dd>
    if frog.memory.has_brood() {
      <dt>"Round"</dt>
      <dd>
        "about {words.seconds(@ticks)}"
        if @is_at_risk { <span class="danger">", and a tadpole may starve"</span> }
      </dd>
    }
  </dl>
  <ol class="round" aria-label="Her round, by the hunger that she last saw">
    for note in frog.memory.plan() key note.pool {
      <li>
        "Pool {words.pool_letter(note.pool)} "
        <small>"was {words.percent(note.hunger, nursery.most_hunger)} hungry"</small>
      </li>
    }
  </ol>
}
