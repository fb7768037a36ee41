// Where every drop of rain has got to.
import ../game
import ../rules/garden { Garden }

table Share  | label: Str     | color: Literal {
  held       | "Held"         | "#6fd3e6"
  falling    | "Passing down" | "#eafcff"
  spilled    | "Spilled"      | "#52796f"
  evaporated | "Evaporated"   | "#f2c96b"
}

fn drops(garden: Garden, share: Share) -> Int {
  match share {
    :held => garden.held()
    :falling => garden.in_the_air()
    :spilled => garden.spilled
    :evaporated => garden.evaporated
  }
}

pub view Ledger() {
  <section class="ledger">
    <h2><span id="fallen">{game.world.garden.fallen.with_commas()}</span>" drops of rain"</h2>
    <div class="shares" aria-hidden="true">
      for share in Share.all {
        <span
          style.flex-grow={drops(game.world.garden, share)}
          style.background-color={share.color}
        ></span>
      }
    </div>
    <dl>
      for share in Share.all {
        <div>
          <dt><span class="dot" style.background-color={share.color}></span>{share.label}</dt>
          <dd>{drops(game.world.garden, share).with_commas()}</dd>
        </div>
      }
    </dl>
  </section>
}
