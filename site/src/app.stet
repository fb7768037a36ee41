// A game in which the player tends the bromeliad pools where poison frogs raise their tadpoles.
import icons { Icon }
import widgets/dialog
import widgets/toasts
import widgets/tooltips
import ./game
import ./keys
import ./saving
import ./slider
import ./sound
import ./undoing
import ./views/clock { Forecast, SpeedButtons }
import ./views/goal { Celebration, GoalPanel }
import ./views/help { Help }
import ./views/ledger { Ledger }
import ./views/mothers { MotherPanel }
import ./views/notebook { Notebook }
import ./views/pool { PoolPanel }
import ./views/pups { Pups }
import ./views/seasons { SeasonStatus }
import ./views/stage { Stage }

with sound.Speaker = sound.WebAudio {}

// A player's branch is never started over without their say-so.
claim before saving.start_over() { dialog.confirm returned true }
claim never uses game.load except [saving.start_over, saving.load_saved]

// No control sets the game going without taking it over from any other tab.
claim never uses game.play_at except [saving.play_at, saving.start_over]

// No control undoes anything without asking whether a drag or a dialog is under way.
claim never uses game.undo except [undoing.undo]

view Page() {
  // A menu or a dialog can swallow a release, so the next click anywhere makes up for it.
  <main
    class="game dark"
    on.keydown={keys.press(event, keys.anywhere)}
    on.keyup={keys.release()}
    on.pointerdown={keys.release()}
    on.pointerup={slider.release(event)}
    on.pointercancel={slider.interrupt(event)}
    on.touchend={slider.end_scroll()}
    on.touchcancel={slider.end_scroll()}
  >
    <header>
      <hgroup>
        <h1>"A Nursery in Every Leaf"</h1>
        <p>"Arrange the bromeliads in which a mother frog raises her tadpoles."</p>
      </hgroup>
      <SeasonStatus/>
      <Forecast/>
      <SpeedButtons/>
      <Tools/>
    </header>
    <Stage/>
    <aside><GoalPanel/><PoolPanel/><MotherPanel/></aside>
    <footer><Pups/><Ledger/></footer>
    match game.sheet {
      some(:help) => <Help/>
      some(:notebook) => <Notebook/>
      some(:celebration) => <Celebration/>
      none => {}
    }
    <dialog.ConfirmDialog/>
    <toasts.ToastList/>
    <tooltips.Tooltips/>
  </main>
}

view Tools() {
  <div class="tools">
    <Tool label="Sound" aria-pressed={sound.is_on} on.click={sound.toggle()}>
      if sound.is_on { <Icon name={icons.volume_2}/> } else { <Icon name={icons.volume_x}/> }
    </Tool>
    <Tool label="Field notebook" on.click={game.open(:notebook)}>
      <Icon name={icons.book_open}/>
    </Tool>
    <Tool label="How to play" on.click={game.open(:help)}>
      <Icon name={icons.circle_question_mark}/>
    </Tool>
    <Tool label="Start over" on.click={saving.ask_to_start_over()}>
      <Icon name={icons.rotate_ccw}/>
    </Tool>
  </div>
}

view Tool(label: Str, children: view(), ...button) {
  <button class="ghost icon" aria-label={label} data-tip={label} ...>children()</button>
}
