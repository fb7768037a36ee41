import icons { Icon }
import widgets/dialog
import widgets/toasts
import widgets/tooltips
import ./game
import ./keys
import ./saving
import ./views/clock { Forecast, SpeedButtons }
import ./views/goal { Celebration, GoalPanel }
import ./views/ledger { Ledger }
import ./views/mothers { MotherPanel }
import ./views/pool { PoolPanel }
import ./views/pups { Pups }
import ./views/stage { Stage }

// A player's branch is never started over without their say-so.
claim before saving.start_over() { dialog.confirm returned true }

view Page() {
  <main class="game dark" on.keydown={keys.press(event, keys.anywhere)}>
    <header>
      <h1>"A Nursery in Every Leaf"</h1>
      <Forecast/>
      <SpeedButtons/>
      <div class="tools">
        <button class="ghost icon" aria-label="Start over" data-tip="Start over" on.click={saving.ask_to_start_over()}>
          <Icon name={icons.rotate_ccw}/>
        </button>
      </div>
    </header>
    <Stage/>
    <aside><GoalPanel/><PoolPanel/><MotherPanel/></aside>
    <footer><Pups/><Ledger/></footer>
    if game.sheet == :celebration { <Celebration/> }
    <dialog.ConfirmDialog/>
    <toasts.ToastList/>
    <tooltips.Tooltips/>
  </main>
}
