import widgets/toasts
import ./keys
import ./views/clock { Forecast, SpeedButtons }
import ./views/goal { GoalPanel }
import ./views/ledger { Ledger }
import ./views/mothers { MotherPanel }
import ./views/pool { PoolPanel }
import ./views/pups { Pups }
import ./views/stage { Stage }

view Page() {
  <main class="game dark" on.keydown={keys.press(event, keys.anywhere)}>
    <header>
      <h1>"A Nursery in Every Leaf"</h1>
      <Forecast/>
      <SpeedButtons/>
    </header>
    <Stage/>
    <aside><GoalPanel/><PoolPanel/><MotherPanel/></aside>
    <footer><Pups/><Ledger/></footer>
    <toasts.ToastList/>
  </main>
}
