import ./rules/game { Game }
import ./scene/scene { Scene }

const first_morning = Game()

view Page() {
  <main>
    <h1>"Downhill Pays for Uphill"</h1>
    <div class="layout">
      <div class="column">
        <Scene town={first_morning.town()} day={first_morning.dawn()} clock={0.0}/>
      </div>
    </div>
  </main>
}
