import ./desk/evening { EveningReport }
import ./desk/masthead { Masthead }
import ./scene/scene { Scene }
import ./session

view Page() {
  <main>
    <Masthead/>
    <div class="layout">
      <div class="column">
        <div class="picture">
          <Scene town={session.town} day={session.today} clock={session.clock}/>
        </div>
      </div>
    </div>
    if session.evening is some(ended) { <EveningReport evening={ended}/> }
  </main>
}
