import widgets/tooltips
import ./desk/evening { EveningReport }
import ./desk/masthead { Masthead }
import ./desk/operator { Operator }
import ./desk/outlook { Outlook }
import ./desk/planner { Planner }
import ./desk/weighbridge { Weighbridge }
import ./scene/scene { Scene }
import ./session

view Page() {
  <main>
    <Masthead/>
    <div class="layout">
      <div class="column">
        <div class="panel picture">
          <Scene town={session.town} day={session.today} clock={session.clock}/>
          <Weighbridge/>
        </div>
        <Operator/>
      </div>
      <div class="column">
        <Outlook/>
        <div class="panel"><Planner/></div>
      </div>
    </div>
    if session.evening is some(ended) { <EveningReport evening={ended}/> }
    <tooltips.Tooltips/>
  </main>
}
