import widgets/toasts
import widgets/tooltips
import ./desk/desk { Desk }
import ./desk/evening { EveningReport }
import ./desk/goals { NextGoal }
import ./desk/masthead { Masthead }
import ./desk/operator { Operator }
import ./desk/outlook { Outlook }
import ./desk/weighbridge { Weighbridge }
import ./scene/scene { Scene }
import ./session

view Page() {
  <main>
    <Masthead/>
    <div class="layout">
      <div class="column">
        <div class="panel picture">
          <Scene town={session.town} day={session.today} clock={session.clock}/>
          <Weighbridge/>
        </div>
        <Operator/>
        <NextGoal/>
      </div>
      <div class="column">
        <Outlook/>
        <Desk/>
      </div>
    </div>
    if session.evening is some(ended) { <EveningReport evening={ended}/> }
    <tooltips.Tooltips/>
    <toasts.ToastList/>
  </main>
}
