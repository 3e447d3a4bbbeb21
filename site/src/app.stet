import browser
import widgets/dialog
import widgets/shortcuts
import widgets/toasts
import widgets/tooltips
import ./desk/desk { Desk }
import ./desk/evening { EveningReport }
import ./desk/goals { NextGoal }
import ./desk/handbook { Action, Handbook, commands }
import ./desk/masthead { Masthead }
import ./desk/operator { Operator }
import ./desk/outlook { Outlook }
import ./desk/weighbridge { Weighbridge }
import ./double_press
import ./scene/scene { Scene }
import ./session

// A railway is never thrown away without the player's yes.
claim before session.start_over() { dialog.confirm returned true }

var shows_help = false
var listener = shortcuts.Listener()

fn run(action: Action) {
  match action {
    :play => session.play_or_pause()
    :skip => session.skip_to_evening()
    :undo => session.undo_edit()
    :redo => session.redo_edit()
    :help => {
      session.pause()
      @shows_help = true
    }
  }
}

view Page() {
  <main
    on.mount={double_press.guard()}
    on.keydown={if @listener.press(event, commands) is some(action) { run(action) }}
  >
    <Masthead on.help={run(:help)}/>
    <UnreadableSave key={session.current.day_number}/>
    <div class="layout">
      <div class="column">
        <div class="panel picture">
          if session.current.day_number == 1 and not session.has_opened { <Welcome/> }
          <Scene
            town={session.town}
            day={session.today}
            clock={session.clock}
            hour={session.this_hour}
          />
          <Weighbridge/>
        </div>
        <Operator/>
        <NextGoal/>
      </div>
      <div class="column">
        <Outlook/>
        <Desk/>
      </div>
    </div>
    if session.evening is some(ended) { <EveningReport evening={ended}/> }
    if @shows_help { <Handbook on.close={@shows_help = false}/> }
    <dialog.ConfirmDialog/>
    <tooltips.Tooltips/>
    <toasts.ToastList/>
  </main>
}

// The first edit ends the notice, so it leaves its room for that day, or the bars would jump.
view UnreadableSave() {
  var has_shown = false

  if session.is_save_unreadable or @has_shown {
    <p
      class="alert danger unreadable"
      class.over={not session.is_save_unreadable}
      role="alert"
      on.mount={@has_shown = true}
    >
      "Your saved railway couldn’t be read, so this is a new one. Try reloading first. If you "
      "play on, this one will be saved in its place."
    </p>
  }
}

view Welcome() {
  <div class="welcome">
    <h2>"Two cars, one cable, no engine"</h2>
    <p>
      "The heavier car goes down and hauls the other up. Water makes up the weight, but the spring "
      "is meager. Set fares that get riders to do its work, then open the line."
    </p>
  </div>
}
