// How to play, and the way to start again.
import widgets/dialog
import widgets/shortcuts
import ../rules/balance { bucket_kg }
import ../rules/charter { Goal }
import ../rules/weather { Weather }
import ../session

pub type Action = play | skip | undo | redo | help

pub const commands: List<shortcuts.Command<Action>> = [
  shortcuts.Command { id: :play, label: "Play or pause", keys: "p" },
  shortcuts.Command { id: :skip, label: "Skip to evening", keys: "e" },
  shortcuts.Command { id: :undo, label: "Undo", keys: "mod+z" },
  shortcuts.Command { id: :redo, label: "Redo", keys: "mod+shift+z" },
  shortcuts.Command { id: :help, label: "How to play", keys: "?" },
]

pub view Handbook(on.close) {
  action start_over() {
    skip if running

    detail = "Your cash, your works and the town’s habits will be lost."
    if await dialog.confirm(
      "Start a new railway?",
      detail,
      accept: "Start over",
      is_destructive: true,
    ) {
      session.start_over()
      await on.close()
    }
  }

  <dialog.Dialog class="handbook" aria-label="How to play" on.close={on.close()}>
    <h2 tabindex="-1" autofocus>"How to play"</h2>
    <p>
      <strong>"Weight moves the cars. "</strong>
      "A trip starts only when the car going down outweighs the one going up by the margin. The "
      "operator adds the fewest whole buckets that will do it, at {bucket_kg} kg each. If water is "
      "short or the tank is full, the last in line at the harbor are left behind."
    </p>
    <p>
      <strong>"Fares buy weight. "</strong>
      "Everyone has a limit, and counts each minute’s wait as a cent on the fare. If the two come "
      "to more than that limit, they take the stairs. A negative fare costs you a little, and can "
      "lift riders who pay far more."
    </p>
    <p>
      <strong>"The spring is meager. "</strong>
      "Day and night, it gives {Weather.fair.spring} buckets an hour, or {Weather.rain.spring} in "
      "rain and {Weather.heat.spring} in heat. Heat brings out the pleasure-seekers. Rain keeps "
      "half of them in, but raises every limit by {Weather.rain.patience}¢."
    </p>
    <p>
      <strong>"Heavy loads pay well. "</strong>
      "Each day the harbor offers a piano, a boiler and a church bell, each for one hour, which is "
      "five hours later the next day. Book or cancel for free until you open the line, for that day "
      "alone. A load goes on its hour’s first car that can lift it, so buy weight going down then. "
      "It fills the rising car, and riders wait for the next or walk."
    </p>
    <p>
      <strong>"A booking is a promise. "</strong>
      "You earn the fee as the load leaves, and forfeit half of it if the load is still there when "
      "its hour ends. The forecast under the bars says when it will go, or how far short the hour’s "
      "best car is, water included. A load counts toward balance, but isn’t a rider. Carry all "
      "three on three days running, and the council grants ${Goal.haulage.dollars}."
    </p>
    <p>
      <strong>"The forecast is exact, "</strong>
      "so try things. You can change any hour that isn’t over, and the timetable carries on to "
      "tomorrow. On a bar, the arrow keys work too."
    </p>
    <p>
      <strong>"On a touch screen, "</strong>
      "a finger that sets off up or down scrolls the page, and changes no bar. One that sets off "
      "sideways draws, starting with the hour that it first touched, and may then go any way. A tap "
      "sets one bar. A touch that’s interrupted before it taps or draws changes nothing."
    </p>
    <p>
      <strong>"Keep as usual "</strong>
      "remembers all sixteen hours’ fares and trips, in place of any that you kept before. After "
      "you’ve redrawn an hour for a load, "
      <strong>"Back to usual "</strong>
      "puts the bars back at one press, which you can undo. It leaves your bookings, and any hour "
      "that’s over. Your usual timetable is saved with the game, but nothing goes back to it by "
      "itself."
    </p>
    <shortcuts.Sheet commands={commands}/>
    <footer>
      <button on.click={start_over()}>"New railway"</button>
      <button class="primary" on.click={on.close()}>"Back to work"</button>
    </footer>
  </dialog.Dialog>
}
