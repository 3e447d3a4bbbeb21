// The manager's desk, whose tabs hold everything that can be decided or looked up.
import widgets/tabs
import ./builder { Builder }
import ./census { Census }
import ./goals { Charter }
import ./ledger { Ledger }
import ./planner { Planner }

table Tab | label: Str {
  plan    | "Timetable"
  build   | "Build"
  town    | "Town"
  goals   | "Goals"
  books   | "Ledger"
}

pub view Desk() {
  var open = Tab.plan

  <div class="panel desk">
    <tabs.Tabs
      id="desk"
      aria-label="Desk"
      items={Tab.all}
      selected={@open}
      on.select={@open = value}
    >
      view label(tab) { {tab.label} }
    </tabs.Tabs>
    <tabs.Panel id="desk">
      match @open {
        :plan => <Planner/>
        :build => <Builder/>
        :town => <Census/>
        :goals => <Charter/>
        :books => <Ledger/>
      }
    </tabs.Panel>
  </div>
}
