// The council's goals, each measured against today's forecast.
import ../rules/charter { Goal, Target }
import ../session
import ../words { run_so_far, signed }

table request(goal: Goal) -> Str {
  :custom   => "Too many take the stairs. Find fares and a timetable that suit them."
  :ballast  => "A load of stone weighs as much as three people. Pay it to ride down, from 11:00 on."
  :thrift   => "Let downhill traffic do most of the lifting."
  :dividend => "The shareholders would like to see something for their money."
  :crowds   => "Build attractions, and give the regulars time to come."
  :harmony  => "With a return tank, the morning’s bread can haul up the water for the evening."
  :haulage  => "Carry the piano, the boiler and the church bell on three days running."
}

pub view NextGoal() {
  <section class="panel next-goal">
    if Goal.all.first_where(goal => not session.current.goals_met.has(goal)) is some(goal) {
      <GoalCard goal={goal}/>
    } else {
      <h3>"Every goal is met"</h3>
      <p>"The railway is yours to run as you please. Can you get everyone off the stairs?"</p>
    }
  </section>
}

pub view Charter() {
  <p class="muted">
    "Meet the goals in any order, and the council pays a grant for each. All but the last are met within one day."
  </p>
  <ol class="charter">
    for goal in Goal.all { <li><GoalCard goal={goal}/></li> }
  </ol>
}

view GoalCard(goal: Goal) {
  live is_won = session.current.goals_met.has(goal)
  live figures = session.forecast.whole_day

  <header>
    <h3>"Goal {Int(goal) + 1}: {goal.title}"</h3>
    if @is_won {
      <span class="badge success">"Done"</span>
    } else if goal.is_met_by(@figures, session.current.run) {
      <span class="badge success">"${goal.dollars} due tonight"</span>
    } else {
      <span class="badge">"${goal.dollars} grant"</span>
    }
  </header>
  if not @is_won {
    <p>{request(goal)}</p>
    if goal == :haulage { <p class="run">{run_so_far(session.current.run)}</p> }
    <div class="targets">
      for target in goal.targets(@figures, session.current.run) key target.unit {
        <Progress target={target}/>
      }
    </div>
  }
}

view Progress(target: Target) {
  <div class="target" class.met={target.is_met()}>
    <progress
      max={target.wanted}
      value={max(target.reached, 0)}
      aria-label={target.unit}
    ></progress>
    <small>"{signed(target.reached)} of {signed(target.wanted)} {target.unit}"</small>
  </div>
}
