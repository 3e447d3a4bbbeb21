// How today will end, if the timetable stays as it is.
import ../session
import ../words { dollars }

pub view Outlook() {
  live figures = session.forecast.whole_day

  <section class="panel outlook">
    <h2>"Today’s forecast"</h2>
    <dl>
      <div>
        <dt>"Profit"</dt><dd class.danger={@figures.profit() < 0}>{dollars(@figures.profit())}</dd>
      </div>
      <div><dt>"Riders"</dt><dd>{@figures.rode().with_commas()}</dd></div>
      <div><dt>"On the stairs"</dt><dd>{@figures.walked().with_commas()}</dd></div>
      <div
        data-tip="The share of the lifting that's done by downhill traffic, and not by spring water."
        tabindex="0"
      >
        <dt>"Balance"</dt>
        <dd>"{@figures.balance()}%"</dd>
      </div>
    </dl>
  </section>
}
