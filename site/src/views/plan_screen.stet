// The screen on which the day is planned.
import ./board { Board }
import ./hour_panel { HourPanel }
import ./saved_plans { SavedPlans }
import ./suggestion { Suggestion }
import ./summary { Summary }

pub view PlanScreen() {
  <div class="plan-screen">
    <div class="column">
      <Summary/>
      <section class="panel" aria-labelledby="board-title">
        <header class="panel-heading">
          <h2 id="board-title">"Who works where"</h2>
          <p>"Drag a handle up or down. Keep hold and sweep sideways to set several hours."</p>
        </header>
        <Board/>
      </section>
    </div>
    <div class="column side">
      <Suggestion/>
      <HourPanel/>
    </div>
    <SavedPlans/>
  </div>
}
