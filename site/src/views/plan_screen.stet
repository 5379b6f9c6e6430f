// The screen on which the day is planned.
import browser
import icons { Icon }
import ../planner
import ../roster
import ./board { Board }
import ./hour_panel { HourPanel }
import ./method { Method }
import ./restore_cover { RestoreCover }
import ./saved_plans { SavedPlans }
import ./suggestion { Suggestion }
import ./summary { Summary }

pub view PlanScreen() {
  <div class="plan-screen">
    <div class="column main">
      <Summary/>
      <section class="panel" aria-labelledby="board-title">
        <header class="panel-heading">
          <h2 id="board-title">"Who works where"</h2>
          <p>"Drag a handle up or down. Keep hold and sweep sideways to set several hours."</p>
        </header>
        <Board/>
        <RestoreCover/>
        <BoardFooter/>
      </section>
    </div>
    <div class="column side">
      <Suggestion/>
      <HourPanel/>
    </div>
    <SavedPlans/>
  </div>
}

view BoardFooter() {
  var is_explaining = false

  <footer>
    <p>"The columns count people. Waits are averages, and ▾ marks a missed target."</p>
    <button class="small" on.click={@is_explaining = true}>
      <Icon name={icons.info}/>"How it works"
    </button>
    <button
      class="small"
      on.click={Files.download(File([roster.as_csv(planner.expected)], "roster.csv"))}
    >
      <Icon name={icons.download}/>"Download CSV"
    </button>
  </footer>
  if @is_explaining { <Method on.close={@is_explaining = false}/> }
}
