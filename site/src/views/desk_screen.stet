// The screen on which the supervisor describes her desk.
import widgets/toasts
import ../planner
import ./forecast { ForecastGrid }
import ./opening_hours { OpeningHours, UncountedEmail }
import ./settings { Settings }

pub view DeskScreen() {
  <div class="desk-screen">
    <section class="panel" aria-labelledby="forecast-title">
      <header class="panel-heading">
        <h2 id="forecast-title">"Crew and arrivals"</h2>
        <p>"Click a cell and type, or paste a block from a spreadsheet."</p>
      </header>
      <div class="row">
        <OpeningHours/>
        <button class="small ghost end" on.click={restore_example()}>"Restore the example"</button>
      </div>
      <UncountedEmail/>
      <ForecastGrid/>
      <p class="muted">
        <small>
          "Each bar is the work that arrives, and its mark is the crew. Short waits take more people than the work alone."
        </small>
      </p>
    </section>
    <div class="settings"><Settings/></div>
  </div>
}

fn restore_example() {
  planner.restore_example()
  toasts.show("The example is back. Undo returns to your own figures.")
}
