import icons { Icon }
import widgets/shortcuts
import widgets/tooltips
import ./planner
import ./views/plan_screen { PlanScreen }

type Command = undo | redo | interrupt

const commands: List<shortcuts.Command<Command>> = [
  shortcuts.Command { id: :undo, label: "Undo", keys: "mod+z" },
  shortcuts.Command { id: :redo, label: "Redo", keys: "mod+shift+z" },
  shortcuts.Command { id: :redo, label: "Redo", keys: "mod+y" },
  shortcuts.Command { id: :interrupt, label: "Stop what's under way", keys: "escape" },
]

fn run(command: Command) {
  match command {
    :undo => planner.undo_change()
    :redo => planner.redo_change()
    :interrupt => planner.interrupt()
  }
}

view Page() {
  var keys = shortcuts.Listener()

  <div class="page" on.keydown={if @keys.press(event, commands) is some(command) { run(command) }}>
    <header class="masthead">
      <Title/>
      <UndoButtons/>
    </header>
    <main>
      <PlanScreen/>
    </main>
    <tooltips.Tooltips/>
  </div>
}

view Title() {
  <hgroup>
    <h1>
      <span data-channel="phones">"Phones"</span>
      ", "
      <span data-channel="chat">"Chat"</span>
      " or "
      <span data-channel="email">"Email"</span>
    </h1>
    <p>"One crew, three queues. See what moving one person does to the wait."</p>
  </hgroup>
}

view UndoButtons() {
  <div class="row">
    <button
      class="icon"
      aria-label="Undo"
      data-tip="Undo"
      disabled={not planner.can_undo}
      on.click={run(:undo)}
    >
      <Icon name={icons.undo_2}/>
    </button>
    <button
      class="icon"
      aria-label="Redo"
      data-tip="Redo"
      disabled={not planner.can_redo}
      on.click={run(:redo)}
    >
      <Icon name={icons.redo_2}/>
    </button>
  </div>
}
