import icons { Icon }
import widgets/shortcuts
import widgets/tabs
import widgets/toasts
import widgets/tooltips
import ./planner
import ./views/desk_screen { DeskScreen }
import ./views/hold_still { LingeringWarning }
import ./views/plan_screen { PlanScreen }
import ./views/refusals { Refusals }

table Screen | label: Str {
  plan       | "Plan the day"
  desk       | "Forecast and targets"
}

type Command = undo | redo | interrupt

const commands: List<shortcuts.Command<Command>> = [
  shortcuts.Command { id: :undo, label: "Undo", keys: "mod+z" },
  shortcuts.Command { id: :redo, label: "Redo", keys: "mod+shift+z" },
  shortcuts.Command { id: :redo, label: "Redo", keys: "mod+y" },
  shortcuts.Command { id: :interrupt, label: "Stop what's under way", keys: "escape" },
]

fn run(command: Command) {
  match command {
    :undo => planner.undo_change()
    :redo => planner.redo_change()
    :interrupt => planner.interrupt()
  }
}

view Page() {
  var screen = Screen.plan
  var keys = shortcuts.Listener()

  fn show(next: Screen) {
    planner.interrupt()
    @screen = next
  }

  <div class="page" on.keydown={if @keys.press(event, commands) is some(command) { run(command) }}>
    <header class="masthead">
      <Title/>
      <tabs.Tabs
        id="screens"
        aria-label="Screens"
        items={Screen.all}
        selected={@screen}
        on.select={show(value)}
      >
        view label(item) { {item.label} }
      </tabs.Tabs>
      <UndoButtons/>
    </header>
    // The first change ends the warning, and the next screen takes back its room.
    <LingeringWarning key={@screen} is_shown={planner.is_unreadable}>
      "What this browser had saved couldn't be read, so this is the example desk."
    </LingeringWarning>
    <main>
      <tabs.Panel id="screens">
        match @screen {
          :plan => <PlanScreen/>
          :desk => <DeskScreen/>
        }
      </tabs.Panel>
    </main>
    <Refusals/>
    <toasts.ToastList/>
    <tooltips.Tooltips/>
  </div>
}

view Title() {
  <hgroup>
    <h1>
      <span data-channel="phones">"Phones"</span>
      ", "
      <span data-channel="chat">"Chat"</span>
      " or "
      <span data-channel="email">"Email"</span>
    </h1>
    <p>"One crew, three queues. See what moving one person does to the wait."</p>
  </hgroup>
}

view UndoButtons() {
  <div class="row">
    <button
      class="icon"
      aria-label="Undo"
      data-tip="Undo"
      disabled={not planner.can_undo}
      on.click={run(:undo)}
    >
      <Icon name={icons.undo_2}/>
    </button>
    <button
      class="icon"
      aria-label="Redo"
      data-tip="Redo"
      disabled={not planner.can_redo}
      on.click={run(:redo)}
    >
      <Icon name={icons.redo_2}/>
    </button>
  </div>
}
