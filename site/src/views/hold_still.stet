// Holds the panel's move buttons still, so that a second press in one place makes the same move.
// A move could shift them in three ways, and each has a test. The first two are in moves.tests.
// - Something above them changes its height. hold_still.css fixes each such height, and says what
//   it's made of. `LingeringWarning` is for the one thing up there that a move takes away.
//   The test is "no move shifts a move button, whatever it does to the waits, …".
// - The page scrolls, because it got shorter or the browser followed something that moved. See
//   `HoldsScroll` and hold_still.css. The test is "…, however far the page has been scrolled".
// - The scroll bar comes or goes. hold_still.css keeps its room, and the test is
//   test/scroll_bar.py.
import browser

// Once it has been shown, it leaves its room for as long as it's drawn, so that a cell or a move
// button doesn't slide from under the pointer.
pub view LingeringWarning(is_shown: Bool, children: view()) {
  var has_room = false

  task keep_room {
    await until is_shown
    @has_room = true
  }

  if is_shown or @has_room {
    <p class="alert warning" class.spent={not is_shown} role="alert">children()</p>
  }
}

// A button in here may make the page shorter, which would scroll it under the pointer. So the page
// is kept long enough to stay where it was at the click, and gives way as it's scrolled back up.
pub view HoldsScroll(children: view(), ...div) {
  var top = 0.0

  fn listen(element: HTMLElement) {
    element.on_click(event => if is_on_button(event) { @top = window.scroll_y }, capture: true)
    window.on_scroll(_ => @top = min(@top, window.scroll_y))
  }

  <div ... on.mount={listen(element)}>children()</div>
  <div class="scroll-holder" style.top="{@top}px"></div>
}

fn is_on_button(event: Event) -> Bool {
  event.target?.as<Element>()?.closest("button:enabled") is not none
}
