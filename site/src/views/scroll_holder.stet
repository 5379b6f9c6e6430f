// A press may make the page shorter, which would scroll it under the pointer. This keeps it long
// enough to stay scrolled down to `top`, and gives way as it's scrolled back up.
import browser

pub view ScrollHolder(edit top: F64) {
  <div
    class="scroll-holder"
    style.top="{@top}px"
    on.mount={window.on_scroll(_ => @top = min(@top, window.scroll_y))}
  ></div>
}
