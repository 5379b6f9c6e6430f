import ./planner
import ./views/board { Board }

view Page() {
  <div class="page" on.keydown.escape={planner.cancel_drag()}>
    <header class="masthead">
      <hgroup>
        <h1>
          <span data-channel="phones">"Phones"</span>
          ", "
          <span data-channel="chat">"Chat"</span>
          " or "
          <span data-channel="email">"Email"</span>
        </h1>
        <p>"One crew, three queues. See what moving one person does to the wait."</p>
      </hgroup>
    </header>
    <main>
      <section class="panel"><Board/></section>
    </main>
  </div>
}
