// A dialog that explains where the figures come from, and what they leave out.
import widgets/dialog

pub view Method(on.close) {
  <dialog.Dialog class="method" aria-labelledby="method-title" on.close={on.close()}>
    <h2 id="method-title" tabindex="-1" autofocus>"How the figures are worked out"</h2>
    <h3 data-channel="phones">"Phones"</h3>
    <p>
      "Waits are averages from the Erlang C formula. Calls arrive at random, so a queue forms well "
      "before everyone is fully busy, and the last person before that point matters far more than "
      "the first. Each hour is taken by itself, and nobody hangs up."
    </p>
    <h3 data-channel="chat">"Chat"</h3>
    <p>
      "Chat queues in the same way, but each person holds several conversations. They're spread "
      "evenly, and each extra one slows all that the person holds. A customer waits only when "
      "everyone is at their limit."
    </p>
    <h3 class="danger">"Overloaded"</h3>
    <p>
      "When phones or chat get as much work as their people can do, or more, the queue never "
      "settles. No wait is promised, and none of that hour's customers count as answered in time."
    </p>
    <h3 data-channel="email">"Email"</h3>
    <p>
      "The oldest email is answered first, and the rest is carried into the next hour. The hour in "
      "which one arrives is the first of those that its target allows, and for overnight email "
      "that's the opening hour. Whatever is left at closing counts as missed."
    </p>
    <h3>"The score"</h3>
    <p>
      "In each hour, a channel earns the part of its target that it reaches, so 60% against a "
      "target of 80% earns three quarters. Beating a target earns nothing more. Hours count by "
      "their customers, and channels by your weights. 100 means that every target is met in every hour."
    </p>
    <h3>"Cover"</h3>
    <p>
      "On Forecast and targets, each channel has a minimum for every open hour, even one without "
      "customers. “Avoid overloads” raises that to the fewest people who wouldn't be overloaded, if "
      "that's more. An hour's cover is what its crew can supply of this. A crew that's too small "
      "goes first to the minimums, in the order phones, chat, email, and then to the switches, "
      "phones before chat, even if an overload remains. The board says how many people it's short."
    </p>
    <h3>"Below cover"</h3>
    <p>
      "An hour is marked “Below” when any channel has fewer people than its cover. You may go below "
      "by hand, but advice never takes a channel there. Cover doesn't change the score, and "
      "changing its settings moves nobody. Restore cover brings every unlocked hour up to its "
      "cover with as few moves as it can, taking those above cover on email first, then chat, then "
      "phones. That may lower the score. Keep improving does it first, and each is one step for Undo."
    </p>
    <h3>"Locks"</h3>
    <p>
      "The padlock under a time locks that hour. Handles, keys, move buttons, advice and Restore "
      "cover leave it alone, and a sweep or a copy passes over it. A change of crew still refits it. Opening "
      "a saved plan keeps your locked hours and doesn't restore cover, and Compare plans shows "
      "each plan as it would open. Locks and cover settings are kept with your work, and belong to "
      "no saved plan. Restore the example resets them."
    </p>
    <h3>"Copying a split"</h3>
    <p>
      "“Copy this split”, in an hour's panel, gives its split to the hours after it, up to and "
      "including the last hour that you choose. Locked hours are kept. Where the crew differs, email "
      "takes the difference, then chat, then phones. You see the score first, and Copy is disabled "
      "if it would change nothing. A copy is a change by hand, so it may lower the score or go below "
      "cover, and it stops Keep improving. It's one step for Undo. With the keyboard, press Enter on "
      "a time, and Tab on to its panel."
    </p>
    <footer><button class="primary" on.click={on.close()}>"Close"</button></footer>
  </dialog.Dialog>
}
