// Messages about what the forecast didn't take. They lie over either screen, and outlast both.
import icons { Icon }

const time_shown = 10s

data Refusal { key id: Int, subject: Text, text: Text }

var refusals: List<Refusal> = []
var told = 0

// It replaces any message on the same subject, so that a key that's held doesn't fill the window.
pub fn tell(text: Str, subject: Str? = none) {
  @told += 1
  refusal = Refusal { id: @told, subject: subject else text, text }
  withdraw(refusal.subject)
  @refusals.insert(0, refusal)
}

pub fn withdraw(subject: Str) { @refusals.retain(refusal => refusal.subject != subject) }

pub view Refusals() {
  <div class="refusals">
    for refusal in @refusals { <Message refusal={refusal}/> }
  </div>
}

// The button leaves the focus where it is, since leaving a refused entry would tell of it again.
view Message(refusal: Refusal) {
  task expire {
    await sleep(time_shown)
    withdraw(refusal.subject)
  }

  <div class="refusal" role="alert">
    <button
      class="plain"
      aria-label="Dismiss"
      on.mousedown.prevent={}
      on.click={withdraw(refusal.subject)}
    >
      <Icon name={icons.x}/>
    </button>
    <p>{refusal.text}</p>
  </div>
}
