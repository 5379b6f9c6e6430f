// How many hours are below cover, and the offer to bring them up to it.
import icons { Icon }
import ../planner
import ../rules/outlook
import ../words

live restored_score = {
  var day = copy planner.kept_day
  day.restore_cover()
  outlook.of(day).score()
}

// Its height is fixed, so if you add a line, make room in hold_still.css.
pub view RestoreCover() {
  below = planner.kept_day.hours_below_cover()

  <section
    class="restore-cover"
    class.stale={planner.drag is not none}
    aria-label="Cover"
    tabindex="-1"
  >
    <div>
      <p class.danger={below > 0}>
        <Icon name={if below > 0 { icons.shield_alert } else { icons.shield_check }}/>
        match below {
          0 => "No hour is below cover."
          1 => "1 hour is below cover."
          else => "{below} hours are below cover."
        }
      </p>
      if planner.can_restore_cover {
        <p class="muted">
          "Score if restored: "
          <span>
            "{words.score(planner.kept_outlook.score())} → " <b>{words.score(@restored_score)}</b>
          </span>
        </p>
      } else if below > 0 {
        <p class="muted">"Cover isn't restored in a locked hour."</p>
      }
    </div>
    if planner.can_restore_cover {
      <button class="small" on.click={planner.restore_cover()}>"Restore cover"</button>
    }
  </section>
}
