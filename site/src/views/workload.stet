// The bar in the forecast's last column, which sets an hour's work against its crew.
import ../planner
import ../rules/desk { Hour }
import ../rules/outlook
import ../rules/split { Channel }

fn total_work(hour: Hour) -> F64 {
  Channel.all.sum(channel => outlook.workload(planner.day.desk, hour, channel))
}

fn crew(hour: Hour) -> F64 { F64(planner.day.desk.forecast[hour].on_duty) }

live widest_bar =
  planner.day.desk.open_hours().map(hour => max(total_work(hour), crew(hour))).max() else 0.0

// The bar is the work that arrives, and the mark is the crew on duty.
pub view Workload(hour: Hour) {
  desk = planner.day.desk
  on_duty = crew(hour)
  percent_each = 100.0 / max(1.0, @widest_bar)

  <div class="workload">
    <div class="track">
      for channel in Channel.all {
        <div
          data-channel={channel.name}
          style.width="{outlook.workload(desk, hour, channel) * percent_each}%"
        ></div>
      }
      <span style.left="{on_duty * percent_each}%"></span>
    </div>
    <b class.danger={total_work(hour) > on_duty}>{total_work(hour).to_fixed(1)}</b>
  </div>
}
