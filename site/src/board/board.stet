// The day as a board, with a row for each machine and tank.
import icons { Icon }
import ../kind_icon { KindIcon }
import ../planner
import ../rules/calendar { Minute, day_minutes }
import ../rules/plant { Machine }
import ../words
import ./blocks { JobBlock, Route }
import ./cursor
import ./curves { Condition }
import ./drag
import ./layout { blocks_of, percent, rows_of }
import ./moves { snap, snap_minutes }
import ./tank_row { TankGauge, TankTrack }

pub live rows = rows_of(planner.plan.plant)

pub view Board() {
  <section class="board panel" aria-label="The day">
    <div class="board-scroller">
      <div class="board-grid">
        <div class="corner">"Tanks at " <strong>{words.clock(cursor.minute)}</strong></div>
        <Axis/>
        <RowLabels/>
        <Tracks/>
      </div>
    </div>
    <Legend/>
  </section>
}

view Axis() {
  <div class="axis">
    for hour in 2..24 by 2 {
      <span style.left="{percent(60 * hour)}%">{words.clock(60 * hour)}</span>
    }
    <b style.left="clamp(1.4rem, {percent(cursor.minute)}%, 100% - 1.4rem)">
      {words.clock(cursor.minute)}
    </b>
    <input
      type="range"
      aria-label="Time of day"
      aria-valuetext={words.clock(cursor.pinned)}
      min="0"
      max={day_minutes}
      value={cursor.pinned}
      on.input={cursor.pin(value)}
    />
  </div>
}

view RowLabels() {
  <div class="row-labels">
    for i, row in @rows key i {
      <div
        class="lane"
        class.machine-lane={row.equipment is :machine(_)}
        style.height="{row.height}px"
      >
        match row.equipment {
          :machine(machine) => <MachineLabel machine={machine}/>
          :tank(tank, position) => <TankGauge tank={tank} position={position}/>
        }
      </div>
    }
  </div>
}

view MachineLabel(machine: Machine) {
  <div class="machine-label">
    <KindIcon kind={machine.kind}/>
    <strong>{machine.name}</strong>
    <button
      class="ghost icon small"
      aria-label="Add a job on {machine.name}"
      data-tip="Add a {machine.kind.label.lower_ascii()}"
      on.click={planner.add_job_when_free(machine, cursor.pinned)}
    >
      <Icon name={icons.plus}/>
    </button>
  </div>
}

fn minute_under(pointer: PointerEvent) -> Minute {
  (pointer.x * F64(day_minutes) / pointer.width).round().to_int_clamped(0, day_minutes)
}

view Tracks() {
  <div
    id="tracks"
    class.dragging={drag.position is not none}
    class.refused={drag.refusal is not none}
    on.pointermove={
      cursor.hover(minute_under(event))
      drag.move(event)
    }
    on.pointerup={drag.drop(event)}
    on.pointercancel={drag.cancel()}
    on.pointerleave={cursor.hover(none)}
  >
    for i, row in @rows key i {
      <div
        class="lane"
        class.machine-lane={row.equipment is :machine(_)}
        style.height="{row.height}px"
        role="presentation"
        on.click={cursor.pin(minute_under(event))}
        on.dblclick={
          if row.equipment is :machine(machine) {
            planner.add_job(machine, snap(minute_under(event), snap_minutes))
          }
        }
      >
        if row.equipment is :tank(tank, position) { <TankTrack tank={tank} position={position}/> }
      </div>
    }
    if planner.selected is some(booking) { <Route booking={booking} rows={@rows}/> }
    for block in blocks_of(planner.day.bookings, planner.day.number, @rows) {
      <JobBlock block={block}/>
    }
    <div id="cursor" style.left="{percent(cursor.minute)}%"></div>
    <DragHint/>
  </div>
}

view DragHint() {
  at = drag.position else return
  booking = planner.selected else return
  top = if at.y < 120.0 { at.y + 24.0 } else { at.y - 48.0 }

  <div class="drag-hint" style.left="clamp(10rem, {at.x}px, 100% - 10rem)" style.top="{top}px">
    if drag.refusal is some(refusal) {
      {refusal.message()}
    } else {
      "{words.times(booking.span())} · {words.route(planner.plan, booking.job)}"
      if booking.job.kind() != :wash { " · {words.liters(booking.job.liters())}" }
    }
  </div>
}

view Legend() {
  plant = planner.plan.plant

  <footer class="legend">
    <span>"Age limits: raw {plant.raw_limit} h, pasteurized {plant.pasteurized_limit} h"</span>
    for condition in Condition.all {
      <span><i class="is-{condition.name}"></i>{condition.label}</span>
    }
  </footer>
}
