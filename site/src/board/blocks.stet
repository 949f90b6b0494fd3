// The jobs on the board.
import widgets/shortcuts
import ../colors { MixBar, color_class }
import ../commands { job_commands, run_on_job }
import ../kind_icon { KindIcon }
import ../planner
import ../rules/calendar { end_of, part_on }
import ../rules/job { Booking }
import ../rules/spans { Span }
import ../words
import ./captions { Caption }
import ./drag
import ./layout { Block, Row, percent }
import ./tank_row { During }

// A shorter job has its name beside it, if there's more room there.
const minutes_to_hold_a_name = 115

// Nothing can be read in a space that's narrower than this.
const legible_minutes = 30

pub view JobBlock(block: Block) {
  var keys = shortcuts.Listener()
  live job = block.booking.job
  live span = block.span
  live holds_name = @span.minutes() >= block.gap.clamp(legible_minutes, minutes_to_hold_a_name)
  live color: HtmlName = if @job.kind() == :delivery {
    color_class(planner.plan, :delivery(@job.id))
  } else {
    "kind-{@job.kind().name}"
  }

  live summary = words.summary(planner.plan, block.booking, planner.shown)

  <button
    id="job-{block.id}"
    class="plain block {@color}"
    class.piled={block.is_piled}
    class.from-yesterday={block.booking.runs_into(planner.shown)}
    class.into-tomorrow={block.booking.end() > end_of(planner.shown)}
    class.locked={planner.plan.is_locked(@job)}
    class.troubled={planner.problems.any(problem => problem.jobs().has(block.id))}
    aria-label={@summary}
    aria-pressed={planner.selected?.job.id == block.id}
    data-tip={@summary}
    style.left="{percent(@span.from)}%"
    style.width="{percent(@span.minutes())}%"
    style.top="{block.top}px"
    style.height="{block.height}px"
    on.click={planner.select(block.id)}
    on.keydown={
      if @keys.press(event, job_commands) is some(chosen) { run_on_job(block.id, chosen) }
    }
    on.pointerdown={drag.grab(block.id, :body, event)}
    on.pointermove={}
  >
    if @holds_name {
      <Caption job={@job}/>
    } else if @span.minutes() >= legible_minutes {
      <KindIcon kind={@job.kind()}/>
    }
    if planner.week.bottled_by(block.id) is some(run) {
      <MixBar plan={planner.plan} milk={run.milk}/>
    }
    <span class="grip" on.pointerdown={drag.grab(block.id, :end, event)}></span>
  </button>
  if not @holds_name and block.gap >= legible_minutes {
    <During
      span={Span { from: @span.to, to: @span.to + block.gap }}
      class="beside"
      class.piled={block.is_piled}
      aria-hidden="true"
      style.top="{block.top}px"
      style.height="{block.height}px"
    >
      <Caption job={@job}/>
    </During>
  }
}

// Marks the tanks that a job uses for as long as it runs, and joins them to it by a pipe.
pub view Route(booking: Booking, rows: [Row]) {
  lane = rows.first_where(row => row.is_machine(booking.machine.id)) else return
  span = part_on(planner.shown, booking.span()) else return

  for tank in booking.job.tanks() {
    row = rows.first_where(row => row.is_tank(tank)) else continue
    top = min(row.top + row.height, lane.top + lane.height / 2)
    bottom = max(row.top, lane.top + lane.height / 2)
    <During span={span} class="pipe" style.top="{top}px" style.height="{bottom - top}px"/>
    <During span={span} class="in-use" style.top="{row.top}px" style.height="{row.height}px"/>
  }
}
