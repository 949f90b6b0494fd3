// A tank's gauge, and its level and age through the day.
import ../colors { color_class }
import ../explain { flag_word }
import ../planner
import ../rules/calendar { day_minutes }
import ../rules/plant { Tank }
import ../rules/problems { Problem }
import ../rules/spans { Span }
import ../words
import ./cursor
import ./curves { Gauge, Stretch, curve_of, gauge_of, stretches_of }
import ./layout { percent }

pub view TankGauge(tank: Tank, position: Size) {
  vessel = planner.day.tanks_at[cursor.minute].get(position) else return
  Gauge { condition, shows_spoiled_milk } = gauge_of(planner.day, position, cursor.minute)

  <div class="gauge is-{condition.name}" id="gauge-{tank.id}">
    <div class="vessel grade-{tank.grade.name}">
      for portion in vessel.milk.portions key portion.origin.source {
        <div
          class={color_class(planner.plan, portion.origin.source)}
          style.height="{F64(portion.liters) * 100.0 / F64(tank.capacity)}%"
        ></div>
      }
    </div>
    <div class="readings">
      <strong>{tank.name}</strong>
      <span>
        "{vessel.milk.liters.with_commas()} "
        <span class="muted">"/ {tank.capacity.with_commas()} "</span>
        "L"
      </span>
      if vessel.milk.liters > 0 and vessel.age(planner.day.time(cursor.minute)) is some(age) {
        <small>"Oldest {words.age(age)}"</small>
      } else if condition is :unwashed | :washing | :clean {
        <small>{condition.label}</small>
      } else {
        <small>"Empty"</small>
      }
      if shows_spoiled_milk { <small>"Too old when raw"</small> }
    </div>
  </div>
}

pub view TankTrack(tank: Tank, position: Size) {
  curve = curve_of(planner.day, position)

  <div class="tank-track" id="tank-{tank.id}">
    <svg
      viewBox="0 0 {day_minutes} {tank.capacity}"
      preserveAspectRatio="none"
      role="img"
      aria-label="The level of {tank.name} through the day"
    >
      for band in curve.bands {
        <polygon
          class={color_class(planner.plan, band.source)}
          class.faded={planner.traced is some(source) and source != band.source}
          points={band.points}
        />
      }
      <polyline points={curve.outline}/>
    </svg>
    for i, stretch in stretches_of(planner.day, position) key i { <AgeStretch stretch={stretch}/> }
    for i, problem in planner.problems.filter(it => it.tank() == tank.id) key i {
      <Flag problem={problem} index={i}/>
    }
  </div>
}

view AgeStretch(stretch: Stretch) {
  minutes = stretch.span.minutes()

  <During span={stretch.span} class="stretch is-{stretch.condition.name}">
    // A label is left off a stretch that's too short to hold it.
    match stretch.last_age {
      some(age) => if minutes >= 60 { "{age / 60} h" }
      none => if stretch.condition == :unwashed and minutes >= 130 { "unwashed" }
    }
  </During>
}

// A box that covers a span of the day.
pub view During(span: Span, children: view(), ...div) {
  <div
    class="during"
    style.left="{percent(span.from)}%"
    style.width="{percent(span.minutes())}%"
    ...
  >
    children()
  </div>
}

// Flags take turns at three heights, so that neighbors don't cover each other.
view Flag(problem: Problem, index: Size) {
  word = flag_word(problem.trouble) else return

  if problem.trouble is :hitch(_, _, _, _) {
    for span in problem.spans key span.from { <During span={span} class="alarm"/> }
  }
  <div
    class="flag"
    class.flipped={problem.minute() > 20 * 60}
    style.left="{percent(problem.minute())}%"
  >
    <span style.top="{3 + 18 * (index % 3)}px">"{word} {words.clock(problem.minute())}"</span>
  </div>
}
