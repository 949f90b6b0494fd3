// The selected job's fields. entries.stet says what becomes of whatever is entered in them.
import icons { Icon }
import ./age_entry { AgeEntry }
import ./clock_entry { ClockEntry }
import ./entries { Field, save }
import ./kind_icon { KindIcon }
import ./planner
import ./rules/calendar { DayNumber, Time, day_of, minute_of, start_of, time_on }
import ./rules/job { Booking, Job, MilkingTime, Volume, Work }
import ./rules/plant { Kind, Tank }
import ./rules/refusal { Refusal }
import ./words

pub view JobEditor(booking: Booking) {
  live job = booking.job
  live is_locked = planner.plan.is_locked(@job)

  <section class="editor panel" aria-label="Selected job">
    <header>
      <h2><KindIcon kind={@job.kind()}/>{@job.kind().label}</h2>
      <button
        class="ghost icon small"
        aria-label="Delete job"
        data-tip="Delete"
        disabled={@is_locked}
        on.click={planner.delete_job(@job.id)}
      >
        <Icon name={icons.trash_2}/>
      </button>
      <button class="ghost icon small" aria-label="Close job" on.click={planner.select(none)}>
        <Icon name={icons.x}/>
      </button>
    </header>
    <fieldset class="fields" disabled={@is_locked}>
      <CommonFields booking={booking} on.save={save(value)}/>
      for i, choices in planner.plan.plant.tanks_for(@job.kind()) key i {
        <TankField job={@job} index={i} choices={choices} on.save={save(value)}/>
      }
      <WorkFields work={@job.work} start={@job.start} on.save={save(Job { ..@job, work: value })}/>
    </fieldset>
    if @is_locked { <p class="alert">{Refusal.under_way.message()}</p> }
    if entries.refusal is some(reason) {
      <p class="alert danger" role="alert">{reason.message()}</p>
    }
  </section>
}

view CommonFields(booking: Booking, on.save: Job) {
  live job = booking.job
  live last_day = day_of(booking.end() - 1)
  live ends = if @last_day == @job.day() {
    words.end_time(booking.end())
  } else {
    "{words.end_time(booking.end())} on day {@last_day}"
  }

  // The board follows the job, unless the move was refused.
  fn move_to(day: DayNumber) {
    id = @job.id
    on.save(@job.with_start(time_on(day, minute_of(@job.start))))
    if planner.saved.job(id)?.day() == day { planner.show_day(day) }
  }

  <Field name="Name">
    <input value={@job.name} maxlength="30" on.change={on.save(Job { ..@job, name: value })}/>
  </Field>
  <Field name={@job.kind().machine}>
    <select value={@job.machine} on.change={on.save(Job { ..@job, machine: value })}>
      for machine in planner.plan.plant.machines if machine.kind == @job.kind() {
        <option value={machine.id}>{machine.name}</option>
      }
    </select>
  </Field>
  if planner.plan.is_locked(@job) {
    <label class="whole-line">"Day" <output>"Day {@job.day()}"</output></label>
  } else if planner.plan.days().size > 1 {
    <Field name="Day" class="whole-line">
      <select value={@job.day()} on.change={move_to(value)}>
        for day in planner.plan.days() { <option value={day}>"Day {day}"</option> }
      </select>
    </Field>
  }
  <Field name="Starts">
    <input
      value={ClockEntry { minute: minute_of(@job.start) }}
      on.change={on.save(@job.with_start(time_on(@job.day(), value.minute)))}
    />
  </Field>
  <label>"Ends" <output>{@ends}</output></label>
}

table tank_label(kind: Kind, index: Int) -> Str {
  :delivery     | _ => "Into silo"
  :pasteurizing | 0 => "From silo"
  :pasteurizing | _ => "Into tank"
  :bottling     | _ => "From tank"
  :wash         | _ => "Tank to wash"
}

view TankField(job: Job, index: Size, choices: [Tank], on.save: Job) {
  fn choose(id: Int) {
    if planner.plan.plant.tank(id) is some(tank) { on.save(job.with_tank(tank)) }
  }

  current = job.tanks().get(index) else return

  <Field name={tank_label(job.kind(), index)}>
    <select value={current} on.change={choose(value)}>
      for tank in choices { <option value={tank.id}>{tank.name}</option> }
    </select>
  </Field>
}

view WorkFields(work: Work, start: Time, on.save: Work) {
  match work {
    :delivery(liters, silo, milked_at) => {
      <LitersField liters={liters} on.save={on.save(:delivery(value, silo, milked_at))}/>
      <MilkingFields
        milked_at={milked_at}
        arrival={start}
        on.save={on.save(:delivery(liters, silo, value))}
      />
    }
    :pasteurizing(liters, silo, tank) => <LitersField
      liters={liters}
      on.save={on.save(:pasteurizing(value, silo, tank))}
    />
    :bottling(liters, tank) => <LitersField
      liters={liters}
      on.save={on.save(:bottling(value, tank))}
    />
    :wash(minutes, tank, drains) => {
      <Field name="Minutes">
        <input inputmode="numeric" value={minutes} on.change={on.save(:wash(value, tank, drains))}/>
      </Field>
      <Field name="Drain what's left first, as a loss" is_checkbox={true} class="whole-line check">
        <input type="checkbox" checked={drains} on.change={on.save(:wash(minutes, tank, checked))}/>
      </Field>
    }
  }
}

view MilkingFields(milked_at: MilkingTime, arrival: Time, on.save: MilkingTime) {
  <Field name="Hours since milking">
    <input
      inputmode="numeric"
      value={AgeEntry { minutes: arrival - milked_at }}
      on.change={on.save(arrival - value.minutes)}
    />
  </Field>
  <p class="milking">
    <span>"Milked {words.day_and_clock(milked_at - start_of(planner.shown))}"</span>
    <span>"{words.age(arrival - milked_at)} old on arrival"</span>
  </p>
}

view LitersField(liters: Volume, on.save: Volume) {
  <Field name="Liters">
    <input inputmode="numeric" value={liters} on.change={on.save(value)}/>
  </Field>
}

pub view Tips() {
  <section class="tips panel">
    <h2>"Planning the day"</h2>
    <ul>
      <li>
        <Icon name={icons.move_horizontal}/>
        "Drag a job along the day, or its right edge to make it longer."
      </li>
      <li><Icon name={icons.cylinder}/>"Drop it on a silo or a tank to use that one."</li>
      <li>
        <Icon name={icons.mouse_pointer_click}/>
        "Click a job to edit it. A delivery's milk lights up in every tank that it reaches."
      </li>
      <li><Icon name={icons.plus}/>"Add one with + or a double click on a machine's row."</li>
      <li>
        <Icon name={icons.droplets}/>
        "Only a wash resets a tank's age, and only an empty tank can be washed."
      </li>
    </ul>
  </section>
}
