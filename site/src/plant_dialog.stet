// A form for the plant's limits and equipment. It edits a draft, and changes nothing until Save.
import icons { Icon }
import widgets/dialog
import ./planner
import ./reading_entry { TypedReadings }
import ./rules/calendar { start_of }
import ./rules/dips { before_dip }
import ./rules/ids { unused_id }
import ./rules/names { unused_name }
import ./rules/plant { Grade, Kind, Machine, Stock, Tank, max_hours }
import ./words

// Whether carried milk has replaced the opening stock.
live is_carried = planner.saved.first_day > 1

pub view PlantDialog(on.close) {
  var draft = planner.saved.plant
  var last_seen = planner.saved.plant
  var readings = TypedReadings(planner.saved.plant)
  var objection = ""

  // What was typed for one midnight mustn't be saved for the next, if another tab closes a day.
  task follow_first_day {
    restart on planner.saved.first_day

    @readings = TypedReadings(planner.saved.plant)
  }

  fn save() {
    if planner.saved.plant != @last_seen {
      @last_seen = planner.saved.plant
      @objection = "Another tab has changed the plant. Save again to replace its changes."
      return
    }

    measured = @readings.applied_to(@draft) catch misread {
      @objection = misread.message()
      return
    }

    // The draft still has opening stock if another tab has closed day 1 meanwhile.
    plant = if @is_carried { measured.without_stock() } else { measured }
    planner.commit(planner.saved.with_plant(plant)) catch reason {
      @objection = reason.message()
      return
    }

    on.close()
  }

  <dialog.AlertDialog class="plant" aria-label="The plant" on.close={on.close()}>
    <form on.submit={save()}>
      <h2>"The plant"</h2>
      <div class="equipment">
        <label>
          "Raw limit, hours from milking" <input inputmode="numeric" value={edit @draft.raw_limit}/>
        </label>
        <label>
          "Pasteurized limit, hours held"
          <input inputmode="numeric" value={edit @draft.pasteurized_limit}/>
        </label>
      </div>
      <Tanks tanks={edit @draft.tanks} readings={edit @readings}/>
      <Machines machines={edit @draft.machines}/>
      <footer>
        if not @objection.is_empty() { <p class="danger" role="alert">{@objection}</p> }
        <button type="button" on.click={on.close()}>"Cancel"</button>
        <button class="primary">"Save"</button>
      </footer>
    </form>
  </dialog.AlertDialog>
}

view Tanks(edit tanks: List<Tank>, edit readings: TypedReadings) {
  fn add(grade: Grade) {
    name = unused_name(grade.noun, @tanks.map(tank => tank.name))
    id = unused_id((@tanks + planner.saved.carry.stocks).map(tank => tank.id))
    @tanks.push(Tank { id, name, grade, capacity: 30_000 })
  }

  fn remove(id: Int) {
    @tanks.retain(other => other.id != id)
    _ = @readings.texts.swap_remove(id)
  }

  <h3>"Silos and tanks"</h3>
  <p class="muted">
    if @is_carried {
      "Each opens day {planner.saved.first_day} with the milk that was carried over, or with what it was measured at. "
      "Extra liters count as old as its oldest milk, or as {max_hours} hours old if it was clean."
    } else {
      "One that opens with no liters but an age is empty and unwashed."
    }
  </p>
  for i, tank in @tanks {
    <div
      class="equipment"
      class.carried={@is_carried}
      id="edit-tank-{tank.id}"
      role="group"
      aria-label={tank.name}
    >
      <TankFields tank={edit @tanks[i]}/>
      if @is_carried {
        <label>
          "Measured, L"
          <input
            name="reading"
            inputmode="numeric"
            value={@readings.of_tank(tank.id)}
            on.input={@readings.texts[tank.id] = value}
          />
        </label>
      }
      <RemoveButton
        name={tank.name}
        is_used={
          planner.saved.jobs.any(job => job.tanks().has(tank.id))
            or planner.saved.carry.in_tank(tank.id) is not none
        }
        on.remove={remove(tank.id)}
      />
    </div>
  }
  <div class="row">
    for grade in Grade.all { <AddButton noun={grade.noun} on.add={add(grade)}/> }
  </div>
}

const no_stock = Stock { liters: 0, age: 0 }

view TankFields(edit tank: Tank) {
  var stock = @tank.stock else no_stock

  fn keep_stock() {
    @tank.stock = if @stock == no_stock { none } else { @stock }
  }

  <label>
    if @tank.grade == :raw { "Raw silo" } else { "Pasteurized tank" }
    <input maxlength="30" value={edit @tank.name}/>
  </label>
  <label>
    "Capacity, L" <input name="capacity" inputmode="numeric" value={edit @tank.capacity}/>
  </label>
  if @is_carried {
    <CarriedMilk tank={@tank.id}/>
  } else {
    <label>
      "Opens with, L"
      <input name="liters" inputmode="numeric" value={edit @stock.liters} on.input={keep_stock()}/>
    </label>
    <label>
      "Its age, hours"
      <input name="age" inputmode="numeric" value={edit @stock.age} on.input={keep_stock()}/>
    </label>
  }
}

// A tank that has just been added is clean.
view CarriedMilk(tank: Int) {
  plan = planner.saved
  vessel = plan.plant.tank(tank).map(saved => before_dip(plan, saved))
  age = match vessel?.age(start_of(plan.first_day)) {
    some(minutes) => words.age(minutes)
    none => if vessel?.is_washing() == true { "Washing" } else { "Clean" }
  }

  <label>"Carried over" <output>{words.liters(vessel?.milk.liters else 0)}</output></label>
  <label>"Its age" <output>{age}</output></label>
}

view Machines(edit machines: List<Machine>) {
  fn add(kind: Kind) {
    name = unused_name(kind.machine, @machines.map(machine => machine.name))
    @machines.push(Machine { id: unused_id(@machines.map(machine => machine.id)), name, kind })
  }

  <h3>"Machines"</h3>
  <p class="muted">
    "The flush is the milk that's lost as each run starts up."
    if planner.saved.jobs.any(job => planner.saved.is_locked(job)) {
      " A machine that's running a job from a closed day keeps its rate and flush."
    }
  </p>
  for i, machine in @machines {
    <div class="equipment" id="edit-machine-{machine.id}" role="group" aria-label={machine.name}>
      <MachineFields machine={edit @machines[i]}/>
      <RemoveButton
        name={machine.name}
        is_used={planner.saved.jobs.any(job => job.machine == machine.id)}
        on.remove={@machines.retain(other => other.id != machine.id)}
      />
    </div>
  }
  <div class="row">
    for kind in Kind.all { <AddButton noun={kind.machine} on.add={add(kind)}/> }
  </div>
}

view MachineFields(edit machine: Machine) {
  plan = planner.saved
  is_locked = plan.jobs.any(job => job.machine == @machine.id and plan.is_locked(job))

  <label>{@machine.kind.machine} <input maxlength="30" value={edit @machine.name}/></label>
  if @machine.kind != :wash {
    <label>
      "Liters an hour"
      <input name="rate" inputmode="numeric" disabled={is_locked} value={edit @machine.rate}/>
    </label>
  }
  if @machine.kind is :pasteurizing | :bottling {
    <label>
      "Flush, L"
      <input name="flush" inputmode="numeric" disabled={is_locked} value={edit @machine.flush}/>
    </label>
  }
}

view AddButton(noun: Str, on.add) {
  <button type="button" class="small" on.click={on.add()}>
    <Icon name={icons.plus}/>
    "Add a {noun.lower_ascii()}"
  </button>
}

view RemoveButton(name: Str, is_used: Bool, on.remove) {
  if is_used {
    <small class="remove muted">"In use"</small>
  } else {
    <button
      type="button"
      class="remove ghost icon"
      aria-label="Remove {name}"
      on.click={on.remove()}
    >
      <Icon name={icons.trash_2}/>
    </button>
  }
}
