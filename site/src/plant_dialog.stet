// A form for the plant's limits and equipment. It edits a draft, and changes nothing until Save.
import icons { Icon }
import widgets/dialog
import ./dip_fields { DipFields, DipNote }
import ./planner
import ./reading_entry { TypedReadings }
import ./rules/ids { unused_id }
import ./rules/names { unused_name }
import ./rules/plant { Grade, Kind, Machine, Tank }
import ./stock_fields { StockFields, StockNote }

pub view PlantDialog(on.close) {
  var draft = planner.saved.plant
  var last_seen = planner.saved.plant
  var readings = TypedReadings(planner.saved.plant)
  var objection = ""

  // What was typed for one midnight mustn't be saved for the next, if another tab closes a day.
  task follow_first_day {
    restart on planner.saved.first_day

    @readings = TypedReadings(planner.saved.plant)
  }

  fn save() {
    if planner.saved.plant != @last_seen {
      @last_seen = planner.saved.plant
      @objection = "Another tab has changed the plant. Save again to replace its changes."
      return
    }

    measured = @readings.applied_to(@draft) catch misread {
      @objection = misread.message()
      return
    }

    planner.commit(planner.saved.with_drafted_plant(measured)) catch reason {
      @objection = reason.message()
      return
    }

    on.close()
  }

  <dialog.AlertDialog class="plant" aria-label="The plant" on.close={on.close()}>
    <form on.submit={save()}>
      <h2>"The plant"</h2>
      <div class="equipment">
        <label>
          "Raw limit, hours from milking" <input inputmode="numeric" value={edit @draft.raw_limit}/>
        </label>
        <label>
          "Pasteurized limit, hours held"
          <input inputmode="numeric" value={edit @draft.pasteurized_limit}/>
        </label>
      </div>
      <Tanks tanks={edit @draft.tanks} readings={edit @readings}/>
      <Machines machines={edit @draft.machines}/>
      <footer>
        if not @objection.is_empty() { <p class="danger" role="alert">{@objection}</p> }
        <button type="button" on.click={on.close()}>"Cancel"</button>
        <button class="primary">"Save"</button>
      </footer>
    </form>
  </dialog.AlertDialog>
}

view Tanks(edit tanks: List<Tank>, edit readings: TypedReadings) {
  fn add(grade: Grade) {
    name = unused_name(grade.noun, @tanks.map(tank => tank.name))
    @tanks.push(Tank { id: planner.saved.new_tank_id(@tanks), name, grade, capacity: 30_000 })
  }

  fn remove(id: Int) {
    @tanks.retain(other => other.id != id)
    _ = @readings.texts.swap_remove(id)
  }

  has_closed_day = planner.saved.has_closed_day()

  <h3>"Silos and tanks"</h3>
  if has_closed_day { <DipNote/> } else { <StockNote/> }
  for i, tank in @tanks {
    <div class="equipment" id="edit-tank-{tank.id}" role="group" aria-label={tank.name}>
      <TankFields tank={edit @tanks[i]}/>
      if has_closed_day {
        <DipFields tank={tank.id} readings={edit @readings}/>
      } else {
        <StockFields stock={edit @tanks[i].stock}/>
      }
      <RemoveButton
        name={tank.name}
        is_used={planner.saved.needs_tank(tank.id)}
        on.remove={remove(tank.id)}
      />
    </div>
  }
  <div class="row">
    for grade in Grade.all { <AddButton noun={grade.noun} on.add={add(grade)}/> }
  </div>
}

view TankFields(edit tank: Tank) {
  <label>
    if @tank.grade == :raw { "Raw silo" } else { "Pasteurized tank" }
    <input maxlength="30" value={edit @tank.name}/>
  </label>
  <label>
    "Capacity, L" <input name="capacity" inputmode="numeric" value={edit @tank.capacity}/>
  </label>
}

view Machines(edit machines: List<Machine>) {
  fn add(kind: Kind) {
    name = unused_name(kind.machine, @machines.map(machine => machine.name))
    @machines.push(Machine { id: unused_id(@machines.map(machine => machine.id)), name, kind })
  }

  locked = planner.saved.locked_machines().map(machine => machine.id)

  <h3>"Machines"</h3>
  <p class="muted">
    "The flush is the milk that's lost as each run starts up."
    if not locked.is_empty() {
      " A machine that's running a job from a closed day keeps its rate and flush."
    }
  </p>
  for i, machine in @machines {
    <div class="equipment" id="edit-machine-{machine.id}" role="group" aria-label={machine.name}>
      <MachineFields machine={edit @machines[i]} is_locked={locked.has(machine.id)}/>
      <RemoveButton
        name={machine.name}
        is_used={planner.saved.needs_machine(machine.id)}
        on.remove={@machines.retain(other => other.id != machine.id)}
      />
    </div>
  }
  <div class="row">
    for kind in Kind.all { <AddButton noun={kind.machine} on.add={add(kind)}/> }
  </div>
}

view MachineFields(edit machine: Machine, is_locked: Bool) {
  <label>{@machine.kind.machine} <input maxlength="30" value={edit @machine.name}/></label>
  if @machine.kind != :wash {
    <label>
      "Liters an hour"
      <input name="rate" inputmode="numeric" disabled={is_locked} value={edit @machine.rate}/>
    </label>
  }
  if @machine.kind is :pasteurizing | :bottling {
    <label>
      "Flush, L"
      <input name="flush" inputmode="numeric" disabled={is_locked} value={edit @machine.flush}/>
    </label>
  }
}

view AddButton(noun: Str, on.add) {
  <button type="button" class="small" on.click={on.add()}>
    <Icon name={icons.plus}/>
    "Add a {noun.lower_ascii()}"
  </button>
}

view RemoveButton(name: Str, is_used: Bool, on.remove) {
  if is_used {
    <small class="remove muted">"In use"</small>
  } else {
    <button
      type="button"
      class="remove ghost icon"
      aria-label="Remove {name}"
      on.click={on.remove()}
    >
      <Icon name={icons.trash_2}/>
    </button>
  }
}
