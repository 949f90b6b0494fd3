import icons { Icon }
import ./plan_menu { PlanMenu }
import ./planner
import ./plant_dialog { PlantDialog }

pub view TopBar() {
  var is_editing_plant = false

  <header class="top-bar">
    <h1><Icon name={icons.milk}/>"Milk Silos and Runs"</h1>
    <button
      class="ghost icon"
      aria-label="Undo"
      data-tip="Undo"
      disabled={not planner.can_undo}
      on.click={planner.undo_change()}
    >
      <Icon name={icons.undo_2}/>
    </button>
    <button
      class="ghost icon"
      aria-label="Redo"
      data-tip="Redo"
      disabled={not planner.can_redo}
      on.click={planner.redo_change()}
    >
      <Icon name={icons.redo_2}/>
    </button>
    <button on.click={@is_editing_plant = true}><Icon name={icons.factory}/>"Plant"</button>
    <PlanMenu/>
  </header>
  if @is_editing_plant { <PlantDialog on.close={@is_editing_plant = false}/> }
}
