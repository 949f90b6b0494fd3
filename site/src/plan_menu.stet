// The menu for the plan as a whole. Undo takes back anything here that replaces it.
import browser
import icons { Icon }
import json
import uploads
import widgets/dialog
import widgets/menus { MenuItem }
import widgets/shortcuts
import widgets/toasts
import ./commands { commands, job_commands }
import ./planner
import ./reports/rows { trace_csv }
import ./rules/examples { example_plan }
import ./rules/plan { Plan }
import ./rules/plan_file { read_plan }

fn replace_plan(next: Plan, notice: Str) {
  planner.select(none)
  planner.commit(next)
  toasts.show(notice)
}

// Undo doesn't outlast a reload, so the plant could be gone for good.
action ask_to_replace(next: Plan, question: Text, notice: Text) {
  skip if running

  if planner.saved != example_plan() {
    detail = "The plant and its jobs will be replaced."
    if not await dialog.confirm(question, detail: detail, accept: "Replace", is_destructive: true) {
      return
    }
  }

  replace_plan(next, notice)
  planner.show_day(next.first_day)
}

fn load_example() {
  ask_to_replace(example_plan(), "Load the example?", "This is the example plant and its day.")
}

// Without a byte-order mark, a spreadsheet doesn't read the file as UTF-8.
pub fn download_csv() {
  Files.download(File(["\u{feff}" + trace_csv(planner.week)], "bottling-runs.csv"))
}

pub view PlanMenu() {
  var is_opening = false
  var shows_keys = false

  fn open(plan: Plan) {
    @is_opening = false
    ask_to_replace(plan, "Open this plan?", "The plan is open.")
  }

  <menus.Menu class="ghost icon" aria-label="More">
    view label() { <Icon name={icons.ellipsis}/> }
    <MenuItem
      on.click={replace_plan(planner.saved.without_jobs_on(planner.shown), "The day is clear.")}
    >
      "Clear all jobs"
    </MenuItem>
    <MenuItem on.click={load_example()}>"Load the example"</MenuItem>
    <hr/>
    <MenuItem on.click={@is_opening = true}>"Open a plan…"</MenuItem>
    <MenuItem on.click={Files.download(File([json.encode(planner.saved)], "milk-plan.json"))}>
      "Download this plan"
    </MenuItem>
    <MenuItem on.click={download_csv()}>"Download the runs as CSV"</MenuItem>
    <hr/>
    <MenuItem on.click={@shows_keys = true}>"Keyboard shortcuts"</MenuItem>
  </menus.Menu>
  if @is_opening {
    <OpenDialog on.open={open(value)} on.close={@is_opening = false}/>
  }
  if @shows_keys { <KeysDialog on.close={@shows_keys = false}/> }
}

view OpenDialog(on.open: Plan, on.close) {
  var was_refused = false

  action open(file: File) {
    restart if running

    text = await Files.read_text(file)
    match read_plan(text else "") {
      some(opened) => await on.open(opened)
      none => @was_refused = true
    }
  }

  <dialog.Dialog aria-label="Open a plan" on.close={on.close()}>
    <h2>"Open a plan"</h2>
    <uploads.DropZone class="empty" on.files={for file in value { open(file) }}>
      <p>"Drop in a plan that was downloaded from this page."</p>
      <uploads.FileButton
        accept=".json"
        multiple={false}
        on.files={for file in value { open(file) }}
      >
        "Choose a file"
      </uploads.FileButton>
    </uploads.DropZone>
    if @was_refused {
      <p class="alert danger" role="alert">"That file isn't a valid plan."</p>
    }
    <footer><button on.click={on.close()}>"Cancel"</button></footer>
  </dialog.Dialog>
}

view KeysDialog(on.close) {
  <dialog.Dialog aria-label="Keyboard shortcuts" on.close={on.close()}>
    <h2>"Keyboard shortcuts"</h2>
    <shortcuts.Sheet commands={commands}/>
    <h3>"When a job has the focus"</h3>
    <shortcuts.Sheet commands={job_commands}/>
    <footer><button on.click={on.close()}>"Close"</button></footer>
  </dialog.Dialog>
}
