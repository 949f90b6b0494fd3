// What the plant's dialog has for a tank once a day is closed: its carried milk, and its reading.
import ./planner
import ./reading_entry { TypedReadings }
import ./rules/calendar { start_of }
import ./rules/dips { before_dip }
import ./rules/plant { max_hours }
import ./words

pub view DipNote() {
  <p class="muted">
    "Each opens day {planner.saved.first_day} with the milk that was carried over, or with what it was measured at. "
    "Extra liters count as old as its oldest milk, or as {max_hours} hours old if it was clean."
  </p>
}

pub view DipFields(tank: Int, edit readings: TypedReadings) {
  <CarriedMilk tank={tank}/>
  <label>
    "Measured, L"
    <input
      name="reading"
      inputmode="numeric"
      value={@readings.of_tank(tank)}
      on.input={@readings.texts[tank] = value}
    />
  </label>
}

// A tank that has just been added is clean.
view CarriedMilk(tank: Int) {
  plan = planner.saved
  vessel = plan.plant.tank(tank).map(saved => before_dip(plan, saved))
  age = match vessel?.age(start_of(plan.first_day)) {
    some(minutes) => words.age(minutes)
    none => if vessel?.is_washing() == true { "Washing" } else { "Clean" }
  }

  <label>"Carried over" <output>{words.liters(vessel?.milk.liters else 0)}</output></label>
  <label>"Its age" <output>{age}</output></label>
}
