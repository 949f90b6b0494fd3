// A plan as it's saved in the browser, or downloaded.
import json
import ./plan { Plan }

// Reads a saved plan or a file, which may have names that `Plan.new` would refuse.
pub fn read_plan(text: Str) -> Plan? {
  claim if result is some(plan) { plan.plant.has_distinct_names() }

  found = try json.try_decode<Plan>(text)
  found.with_plant(found.plant.with_distinct_names()) catch _ {
    panic("renaming broke a valid plan")
  }
}
