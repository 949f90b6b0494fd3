import test_tabs { BrowserTab, css }
import ../pages { open_with }
import ../rules/examples { example_plan, silo_1, tank_b }
import ../rules/fixtures { delivery, pasteurizing, plan_of }
import ../rules/job { Job }

with test_tabs

// It's the example's plant, but Bay 1 moves 750 liters a minute, and the pasteurizer 500.
fn on_a_laptop(jobs: [Job]) -> BrowserTab {
  var plant = example_plan().plant
  (plant.machines[0].rate, plant.machines[2].rate) = (45_000, 30_000)
  tab = open_with(plan_of(jobs, plant: plant))
  tab.resize(1440, 900)
  tab
}

fn expect_no_overlaps(tab: BrowserTab, labels: Str) {
  boxes = tab.bounding_boxes(css(labels))
  for at, box in boxes { expect boxes[..at].all(other => not other.overlaps(box)) }
}

test "a busy day's batches and tankers all show their names and tanks" {
  set_time_limit(120s)
  batches = List.filled_by(8, i => {
    pasteurizing(130 + 120 * i, 50_000, silo: silo_1, tank: tank_b, name: "Batch {2 * i + 1}")
  })

  tankers = List.filled_by(14, i => {
    delivery(90 * i, 25_000, silo: silo_1, age: 0, name: "Route {3 * i + 1}")
  })

  tab = on_a_laptop(batches + tankers)
  expect tab.texts(css(".caption b")) == (batches + tankers).map(job => job.name)
  expect tab.texts(css(".caption small"))[..8].all(route => route == "Silo 1 → Tank B")
  expect not tab.overflows_horizontally(css(".caption *"))
  expect_no_overlaps(tab, ".caption, .flag span")
}

test "jobs that are 90 minutes apart show their numbers, however long they and their names are" {
  set_time_limit(120s)
  stem = each("Route ", "North Valley collection ", "Route-", "Tanker")
  names = List.filled_by(16, i => "{stem}{3 * i + 1}")

  // These last from 15 to 90 minutes.
  batches = List.filled_by(16, i => {
    pasteurizing(90 * i, 500 * (15 + 5 * i), silo: silo_1, tank: tank_b, name: names[i])
  })

  tankers = List.filled_by(16, i => {
    delivery(90 * i, 750 * (15 + 5 * i), silo: silo_1, age: 0, name: names[i])
  })

  tab = on_a_laptop(batches + tankers)
  endings = css(".caption b:not(:has(*)), .caption b > :last-child")
  shown = tab.texts(endings)
  expect shown.size == 32
  for i, ending in shown { expect ending.ends_with("{3 * (i % 16) + 1}") }
  expect not tab.overflows_horizontally(endings)
    and not tab.overflows_horizontally(css(".caption b"))
  expect_no_overlaps(tab, ".caption")
}
