// A job's name and tanks on the board. A name that doesn't fit loses the part that it shares with
// others first, so "Route 40" keeps its number.
import ../planner
import ../rules/job { Job }
import ../words

pub view Caption(job: Job) {
  plan = planner.plan
  peers = planner.day.bookings.filter(it => it.job.kind() == job.kind()).map(it => it.job.name)
  tanks = plan.plant.tanks.map(tank => tank.name)

  <span class="caption" class.has-two-tanks={job.tanks().size == 2}>
    <b><Parts name={words.short_name(job, planner.shown)} among={peers}/></b>
    <small>
      for i, tank in job.tanks() key i {
        <span>
          <Parts
            lead={if i == 0 { "" } else { " → " }}
            name={words.tank_name(plan, tank)}
            among={tanks}
          />
        </span>
      }
    </small>
  </span>
}

view Parts(name: Str, among: [Text], lead: Str = "") {
  at = ending_at(name, among)
  stem = "{lead}{name[..at]}"

  if not stem.is_empty() {
    <span class="stem" class.spaced={stem.ends_with(" ")}>{stem}</span>
  }
  <span class="ending">{name[at..]}</span>
}

// Returns where the part of a name that tells it apart begins. That's the first number at which it
// parts from another name, or else the last word at which it does.
fn ending_at(name: Str, among: [Text]) -> Size {
  partings = among.filter(other => other != name).map(other => parting_at(name, other))
  partings.filter(at => name[at].is_digit()).min() else partings.max() else 0
}

// Returns the start of the word or number in which `name` first differs from `other`.
fn parting_at(name: Str, other: Str) -> Size {
  var start: Size = 0
  for at in 1..min(name.size, other.size + 1) {
    before = name[at - 1]
    if before != other[at - 1] { break }
    if before == ' ' or (name[at].is_digit() and not before.is_digit()) { start = at }
  }

  start
}

test "a name's ending is what tells it from the others" {
  (name, others, ending) = each(
    ("Route 13", "Route 10|Alder Farm", "13"),
    ("Alder Farm", "Glen Farm|Alder Farm", "Alder Farm"),
    ("Glen Farm East", "Glen Farm West|Glen Dairy", "East"),
    ("Route 1 PM", "Route 1 AM|Route 4 PM", "1 PM"),
    ("Tournée12", "Tournée13|Tournèe", "12"),
  )
  expect name[ending_at(name, others.split('|').list().map(other => "{other}"))..] == ending
}

test "any name has an ending" (stem: Text, first: Text, second: Text) {
  name = "{stem}{first}."
  expect not name[ending_at(name, [stem, "{stem}{second}"])..].is_empty()
}
