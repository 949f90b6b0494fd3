// Readings as they're typed. A field that's tied to an optional number takes a mistake for a blank,
// which could clear a reading, so the text is kept until Save.
import ./rules/plant { Liters, Plant, Tank }
import ./words

// It's by tank id, and a tank that's left out has no reading.
pub data TypedReadings { texts: Map<Int, Text> = Map() }

pub data Misread { tank: Tank }

pub fn Misread.message(self) -> Text {
  "“{@tank.name}” has to be measured in whole liters, from 0 to {words.liters(@tank.capacity)}."
}

pub fn TypedReadings.new(plant: Plant) -> TypedReadings {
  var typed = TypedReadings {}
  for tank in plant.tanks {
    if tank.reading is some(liters) { typed.texts[tank.id] = "{liters}" }
  }

  typed
}

pub fn TypedReadings.of_tank(self, id: Int) -> Text { @texts.get(id) else "" }

// Returns the plant with these readings in place of its own.
pub fn TypedReadings.applied_to(self, take plant: Plant) -> Plant {
  for edit tank in plant.tanks {
    text = @of_tank(tank.id)
    tank.reading = if text.is_blank() {
      none
    } else {
      read_liters(text.trim()) else fail Misread { tank }
    }
  }

  plant
}

// Commas may stand just where the page itself writes them.
fn read_liters(text: Str) -> Liters? {
  liters = try Liters.of(try text.replace(",", "").parse_digits(10))
  if text.has(',') and text != liters.with_commas() { none } else { liters }
}

expect read_liters(each("11400", "11,400", "011400")) == 11_400 and read_liters("0") == 0
expect read_liters(each("-1", "11400.5", "11400,5", "11,4", ",", "low", "1000001")) is none
