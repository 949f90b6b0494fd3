// The names of tanks and machines. Capitals and outer spaces don't make two names differ.
import unicode { name_key }

pub spec fn are_told_apart(names: [Text]) -> Bool {
  every later in 0..names.size {
    every earlier in 0..later { name_key(names[earlier]) != name_key(names[later]) }
  }
}
