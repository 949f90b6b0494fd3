// Telling names apart, and making up new ones. Capitals and outer spaces make no difference.
import unicode { name_key, trim }

pub const max_name_bytes = 120

pub spec fn are_told_apart(names: [Text]) -> Bool {
  every later in 0..names.size {
    every earlier in 0..later { name_key(names[earlier]) != name_key(names[later]) }
  }
}

// Returns the first of two names that are the same.
pub fn shared_name(names: [Text]) -> Text? {
  claim (result is none) == are_told_apart(names)

  keys = names.map(name => name_key(name))
  for later, key in keys {
    if keys[..later].find(key) is some(earlier) { return names[earlier] }
  }

  none
}

// The first to have a name keeps it, and each later one gets the lowest number that's free.
pub fn numbered(names: [Text]) -> List<Text> {
  var taken = Set.of(names.map(name => name_key(name))), seen = Set<Text>(), given = List<Text>()
  for name in names {
    chosen: Text = if seen.add(name_key(name)) { name } else { with_free_number(name, edit taken) }
    given.push(chosen)
  }

  given
}

fn with_free_number(name: Str, edit taken: Set<Text>) -> Text {
  var number = 2
  loop {
    suffix = " ({number})"
    tried = "{trim(name).first_bytes(max_name_bytes - suffix.size)}{suffix}"
    if taken.add(name_key(tried)) { return tried }
    number += 1
  }
}

pub fn unused_name(noun: Str, names: [Text]) -> Text {
  keys = names.map(name => name_key(name))
  var number = 1
  while keys.has(name_key("{noun} {number}")) { number += 1 }
  "{noun} {number}"
}
