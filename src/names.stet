// The names of quotes and kinds: which are allowed, which count as the same, and how a message
// shows them.

import unicode

pub type Name = Text where is_name(it), "can't be blank or hold control characters"

const dot_above = '\u{307}'

// True for an accent that leaves room for a dot directly above its letter, such as one below it.
// Unicode's normal form puts those before the dot.
fn goes_before_dot(char: Char) -> Bool { unicode.nfd("{dot_above}{char}") == "{char}{dot_above}" }

// Turkish pairs i with İ and ı with I, and a plan doesn't say its language, so all four become i.
fn with_plain_i(lower_case: Str) -> Text {
  var plain = "", is_on_i = false
  for char in unicode.nfd(lower_case).chars {
    if is_on_i and char == dot_above { continue }
    is_on_i = char is 'i' | 'ı' or (is_on_i and goes_before_dot(char))
    plain.push_char(if char == 'ı' { 'i' } else { char })
  }

  plain
}

// Two names are the same if they have the same key. That goes by what a reader sees, since the
// report tells rows apart by nothing else.
pub fn name_key(name: Str) -> Text {
  var visible = ""
  for char in name.chars {
    if unicode.is_default_ignorable(char) { continue }
    visible.push_char(if char.is_space() { ' ' } else if char is '‘' | '’' { '\'' } else { char })
  }

  with_plain_i(unicode.name_key(visible))
}

// Returns the first control character or direction mark, which no name may hold.
fn first_control(text: Str) -> Char? {
  text.char_list().first_where(char => char.is_unsafe_to_print())
}

fn is_name(text: Str) -> Bool {
  not name_key(text).is_empty() and first_control(text) is none
}

// A name that's refused for a control character may look fine, so a message gives the first one's
// code, as in U+200E.
pub fn control_code(refused: Str) -> Text? {
  control = try first_control(refused)
  "U+{Int(control).hex(4).upper_ascii()}"
}

pub spec fn are_different(names: [Name]) -> Bool {
  every later in 0..names.size {
    every earlier in 0..later { name_key(names[earlier]) != name_key(names[later]) }
  }
}

// True if, whatever key a name has, it matches at most one of these.
pub spec fn is_unambiguous(names: [Name]) -> Bool {
  every key: Text {
    every i in 0..names.size {
      every j in 0..names.size {
        if name_key(names[i]) == key and name_key(names[j]) == key { i == j }
      }
    }
  }
}

pub spec fn are_keys_of(keys: Set<Text>, names: [Name]) -> Bool {
  every name in names { keys.has(name_key(name)) } and every key in keys {
    any name in names { name_key(name) == key }
  }
}

// The keys of names that are all different, or else the first name that repeats an earlier one.
pub type NameCheck = distinct(Set<Text>) | repeated(Name)

pub fn check_names(names: [Name]) -> NameCheck {
  claim match result {
    :distinct(keys) => are_different(names) and are_keys_of(keys, names)
    :repeated(_) => not are_different(names)
  }

  var seen = Set<Text>()
  for at, name in names {
    // The names so far are all different, and `seen` holds just their keys.
    invariant are_different(names[..at])
    invariant every i in 0..at { seen.has(name_key(names[i])) }
    invariant every key in seen {
      any i in 0..at { name_key(names[i]) == key }
    }

    if not seen.add(name_key(name)) { return :repeated(name) }
  }

  :distinct(seen)
}

const most_names_listed = 10

// Lists the names to choose from, for someone who gave another.
pub fn list_of_names(names: [Name]) -> Text {
  listed = names.first_items(most_names_listed).map(name => "\"{name}\"").join(", ")
  others = names.size - most_names_listed
  if others > 0 { "{listed} and {others.with_commas()} more" } else { listed }
}
