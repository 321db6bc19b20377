import ./plan { InvalidPlan, Plan, complaint, plain, with_kinds }
import ./plans { with_value }

test "each quote needs a printable name of its own" {
  expect complaint(plain.replace("Elm", each("", " ")))
    == `"quotes[1].name": can't be blank or hold control characters`
  expect complaint(plain.replace("Elm", `E\nlm`))
    == `"quotes[1].name": can't be blank or hold control characters, but has U+000A`
  expect complaint(plain.replace("Elm", "ASH")) == `two quotes are named "ASH"`
  expect complaint(plain.replace("Elm", " Ash ")) == `two quotes are named " Ash "`
}

test "kinds' names are checked and matched as quotes' names are" {
  expect complaint(with_kinds.replace("Theft", "FIRE ")) == `two kinds are named "FIRE "`
  expect complaint(with_kinds.replace("Theft", each("", `\u200b`)))
    == `"kinds[1].name": can't be blank or hold control characters`
  expect complaint(with_kinds.replace("Theft", `The\nft`))
    == `"kinds[1].name": can't be blank or hold control characters, but has U+000A`
  expect complaint(with_kinds.replace(" THEFT", `Theft\n`))
    == `"quotes[0].cover[0].kind": can't be blank or hold control characters, but has U+000A`
  expect complaint(with_kinds.replace(" THEFT", `the\u00adft\u00a0`)) == "accepted"
}

test "a name that shows as nothing is blank" {
  expect complaint(plain.replace("Elm", each(`\u200b`, `\u3164`, ` \ufeff `)))
    == `"quotes[1].name": can't be blank or hold control characters`
}

test "a name that's refused for a character that can't be seen gets the first one's code" {
  name = each(`Elm\u200e`, "Elm\u{200e}", `\u200e`, `E\u200b\"l\\\u200em\u200f\\`)
  source = each("", "\u{feff}") + plain.replace("Elm", name)
  expect complaint(source)
    == `"quotes[1].name": can't be blank or hold control characters, but has U+200E`
}

test "the code is that of the name that's refused, and isn't given for other faults" {
  expect complaint(plain.replace(`"Ash", "premium": 40`, `" ", "premium": "\u200e"`))
    == `"quotes[0].name": can't be blank or hold control characters`
  expect complaint(with_value(plain, "premium", 40, `"\u200e"`))
    == `"quotes[0].premium": must be a whole number`
}

test "a character that can't be seen doesn't give a quote a name of its own" {
  expect complaint(plain.replace("Elm", `Ash\u200b`)) == "two quotes are named \"Ash\u{200b}\""
}

test "quotes or kinds whose names differ only in a Turkish i are repeats" {
  expect complaint(plain.replace("Ash", "Işık").replace("Elm", "IŞIK"))
    == `two quotes are named "IŞIK"`
  expect complaint(with_kinds.replace("Theft", "FİRE")) == `two kinds are named "FİRE"`
  expect complaint(with_kinds.replace(`"kind": "Fire"`, `"kind": "Fıre"`)) == "accepted"
}

test "quotes or kinds whose names differ only in the shape of an apostrophe are repeats" {
  expect complaint(plain.replace("Ash", "Lloyd's").replace("Elm", "Lloyd’s"))
    == `two quotes are named "Lloyd’s"`
  curly = with_kinds.replace(`"name": "Fire"`, `"name": "‘Fire’"`)
  expect complaint(curly.replace("Theft", "'Fire'")) == `two kinds are named "'Fire'"`
  expect Plan.parse(curly.replace(`"Fire"`, `"'Fire'"`)).kinds[0].name == "‘Fire’"
}

test "only the dot that's directly on an i is ignored" {
  expect name_key("i\u{323}\u{307}") == name_key("ị")
  expect name_key("í\u{307}") != name_key("í")
  expect name_key("iż") != name_key("iz")
}

test "every letter matches its capital and its small form" {
  for code in 0..0x2_0000 {
    letter = "{Char.of(u32(code)) else continue}"
    for other in [unicode.upper(letter), unicode.lower(letter)] {
      if other != letter { expect name_key(other) == name_key(letter) }
    }
  }
}

// Parts of a name, as JSON writes them and as a reader sees them, in lower case.
table Piece        | written: Str   | seen: Str {
  small            | "a"            | "a"
  capital          | "A"            | "a"
  accented         | `\u00e1`       | "á"
  accented_in_two  | `A\u0301`      | "á"
  small_i          | "i"            | "i"
  capital_i        | "I"            | "i"
  dotless_i        | "ı"            | "i"
  dotted_capital_i | "İ"            | "i"
  dotted_in_two    | `I\u0307`      | "i"
  dotless_with_dot | `ı\u0307`      | "i"
  dotted_a         | `a\u0307`      | "ȧ"
  accented_i       | `ı\u0301`      | "í"
  i_with_dot_below | `İ\u0323`      | "ị"
  apostrophe       | "'"            | "'"
  opening_quote    | "‘"            | "'"
  closing_quote    | "’"            | "'"
  backtick         | "`"            | "`"
  space            | " "            | " "
  no_break_space   | `\u00a0`       | " "
  narrow_space     | `\u202f`       | " "
  zero_width_space | `\u200b`       | ""
  non_joiner       | `\u200c`       | ""
  soft_hyphen      | `\u00ad`       | ""
  byte_order_mark  | `\ufeff`       | ""
  filler           | `\u3164`       | ""
  tag              | `\udb40\udc41` | ""
}

type Spelling = List<Piece> where it.size <= 4

fn written(name: [Piece]) -> Text { name.map(piece => piece.written).join("") }

fn seen(name: [Piece]) -> Text { name.map(piece => piece.seen).join("").trim() }

test "names are accepted and found by what a reader sees" (first: Spelling, second: Spelling) {
  source = plain.replace("Elm", written(second)).replace("Ash", written(first))
  if seen(first) == "" or seen(second) == "" or seen(first) == seen(second) {
    expect Plan.parse(source) fails InvalidPlan { .. }
    return
  }

  plan = Plan.parse(source)
  for at, name in [seen(first), seen(second)] {
    expect plan.find_quote(name) == plan.quotes[at]
    expect plan.find_quote(plan.quotes[at].name) == plan.quotes[at]
  }
}
