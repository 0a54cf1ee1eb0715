import ./shares { Share }

// An id is written from one of these, so two are one owner's just when they're from the same one.
const people: List<Text> = ["az9", "az0", "0az9", "a", "z", "9", "0", "00"]
const punctuation: List<Text> = ["", " ", ".", "-", " -.."]

const strays: List<Text> = [
  "/",
  ":",
  "@",
  "[",
  "`",
  "\{",
  ",",
  "_",
  "\t",
  "\u{0}",
  "\u{a0}",
  "\u{200b}",
  "–",
  "Ñ",
  "٧",
]

type Person = Int where 0 <= it < people.size
type Gap = Int where 0 <= it < punctuation.size
data Spelling { person: Person, gaps: [Gap; 5], capitals: [Bool; 4] }

fn Spelling.id(self) -> Text {
  var id = copy punctuation[@gaps[4]]
  for i, b in people[@person].bytes {
    id.add("{Char(if @capitals[i] { b.upper_ascii() } else { b })}{punctuation[@gaps[i]]}")
  }

  id
}

// The code and the field that equal owners with these ids are refused with, or "" if they aren't.
fn refusal_of(ids: [Text]) -> Text {
  owners = ids.map(id => Owner {
    id: Label.of(id) else panic("a test's ids aren't blank"),
    name: "Heir",
    share: Share.read("1/{ids.size}") else panic("that's a share"),
  })

  check_new_owners(owners, "owners") catch e { return "{e.status} {error.field_of(e)} {e.code}" }
  ""
}

test "owners are accepted just when they're different people" (spellings: [Spelling; 3]) {
  are_different = Set.of(spellings.map(spelling => spelling.person)).size == 3
  expect refusal_of(spellings.map(spelling => spelling.id()))
    == if are_different { "" } else { "400 owners repeated_owner" }
}

test "an id is refused for any other character, wherever it is" (spelling: Spelling, at: u8) {
  for stray in strays {
    var id = spelling.id()
    id.insert(at % (id.size + 1), stray)
    expect refusal_of(["1", id]).starts_with("400 owners[1].id")
  }
}
