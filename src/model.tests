// What a division or a merger should leave on its new parcels, worked out plainly from the spec and
// NOTES.md. It calls none of the server's code.
import json

// A field for each behavior.
pub table Column | on_split: Str  | on_merge: Str {
  value          | "by_area"      | "sum"
  mortgage       | "every_piece"  | "keep_all"
  well           | "one_piece"    | "keep_all"
  district       | "every_piece"  | "must_match"
  address        | "ask"          | "ask"
  tax            | "stated_parts" | "sum"
  quota          | "equal_parts"  | "sum"
  remark         | "drop"         | "drop"
}

// An entry. The server chooses its id, so that's "" until it's saved, and so is `original` unless
// it's a copy. `from` is sorted.
pub data Note {
  field: Column,
  value: Text,
  from: List<Text> = [],
  original: Text = "",
  id: Text = "",
}

pub data Plot { number: Text, area: Int, notes: List<Note> = [] }

pub fn Plot.notes_in(self, field: Column) -> List<Note> {
  @notes.filter(note => note.field == field)
}

// The new parcels, and the answer to each question, under the sorted ids of the entries in it.
pub data Outcome { plots: List<Plot>, answers: Map<List<Text>, Text> = Map() }

pub fn money_text(cents: Int) -> Text { "{cents / 100}.{(cents % 100).zero_pad(2)}" }

fn cents_in(note: Note) -> Int {
  note.value.replace(".", "").to_int() else panic("not an amount")
}

// Rounds each part down, and then gives a cent to the piece that has lost most, until none is left.
fn share(cents: Int, weights: [Int]) -> List<Text?> {
  whole = weights.sum()
  var parts = weights.map(weight => cents * weight / whole)
  while parts.sum() < cents {
    losses = List.filled_by(parts.size, i => cents * weights[i] - parts[i] * whole)
    parts[losses.find_where(loss => loss == losses.max()) else panic("there are pieces")] += 1
  }

  parts.map(part => some(money_text(part)))
}

fn values_answer(plots: [Plot], values: [Text?]) -> Text {
  listed = List.filled_by(plots.size, i => {
    "\"{plots[i].number}\":{if values[i] is some(value) { json.quote(value) } else { "null" }}"
  })

  "\{\"values\":\{{listed.join(",")}}}"
}

// `choice` varies the registrar's answers.
pub fn divided(whole: Plot, pieces: [Plot], choice: Int) -> Outcome {
  var outcome = Outcome { plots: pieces }
  for n, note in whole.notes {
    chosen = (choice + n) % pieces.size
    values: List<Text?> = match note.field {
      :value => share(cents_in(note), pieces.map(piece => piece.area))
      :quota => share(cents_in(note), pieces.map(_ => 1))
      :tax =>
        share(cents_in(note), List.filled_by(pieces.size, i => if i == chosen { 0 } else { i + 1 }))
      :mortgage | :district => pieces.map(_ => some(note.value))
      :well => List.filled_by(pieces.size, i => if i == chosen { some(note.value) } else { none })
      :address =>
        List.filled_by(pieces.size, i => if i == chosen { none } else { some("Lot {i % 2}") })
      :remark => pieces.map(_ => none)
    }

    if note.field == :well {
      outcome.answers[[note.id]] = "\{\"piece\":\"{pieces[chosen].number}\"}"
    }

    if note.field is :tax | :address { outcome.answers[[note.id]] = values_answer(pieces, values) }

    original = if note.field is :mortgage | :district | :well { note.original } else { "" }
    for i, part in values {
      value = part else continue
      outcome.plots[i].notes.push(Note { field: note.field, value, from: [note.id], original })
    }
  }

  outcome
}

// Returns none if the parcels mustn't be joined.
pub fn joined(parts: [Plot], take into: Plot, choice: Int) -> Outcome? {
  var outcome = Outcome { plots: [into] }
  for field in Column.all {
    old_notes = parts.flat_map(part => part.notes_in(field))
    if old_notes.is_empty() { continue }
    from = old_notes.map(note => note.id).sorted()
    is_agreed =
      old_notes.size == parts.size and old_notes.all(note => note.value == old_notes[0].value)
    new_notes: List<Note> = match field {
      :value | :tax | :quota => [Note { field, value: money_text(old_notes.sum(cents_in)), from }]
      :mortgage | :well => old_notes.group_by(note => note.original).map((original, copies) => {
        Note { field, value: copies[0].value, from: copies.map(note => note.id).sorted(), original }
      })
      :district | :address if is_agreed => [Note { field, value: old_notes[0].value, from }]
      :district => return none
      :address => {
        answer: Text? = if choice % 3 == 2 { none } else { "Lot {choice % 3}" }
        outcome.answers[from] = values_answer(outcome.plots, [answer])
        if answer is some(value) { [Note { field, value, from }] } else { [] }
      }
      :remark => []
    }

    outcome.plots[0].notes.append(new_notes)
  }

  outcome
}

expect share(100, [5, 5, 5]) == [some("0.34"), some("0.33"), some("0.33")]
expect share(100, [1, 2]) == [some("0.33"), some("0.67")]
