// Works out the new parcels' entries from those that the old parcels have now. It changes nothing.
import error
import ./fields { Field, OnSplit }
import ./land { NewParcel }
import ./questions { Answers, Question }
import ./records { Entry, How, Operation }
import ./splitting
import ./state { State }
import ./values { Value }

// One change writes all of an operation's entries, and other writers wait for it.
const max_new_entries = 20_000

// An entry that's yet to be written. `original` is none if its value is a new one.
pub data Draft {
  parcel: Text,
  field: Text,
  value: Value,
  how: How,
  original: Text?,
  from: List<Text>,
}

table how_split(on_split: OnSplit) -> How {
  :by_area or :equal_parts or :stated_parts => :shared_out
  :every_piece or :one_piece or :drop       => :carried
  :ask                                      => :answered
}

pub fn open_questions(state: State, operation: Operation) -> List<Question> {
  state.open_entry_ids(operation.sources[0]).filter_map(id => {
    field = state.entry(id).field
    Question { field, ask: try splitting.ask_for(state.field(field).on_split), entries: [id] }
  })
}

pub fn drafts(state: State, operation: Operation, answers: Answers) -> List<Draft> {
  questions.check_answered(open_questions(state, operation), answers)
  var all = List<Draft>()
  for id in state.open_entry_ids(operation.sources[0]) {
    entry = state.entry(id)
    field = state.field(entry.field)
    how = how_split(field.on_split)
    original = if how == :carried { some(entry.original) } else { none }
    for i, part in split_entry(id, entry, field, operation.results, answers) {
      value = part else continue
      all.push(Draft {
        parcel: operation.results[i].number,
        field: entry.field,
        value,
        how,
        original,
        from: [id],
      })
    }

    if all.size > max_new_entries {
      fail error.conflict(
        "this would write over {max_new_entries} entries, so divide the land in stages",
        code: "too_many_entries",
      )
    }
  }

  all
}

fn split_entry(
  id: Str,
  entry: Entry,
  field: Field,
  pieces: [NewParcel],
  answers: Answers,
) -> List<Value?> {
  question_id = questions.id_for([id])
  answer: List<Value?>? = match splitting.ask_for(field.on_split) {
    none => none
    some(:which_piece) => questions.read_piece(answers, question_id, pieces, entry.value)
    some(:parts | :values) => questions.read_values(answers, question_id, pieces, field.kind)
  }

  splitting.split(field, entry.value, pieces.map(piece => piece.area), answer) catch problem {
    fail match problem {
      :not_one_piece => questions.bad_answer(question_id, "must name one of the pieces")
      :parts_dont_add_up => questions.bad_answer(question_id, "the parts must add up to the amount")
      :missing => panic("every question has been answered")
    }
  }
}
