// Works out the new parcels' entries from those that the old parcels have now. It changes nothing.
import error
import ./fields { Field, OnSplit }
import ./records { How, Operation }
import ./splitting
import ./state { State }
import ./values { Value }

// One change writes all of an operation's entries, and other writers wait for it.
const max_new_entries = 20_000

// An entry that's yet to be written. `original` is none if its value is a new one.
pub data Draft {
  parcel: Text,
  field: Text,
  value: Value,
  how: How,
  original: Text?,
  from: List<Text>,
}

table how_split(on_split: OnSplit) -> How {
  :by_area or :equal_parts or :stated_parts => :shared_out
  :every_piece or :one_piece or :drop       => :carried
  :ask                                      => :answered
}

pub fn drafts(state: State, operation: Operation) -> List<Draft> {
  areas = operation.results.map(piece => piece.area)
  var all = List<Draft>()
  for id in state.open_entry_ids(operation.sources[0]) {
    entry = state.entry(id)
    field = state.field(entry.field)
    parts = splitting.split(field, entry.value, areas, none) catch _ {
      fail error.conflict("this parcel has a value that can't be settled", code: "unanswered")
    }

    how = how_split(field.on_split)
    original = if how == :carried { some(entry.original) } else { none }
    for i, part in parts {
      value = part else continue
      all.push(Draft {
        parcel: operation.results[i].number,
        field: entry.field,
        value,
        how,
        original,
        from: [id],
      })
    }

    if all.size > max_new_entries {
      fail error.conflict(
        "this would write over {max_new_entries} entries, so divide the land in stages",
        code: "too_many_entries",
      )
    }
  }

  all
}
