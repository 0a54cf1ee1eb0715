// Works out the new parcels' entries from those that the old parcels have now. It changes nothing.
part proofs/plan

import error
import json
import ./fields { Field, OnSplit }
import ./entries
import ./joining { Held, Joined }
import ./land { NewParcel }
import ./promises {
  amount_in, amount_on, has_value, invents_nothing, is_divisible, is_handed_on, is_open_on,
  is_read_by, keeps_amounts, keeps_burdens, must_match, parcels_agree, units_of,
}
import ./questions { Answer, Answers, Question }
import ./records { Entry, How, Operation }
import ./splitting
import ./state { State }
import ./values { Value, units_in }

// One change reads and writes all of an operation's entries, and other writers wait for it.
const max_entries = 10_000

// An entry that's yet to be written. `original` is none unless it's a copy of one entry.
pub data Draft {
  parcel: Text,
  field: Text,
  value: Value,
  how: How,
  original: Text?,
  from: List<Text>,
}

pub fn open_questions(state: State, operation: Operation) -> List<Question> {
  match operation.kind {
    :division => division_questions(state, operation.sources[0])
    :merger => merger_questions(state, operation.sources)
  }
}

// Returns a new operation's questions. It fails if no answers to them could complete the operation,
// so that nobody is asked in vain. `max_bytes` is the most that a request may have.
pub fn questions_to_ask(
  state: State,
  operation: Operation,
  max_bytes: Int = questions.max_request_bytes,
) -> List<Question> {
  check_old_entries(state, operation)
  asked = open_questions(state, operation)
  if not asked.is_empty() { check_answerable(state, operation, asked, max_bytes) }
  asked
}

// Fails if a pending operation's entries now leave no answers that could complete it.
pub fn check_completable(state: State, operation: Operation) {
  if questions_to_ask(state, operation).is_empty() { _ = drafts(state, operation, Answers()) }
}

// Tries the answers that would write the fewest entries, and fails if they can't be made to fit in
// a request. A value such as "0" is a byte shorter than null, but takes up an entry.
fn check_answerable(state: State, operation: Operation, asked: [Question], max_bytes: Int) {
  // The last answer has no comma.
  var answers = Answers(), bytes = `{"answers":{}}`.size - 1, long_nulls = 0
  for question in asked {
    id = questions.id_for(question.entries)
    answer = leanest_answer(state, operation.results, question)
    bytes += "\"{id}\":{json.encode(answer)},".size
    if bytes - max_entries > max_bytes { fail too_many_questions() }
    if answer is :values(stated) and values.can_be_one_byte(state.field(question.field).kind) {
      long_nulls += stated.count((_, value) => value is none)
    }

    answers[id] = answer
  }

  spare_entries = max_entries - drafts(state, operation, answers).size
  if bytes - min(long_nulls, spare_entries) > max_bytes { fail too_many_questions() }
}

fn too_many_questions() -> error.Error {
  error.conflict(
    "the answers wouldn't fit in one request, so do this in stages",
    code: "too_many_questions",
  )
}

// Of the answers that write the fewest entries, this is the shortest.
fn leanest_answer(state: State, results: [NewParcel], question: Question) -> Answer {
  if question.ask == :which_piece {
    piece = results.min_by(parcel => parcel.number.size) else panic("a division has pieces")
    return :piece(piece.number)
  }

  var stated: Map<Text, Text?> = Map.of(results, parcel => (parcel.number, none))
  if question.ask == :parts {
    amount = state.entry(question.entries[0]).value
    if amount.units() > 0 {
      text = amount.format(state.field(question.field).kind)
      stated[results[0].number] = text.without_trailing_zeros()
    }
  }

  :values(stated)
}

fn may_read(state: State, numbers: [Text]) -> Bool {
  numbers.sum(number => state.count_open_entries(number)) <= max_entries
}

// Fails if there are too many entries to read, or if those that need no answer can't be joined.
fn check_old_entries(state: State, operation: Operation) {
  claim if succeeds { may_read(state, operation.sources) }

  if not may_read(state, operation.sources) { fail too_large() }
  if operation.kind == :division { return }
  for key, parcels in held_by_field(state, operation.sources) {
    field = state.field(key)
    if not joining.needs_answer(field, parcels) { _ = join_field(key, field, parcels, none) }
  }
}

pub fn drafts(state: State, operation: Operation, answers: Answers) -> List<Draft> {
  claim if succeeds {
    keeps_amounts(state, operation, result)
      and keeps_burdens(state, operation, result)
      and invents_nothing(state, operation, result)
      and parcels_agree(state, operation)
  }

  check_old_entries(state, operation)
  questions.check_answered(open_questions(state, operation), answers)
  match operation.kind {
    :division => division_drafts(state, operation, answers)
    :merger => merger_drafts(state, operation, answers)
  }
}

fn too_large() -> error.Error {
  error.conflict(
    "an operation can read or write at most {max_entries} entries, so do this in stages",
    code: "too_many_entries",
  )
}

// ## Divisions

fn division_questions(state: State, number: Str) -> List<Question> {
  state.open_entry_ids(number).filter_map(id => {
    field = state.entry(id).field
    Question { field, ask: try splitting.ask_for(state.field(field).on_split), entries: [id] }
  })
}

table how_split(on_split: OnSplit) -> How {
  :by_area or :equal_parts or :stated_parts => :shared_out
  :every_piece or :one_piece or :drop       => :carried
  :ask                                      => :answered
}

fn division_drafts(state: State, operation: Operation, answers: Answers) -> List<Draft> {
  claim if succeeds {
    keeps_amounts(state, operation, result)
      and keeps_burdens(state, operation, result)
      and invents_nothing(state, operation, result)
      and parcels_agree(state, operation)
  }

  [number] = operation.sources else panic("a division has one old parcel")
  ids = state.open_entry_ids(number)
  var all = List<Draft>()
  for at, id in ids {
    invariant every key: Text {
      if is_divisible(state, key) {
        amount_in(all, key) == ids[..at].sum(done => units_of(state.entries.row(done), key))
      }
    }

    invariant every done in ids[..at] {
      state.entries.row(done) is some(entry) and is_handed_on(state, entry, operation.results, all)
    }

    all.append(entry_drafts(state, id, operation, answers))
    if all.size > max_entries { fail too_large() }
  }

  all
}

// What the pieces get of one entry.
fn entry_drafts(state: State, id: Str, operation: Operation, answers: Answers) -> List<Draft> {
  proved require state.entries.row(id) is some(entry) and is_read_by(entry, operation)
  claim if succeeds and state.entries.row(id) is some(entry) {
    is_handed_on(state, entry, operation.results, result)
      and invents_nothing(state, operation, result)
      and every key: Text {
        if is_divisible(state, key) { amount_in(result, key) == units_of(entry, key) }
      }
  }

  entry = state.entry(id)
  field = state.field(entry.field)
  how = how_split(field.on_split)
  original = if how == :carried { some(entry.original) } else { none }
  pieces = operation.results
  parts = split_entry(id, entry, field, pieces, answers)
  var all = List<Draft>()
  for i, part in parts {
    invariant every key: Text {
      amount_in(all, key)
        == if key == entry.field { parts[..i].sum(done => units_in(done)) } else { 0 }
    }

    value = part else continue
    all.push(Draft {
      parcel: pieces[i].number,
      field: entry.field,
      value,
      how,
      original,
      from: [id],
    })
  }

  all
}

fn split_entry(
  id: Str,
  entry: Entry,
  field: Field,
  pieces: [NewParcel],
  answers: Answers,
) -> List<Value?> {
  question_id = questions.id_for([id])
  answer: List<Value?>? = match splitting.ask_for(field.on_split) {
    none => none
    some(:which_piece) => questions.read_piece(answers, question_id, pieces, entry.value)
    some(:parts | :values) => questions.read_values(answers, question_id, pieces, field.kind)
  }

  splitting.split(field, entry.value, pieces.map(piece => piece.area), answer) catch problem {
    fail match problem {
      :not_one_piece => questions.bad_answer(question_id, "must name one of the pieces")
      :parts_dont_add_up => questions.bad_answer(question_id, "the parts must add up to the amount")
      :missing => panic("every question has been answered")
    }
  }
}

// ## Mergers

// For each field that any of the parcels uses, each parcel's open entries.
type ByField = Map<Text, List<List<Held>>>

fn held_by_field(state: State, numbers: [Text]) -> ByField {
  proved require may_read(state, numbers)
  claim lists_only_entries(state, numbers, result)
  claim lists_entries_of(state, numbers, result)
  claim every key: Text {
    amount_listed(result, key) == numbers.sum(number => amount_on(state, number, key))
  }

  var by_field = ByField()
  for i, number in numbers {
    invariant lists_only_entries(state, numbers, by_field)
    invariant lists_entries_of(state, numbers[..i], by_field)
    invariant every key: Text {
      amount_listed(by_field, key) == numbers[..i].sum(done => amount_on(state, done, key))
    }

    ids = state.open_entry_ids(number)
    spec earlier = by_field
    for at, id in ids {
      invariant lists_only_entries(state, numbers, by_field)
      invariant lists_entries_of(state, numbers[..i], by_field)
      invariant every done in ids[..at] { is_listed(state, by_field, i, done) }
      invariant every key: Text {
        amount_listed(by_field, key)
          == amount_listed(earlier, key)
            + ids[..at].sum(done => units_of(state.entries.row(done), key))
      }

      Entry { field, original, value, .. } = state.entry(id)
      edit parcels = by_field.get_or_insert_by(field, () => List.filled(numbers.size, List<Held>()))
      parcels[i].push(Held { id, original, value })
    }
  }

  by_field
}

fn ids_of(parcels: [List<Held>]) -> List<Text> {
  parcels.flat_map(parcel => parcel.map(held => held.id))
}

fn merger_questions(state: State, numbers: [Text]) -> List<Question> {
  // Entries may have been written while it waited. No answer helps then, and `drafts` says why.
  if not may_read(state, numbers) { return [] }
  held_by_field(state, numbers).filter_map((key, parcels) => {
    if not joining.needs_answer(state.field(key), parcels) { return none }
    Question { field: key, ask: :values, entries: ids_of(parcels) }
  })
}

fn merger_drafts(state: State, operation: Operation, answers: Answers) -> List<Draft> {
  proved require may_read(state, operation.sources)
  claim if succeeds { keeps_amounts(state, operation, result) }
  claim if succeeds { keeps_burdens(state, operation, result) }
  claim if succeeds { invents_nothing(state, operation, result) }
  claim if succeeds { parcels_agree(state, operation) }

  if operation.results.size != 1 { panic("a merger has one new parcel") }
  by_field = held_by_field(state, operation.sources)
  var all = List<Draft>()
  for key, parcels in by_field {
    invariant invents_nothing(state, operation, all)
    invariant every done: Text {
      if is_divisible(state, done) {
        amount_in(all, done) == if _rest.has(done) { 0 } else { amount_listed(by_field, done) }
      }
    }

    invariant every done, lists in by_field {
      _rest.has(done) or is_settled(state, operation, done, lists, all)
    }

    all.append(field_drafts(state, operation, key, parcels, answers))
  }

  if all.size > entries.max_per_parcel { fail entries.too_many() }
  all
}

// What the new parcel gets in one field.
fn field_drafts(
  state: State,
  operation: Operation,
  key: Str,
  parcels: [List<Held>],
  answers: Answers,
) -> List<Draft> {
  proved require operation.results.size == 1 and are_entries(state, operation.sources, key, parcels)
  claim if succeeds { is_settled(state, operation, key, parcels, result) }
  claim if succeeds { invents_nothing(state, operation, result) }
  claim if succeeds {
    every other: Text {
      if is_divisible(state, other) {
        amount_in(result, other) == if other == key { amount_held(parcels) } else { 0 }
      }
    }
  }

  field = state.field(key)
  var answer: Value?? = none
  if joining.needs_answer(field, parcels) {
    question_id = questions.id_for(ids_of(parcels))
    answer = some(questions.read_values(answers, question_id, operation.results, field.kind)[0])
  }

  join_field(key, field, parcels, answer).map(joined => {
    Joined { value, how, original, from } = joined
    Draft { parcel: operation.results[0].number, field: key, value, how, original, from }
  })
}

fn join_field(key: Str, field: Field, parcels: [List<Held>], answer: Value??) -> List<Joined> {
  joining.join(field, parcels, answer) catch refusal {
    reason = match refusal {
      :disagree => error.conflict("the parcels must have the same value", code: "must_match")
      :too_large => error.conflict("the sum would have over 15 digits", code: "amount_too_large")
      :unanswered => panic("every question has been answered")
    }

    fail error.with_field(reason, key)
  }
}
