// Takes generated histories through the server, and through the plain model in model.tests.
import json { Json }
import server/scenarios { Reply }
import ./deeds
import ./model { Column, Note, Outcome, Plot, money_text }
import ./office { Office, column, definition, money, refusal, text, with_office }

type Pick = Int where 0 <= it <= 5
type Cents = Int where 0 <= it <= 99_999
type District = calca | urubamba
type Weights = List<Pick> where 2 <= it.size <= 5
type Count = Int where 2 <= it <= 4

// An operation that has questions is answered at once, or else left for a later step.
type Timing = now(Pick) | later

type Step =
  | register(District)
  | record(Pick, Column, Cents)
  | cancel(Pick, Pick)
  | divide(Pick, Weights, Timing)
  | merge(Pick, Count, Timing)
  | answer(Pick, Pick)
  | withdraw(Pick)
  | release_here(Pick)
  | release_everywhere(Pick)

// An operation.
data Deal { sources: List<Text>, results: List<Plot>, id: Text = "" }

type Model {
  plots: List<Plot> = [],  // the current parcels, newest first
  pending: List<Deal> = [],
  // by entry id: that id, and those of all that it comes from
  ancestry: Map<Text, Set<Text>> = Map(),
  numbers_used: Int = 0,
}

fn Model.new_plot(edit self, area: Int) -> Plot {
  @numbers_used += 1
  Plot { number: "P{@numbers_used}", area }
}

fn as_sent(plot: Plot) -> deeds.Plot { deeds.plot(plot.number, "{plot.area}") }

fn Model.at(self, pick: Int) -> Int { pick % @plots.size }

fn Model.holder_of(self, number: Str) -> Text? {
  @pending.first_where(deal => deal.sources.has(number))?.id
}

fn Model.take_step(edit self, office: Office, step: Step) {
  match step {
    :register(district) => {
      plot = @new_plot(1000)
      office.register(as_sent(plot))
      @plots.insert(0, plot)
      @record(office, 0, :district, Int(district))
    }
    :record(pick, field, cents) => @record(office, @at(pick), field, cents)
    :cancel(pick, which) => {
      edit plot = @plots[@at(pick)]
      note = copy (plot.notes.get(which) else return)
      expect office.cancel(note.id).status() == if note.field == :mortgage { 409 } else { 200 }
      if note.field != :mortgage { plot.notes.remove(which) }
    }
    :divide(pick, weights, timing) => @divide(office, @at(pick), weights.map(it => it + 1), timing)
    :merge(first, count, timing) => @merge(office, first, min(count, @plots.size), timing)
    :answer(pick, choice) => if not @pending.is_empty() {
      @answer(office, pick % @pending.size, choice)
    }
    :withdraw(pick) => if not @pending.is_empty() {
      deal = @pending.remove(pick % @pending.size)
      expect office.registrar.post("/operations/{deal.id}/withdraw", "").status() == 200
    }
    :release_here(pick) => {
      edit plot = @plots[@at(pick)]
      loan = plot.notes_in(:mortgage).pop() else return
      expect office.release(loan.id, "this_parcel").status() == 200
      plot.notes.retain(note => note != loan)
    }
    :release_everywhere(pick) => {
      loan = @plots[@at(pick)].notes_in(:mortgage).pop() else return
      expect office.release(loan.original, "everywhere").status() == 200
      for edit plot in @plots { plot.notes.retain(note => note.original != loan.original) }
    }
  }
}

// Texts have few values, so that parcels often agree, and different burdens often read the same.
fn Model.record(edit self, office: Office, at: Int, field: Column, cents: Int) {
  edit plot = @plots[at]
  value = if field.on_merge == "sum" { money_text(cents) } else { "Lot {cents % 2}" }
  id = office.record(plot.number, field.name, value)
  if field.on_merge != "keep_all" { plot.notes.retain(note => note.field != field) }
  plot.notes.push(Note { field, value, original: id, id })
  @ancestry[id] = Set.of([id])
}

fn Model.divide(edit self, office: Office, at: Int, weights: [Int], timing: Timing) {
  whole = copy @plots[at]
  if whole.area < weights.sum() { return }
  var results = weights.map(weight => @new_plot(whole.area * weight / weights.sum()))
  results[0].area += whole.area - results.sum(piece => piece.area)
  reply = office.divide(whole.number, results.map(piece => as_sent(piece)))
  @follow(office, Deal { sources: [whole.number], results }, reply, timing)
}

fn Model.merge(edit self, office: Office, first: Int, count: Int, timing: Timing) {
  if count < 2 { return }
  parts = List.filled_by(count, i => copy @plots[@at(first + i)])
  into = @new_plot(parts.sum(part => part.area))
  reply = office.merge(parts.map(part => part.number[..]), as_sent(into))
  @follow(office, Deal { sources: parts.map(part => part.number), results: [into] }, reply, timing)
}

// What the operation would leave if it were completed now.
fn Model.outcome(self, deal: Deal, choice: Int) -> Outcome? {
  old_plots = @plots.filter(plot => deal.sources.has(plot.number))
  if old_plots.size == 1 { return model.divided(old_plots[0], deal.results, choice) }
  model.joined(old_plots, deal.results[0], choice)
}

// Takes in the reply to a new operation.
fn Model.follow(edit self, office: Office, deal: Deal, reply: Reply, timing: Timing) {
  if deal.sources.any(number => @holder_of(number) is not none) {
    expect refusal(reply) == "409 held"
    return
  }

  outcome = @outcome(deal, 0) else {
    expect refusal(reply) == "409 must_match"
    return
  }

  expect reply.status() == if outcome.answers.is_empty() { 201 } else { 202 }
  expect reply.json_at("blocked") == "null"
  if outcome.answers.is_empty() { return @complete(office, deal, outcome) }
  @pending.insert(0, Deal { ..deal, id: reply.text_at("id") })
  if timing is :now(choice) { @answer(office, 0, choice) }
}

fn Model.answer(edit self, office: Office, at: Int, choice: Int) {
  operation = office.notary.get("/operations/{@pending[at].id}")
  outcome = @outcome(@pending[at], choice) else {
    refused = office.answer(operation, [])
    expect refusal(refused) == "409 must_match" and operation.json_at("blocked") == refused.body
    return
  }

  expect operation.json_at("blocked") == "null"
  asked = List.filled_by(operation.int_at("questions.size"), i => {
    column(operation, "questions.{i}.entries", "id").sorted()
  })

  expect asked.sorted() == outcome.answers.keys().sorted()
  expect office.answer(operation, asked.map(ids => outcome.answers[ids][..])).status() == 200
  @complete(office, @pending.remove(at), outcome)
}

data SavedEntry is Json { id: Text, field: Column, value: Text, original: Text, from: List<Text> }
data SavedParcel is Json { entries: List<SavedEntry>, held_by: Text? }

fn read_parcel(office: Office, number: Str) -> SavedParcel {
  json.decode<SavedParcel>(office.notary.get("/parcels/{number}").body)
}

// Only the new entries' ids are taken from the server.
fn Model.complete(edit self, office: Office, deal: Deal, take outcome: Outcome) {
  @plots.retain(plot => not deal.sources.has(plot.number))
  for edit plot in outcome.plots {
    saved = read_parcel(office, plot.number).entries
    for edit note in plot.notes {
      ids = saved.filter(entry => entry.from.sorted() == note.from).map(entry => entry.id)
      expect ids.size == 1
      note.id = ids[0]
      if note.original == "" { note.original = ids[0] }
      @ancestry[note.id] = Set.of([note.id] + note.from.flat_map(id => @ancestry[id].keys()))
    }

    @compare_plot(office, plot)
    @plots.insert(0, plot)
  }
}

fn Model.compare_plot(self, office: Office, plot: Plot) {
  saved = read_parcel(office, plot.number)
  expect saved.held_by == @holder_of(plot.number)
  notes = saved.entries.map(entry => {
    SavedEntry { id, field, value, original, from } = entry
    Note { id, field, value, original, from: from.sorted() }
  })

  expect notes.sorted_by(note => note.id) == plot.notes.sorted_by(note => note.id)
}

fn listed(office: Office, path: Str, member: Str) -> List<Text> {
  column(office.notary.get("{path}?limit=200"), "items", member)
}

fn Model.compare(self, office: Office) {
  parcels = office.notary.get("/parcels?limit=200")
  current = List
    .filled_by(parcels.int_at("items.size"), i => i)
    .filter(i => parcels.json_at("items.{i}.is_current") == "true")
    .map(i => (parcels.text_at("items.{i}.number"), parcels.json_at("items.{i}.area")))
  expect current == @plots.map(plot => (plot.number, "{plot.area}.00")).sorted()

  for plot in @plots { @compare_plot(office, plot) }

  for note in @plots.flat_map(plot => plot.notes) {
    ancestry = @ancestry[note.id].keys().sorted()
    trace = listed(office, "/entries/{note.id}/trace", "id")
    expect trace[0] == note.id and trace.sorted() == ancestry
    expect listed(office, "/entries/{note.id}/origins", "id").sorted()
      == ancestry.filter(id => @ancestry[id].size == 1)

    if note.field != :mortgage { continue }
    burdened = @plots.filter(plot => plot.notes.any(other => other.original == note.original))
    expect listed(office, "/entries/{note.id}/copies", "parcel").sorted()
      == burdened.map(plot => plot.number).sorted()
  }
}

// A generated list is mostly too short to divide, join and release the same land.
type History = [Step; 30]

test "any history leaves the parcels and traces as a plain model says" (history: History)
    with scenarios {
  set_time_limit(5m)
  with_office(office => {
    for field in Column.all {
      kind = if field.on_merge == "sum" { money } else { text }
      office.define(
        field.name,
        definition(kind, field.on_split, field.on_merge, field == :mortgage),
      )
    }

    // Each history starts from three pieces of a parcel that had an entry in every field.
    var model = Model {}
    model.take_step(office, :register(:calca))
    for field in Column.all { model.record(office, 0, field, 10_000) }
    model.take_step(office, :divide(0, [0, 1, 3], :now(0)))

    for step in history { model.take_step(office, step) }
    for at in reverse 0..model.pending.size { model.answer(office, at, at) }
    model.compare(office)
  })
}
