// The routes for writing entries on a parcel, and for reading them.
import error
import json { Json }
import server/http { Request, Response, SignedIn }
import server/verbs { Verbs }
import ./access { Registrar }
import ./entries { EntryView, Scope }
import ./fields { FieldKey }
import ./land { ParcelNumber }
import ./paging { Page, PageRequest }
import ./records { Act, Document }
import ./state { database }

pub fn add_routes(edit router: http.Router<Text>) {
  router.write("POST /parcels/:number/entries", record)
  router.write("POST /entries/:id/cancel", cancel)
  router.write("POST /entries/:id/release", release)
  router.read("GET /parcels/:number/entries", history)
  router.read("GET /entries/:id", show)
  router.read("GET /entries/:id/copies", copies)
}

data NewEntry is Json { field: FieldKey, value: Text, document: Document }

fn record(
  registrar: Registrar,
  request: Request,
  number: ParcelNumber,
  body: NewEntry,
) -> Response {
  database.write(request, registrar.caller, (state, tx) => {
    id = entries.record(edit state, edit tx, number, body.field, body.value, Act(tx, body.document))
    http.json_of(201, entries.view(state, id))
  })
}

data Cancellation is Json { document: Document }

fn cancel(registrar: Registrar, request: Request, id: Str, body: Cancellation) -> Response {
  database.write(request, registrar.caller, (state, tx) => {
    entries.cancel(edit state, id, Act(tx, body.document))
    http.json_of(200, entries.view(state, id))
  })
}

data Release is Json { scope: Scope, document: Document }
data Released is Json { parcels: List<Text> }

fn release(registrar: Registrar, request: Request, id: Str, body: Release) -> Response {
  database.write(request, registrar.caller, (state, tx) => {
    parcels = entries.release(edit state, id, body.scope, Act(tx, body.document))
    http.json_of(200, Released { parcels })
  })
}

// Lists all that was ever written on a parcel, including the entries that have ended.
fn history(
  _: SignedIn<Text>,
  request: Request,
  number: ParcelNumber,
  wanted: PageRequest,
) -> Page<EntryView> {
  database.read(request, state => {
    if not state.parcels.has(number) { fail error.not_found() }
    rows = state.entries.all_with_key(it => it.parcel, number)
    Page.of(rows.page(wanted.from, wanted.limit, (id, _) => entries.view(state, id)))
  })
}

fn show(_: SignedIn<Text>, request: Request, id: Str) -> EntryView {
  database.read(request, state => {
    if not state.entries.has(id) { fail error.not_found() }
    entries.view(state, id)
  })
}

// Lists where an entry is in force today, such as every parcel that a mortgage has reached.
fn copies(_: SignedIn<Text>, request: Request, id: Str, wanted: PageRequest) -> Page<EntryView> {
  database.read(request, state => {
    rows =
      state.entries.all_with_key(it => it.open_copies, error.found(state.entries.get(id)).original)
    Page.of(rows.page(wanted.from, wanted.limit, (copy_id, entry) => {
      if state.is_in_force(entry) { some(entries.view(state, copy_id)) } else { none }
    }))
  })
}
