// The routes for writing entries on a parcel, and for reading them.
import error
import json { Json }
import server/http { Request, Response, SignedIn }
import server/verbs { Verbs }
import ./access { Registrar }
import ./entries { EntryView }
import ./fields { FieldKey, Label }
import ./land { ParcelNumber }
import ./paging { Page, Wanted }
import ./records { Act }
import ./state { database }

pub fn add_routes(edit router: http.Router<Text>) {
  router.write("POST /parcels/:number/entries", record)
  router.read("GET /parcels/:number/entries", history)
  router.read("GET /entries/:id", show)
}

data NewEntry is Json { field: FieldKey, value: Text, document: Label }

fn record(
  registrar: Registrar,
  request: Request,
  number: ParcelNumber,
  body: NewEntry,
) -> Response {
  database.write(request, registrar.caller, (state, tx) => {
    id = entries.record(edit state, edit tx, number, body.field, body.value, Act(tx, body.document))
    http.json_of(201, entries.view(state, id))
  })
}

// Lists all that was ever written on a parcel, including the entries that have ended.
fn history(
  _: SignedIn<Text>,
  request: Request,
  number: ParcelNumber,
  wanted: Wanted,
) -> Page<EntryView> {
  database.read(request, state => {
    if not state.parcels.has(number) { fail error.not_found() }
    rows = state.entries.all_with_key(it => it.parcel, number)
    Page.of(rows.page(wanted.from, wanted.limit, (id, _) => entries.view(state, id)))
  })
}

fn show(_: SignedIn<Text>, request: Request, id: Str) -> EntryView {
  database.read(request, state => {
    if not state.entries.has(id) { fail error.not_found() }
    entries.view(state, id)
  })
}
