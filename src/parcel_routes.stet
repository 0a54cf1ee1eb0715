// The routes for registering parcels and looking them up.
import error
import json { Json }
import server/http { Request, Response, SignedIn }
import server/verbs { Verbs }
import ./access { Registrar }
import ./entries { EntryView }
import ./land { Area, Owner, Owners, ParcelNumber }
import ./paging { Page, Wanted }
import ./records { Act, Document, Parcel }
import ./state { database, State }

pub fn add_routes(edit router: http.Router<Text>) {
  router.write("POST /parcels", register)
  router.read("GET /parcels", list)
  router.read("GET /parcels/:number", show)
}

data ParcelSummary is Json { number: Text, area: Area, is_current: Bool }

data ParcelView {
  number: Text,
  area: Area,
  owners: List<Owner>,
  created: Act,
  made_by: Text?,
  retired_by: Text?,
  held_by: Text?,
  entries: List<EntryView>,
}

ParcelView is Json { writes_null = true }

fn view(state: State, number: Str) -> ParcelView {
  Parcel { area, owners, created, made_by, retired_by, .. } = error.found(state.parcels.get(number))
  open = state.open_entry_ids(number).map(id => entries.view(state, id))
  ParcelView {
    number,
    area,
    owners,
    created,
    made_by,
    retired_by,
    held_by: state.held_by(number),
    entries: open,
  }
}

data Registration is Json { number: ParcelNumber, area: Area, owners: Owners, document: Document }

fn register(registrar: Registrar, request: Request, body: Registration) -> Response {
  land.check_owners(body.owners, "owners")
  database.write(request, registrar.caller, (state, tx) => {
    state.check_number_is_free(body.number)
    parcel = Parcel { area: body.area, owners: body.owners, created: Act(tx, body.document) }
    state.parcels.insert(body.number, parcel)
    http.json_of(201, view(state, body.number))
  })
}

fn list(_: SignedIn<Text>, request: Request, wanted: Wanted) -> Page<ParcelSummary> {
  database.read(request, state => {
    Page.of(state.parcels.all().page(wanted.from, wanted.limit, (number, parcel) => ParcelSummary {
      number,
      area: parcel.area,
      is_current: parcel.retired_by is none,
    }))
  })
}

fn show(_: SignedIn<Text>, request: Request, number: ParcelNumber) -> ParcelView {
  database.read(request, state => view(state, number))
}
