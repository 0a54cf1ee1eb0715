// The routes for registering parcels and looking them up.
import error
import json { Json }
import server/http { Request, Response, SignedIn }
import server/verbs { Verbs }
import ./access { Registrar }
import ./entries { EntryView }
import ./land { Area, ParcelNumber }
import ./owner_checks
import ./owner_ids { is_well_formed, owner_key }
import ./owners { Owner, Owners, share_of }
import ./paging { Page, PageSize, PageRequest }
import ./records { Act, Document, Parcel }
import ./state { database, State }

pub fn add_routes(edit router: http.Router<Text>) {
  router.write("POST /parcels", register)
  router.read("GET /parcels", list)
  router.read("GET /parcels/:number", show)
}

// Only a search by owner shows a `share`.
data ParcelSummary is Json { number: Text, area: Area, is_current: Bool, share: Text? = none }

fn summary(number: Str, parcel: Parcel) -> ParcelSummary {
  ParcelSummary { number, area: parcel.area, is_current: parcel.retired_by is none }
}

data ParcelView {
  number: Text,
  area: Area,
  owners: List<Owner>,
  created: Act,
  made_by: Text?,
  retired_by: Text?,
  held_by: Text?,
  entries: List<EntryView>,
}

ParcelView is Json { writes_null = true }

fn view(state: State, number: Str) -> ParcelView {
  Parcel { area, owners, created, made_by, retired_by, .. } = error.found(state.parcels.get(number))
  open = state.open_entry_ids(number).map(id => entries.view(state, id))
  ParcelView {
    number,
    area,
    owners,
    created,
    made_by,
    retired_by,
    held_by: state.held_by(number),
    entries: open,
  }
}

data Registration is Json { number: ParcelNumber, area: Area, owners: Owners, document: Document }

fn register(registrar: Registrar, request: Request, body: Registration) -> Response {
  owner_checks.check_new_owners(body.owners, "owners")
  database.write(request, registrar.caller, (state, tx) => {
    state.check_number_is_free(body.number)
    parcel = Parcel { area: body.area, owners: body.owners, created: Act(tx, body.document) }
    state.parcels.insert(body.number, parcel)
    http.json_of(201, view(state, body.number))
  })
}

data Search { owner: Text?, from: Text = "", limit: PageSize = 50 }

// An empty `owner` is searched for, since a list of every parcel would pass for one person's.
Search is http.Query { null_is_none = false }

fn list(_: SignedIn<Text>, request: Request, search: Search) -> Page<ParcelSummary> {
  wanted = PageRequest { from: search.from, limit: search.limit }
  database.read(request, state => match search.owner {
    some(id) => parcels_owned_by(state, id, wanted)
    none => all_parcels(state, wanted)
  })
}

fn all_parcels(state: State, wanted: PageRequest) -> Page<ParcelSummary> {
  rows = state.parcels.all()
  Page.of(rows.page(wanted.from, wanted.limit, (number, parcel) => summary(number, parcel)))
}

fn parcels_owned_by(state: State, id: Str, wanted: PageRequest) -> Page<ParcelSummary> {
  // An empty list would pass for proof that whoever was meant owns nothing.
  key = owner_key(id)
  if not is_well_formed(id) and not owns_land(state, key) {
    fail owner_checks.malformed_id("owner")
  }

  rows = state.parcels.all_with_key(it => it.owner, key)
  Page.of(rows.page(wanted.from, wanted.limit, (number, parcel) => {
    if parcel.retired_by is not none { return none }
    some(ParcelSummary { ..summary(number, parcel), share: "{share_of(parcel.owners, key)}" })
  }))
}

fn owns_land(state: State, key: Str) -> Bool {
  for row in state.parcels.all_with_key(it => it.owner, key) {
    if state.is_current(row.key()) { return true }
  }

  false
}

fn show(_: SignedIn<Text>, request: Request, number: ParcelNumber) -> ParcelView {
  database.read(request, state => view(state, number))
}
