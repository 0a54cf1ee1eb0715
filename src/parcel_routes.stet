// The routes for registering parcels and looking them up.
import error
import json { Json }
import server/http { Request, Response, SignedIn }
import server/verbs { Verbs }
import ./access { Registrar }
import ./fields { Label }
import ./land { Area, Owner, Owners, ParcelNumber }
import ./paging { Page, Wanted }
import ./records { Act, Parcel }
import ./state { database }

pub fn add_routes(edit router: http.Router<Text>) {
  router.write("POST /parcels", register)
  router.read("GET /parcels", list)
  router.read("GET /parcels/:number", show)
}

data ParcelView { number: Text, area: Area, owners: List<Owner>, created: Act }
ParcelView is Json { writes_null = true }

fn view(number: Str, parcel: Parcel) -> ParcelView {
  ParcelView { number, area: parcel.area, owners: parcel.owners, created: parcel.created }
}

data Registration is Json { number: ParcelNumber, area: Area, owners: Owners, document: Label }

fn register(registrar: Registrar, request: Request, body: Registration) -> Response {
  land.check_owners(body.owners, "owners")
  database.write(request, registrar.caller, (state, tx) => {
    state.check_number_is_free(body.number)
    parcel = Parcel { area: body.area, owners: body.owners, created: Act(tx, body.document) }
    state.parcels.insert(body.number, parcel)
    http.json_of(201, view(body.number, parcel))
  })
}

fn list(_: SignedIn<Text>, request: Request, wanted: Wanted) -> Page<ParcelView> {
  database.read(request, state => {
    Page.of(
      state.parcels.all().page(wanted.from, wanted.limit, (number, parcel) => view(number, parcel))
    )
  })
}

fn show(_: SignedIn<Text>, request: Request, number: ParcelNumber) -> ParcelView {
  database.read(request, state => view(number, error.found(state.parcels.get(number))))
}
