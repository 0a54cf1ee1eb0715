// The routes for selling or inheriting land.
import json { Json }
import server/http { Request, Response }
import server/verbs { Verbs }
import ./access { Registrar }
import ./conveying
import ./land { Givers, Owners, ParcelNumber }
import ./records { Act, Document }
import ./state { database }
import ./titles

pub fn add_routes(edit router: http.Router<Text>) {
  router.write("POST /parcels/:number/transfers", convey)
}

data NewTransfer is Json { from: Givers, to: Owners, document: Document }

fn convey(
  registrar: Registrar,
  request: Request,
  number: ParcelNumber,
  body: NewTransfer,
) -> Response {
  conveying.check_parties(body.from, body.to)
  database.write(request, registrar.caller, (state, tx) => {
    step = titles.transfer(edit state, number, body.from, body.to, Act(tx, body.document))
    http.json_of(201, titles.view(state, step))
  })
}
