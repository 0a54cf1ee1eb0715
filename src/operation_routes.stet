// The routes for dividing land.
import error
import json { Json }
import server/http { Request, Response, SignedIn }
import server/verbs { Verbs }
import ./access { Registrar }
import ./fields { Label }
import ./land { NewParcel, ParcelNumber }
import ./operations
import ./records { Act, Operation, OperationKind }
import ./state { database, State }

pub fn add_routes(edit router: http.Router<Text>) {
  router.write("POST /divisions", divide)
  router.read("GET /operations/:id", show)
}

data OperationView {
  id: Text,
  kind: OperationKind,
  sources: List<Text>,
  results: List<NewParcel>,
  submitted: Act,
}

OperationView is Json { writes_null = true }

fn view(state: State, id: Str) -> OperationView {
  Operation { kind, sources, results, submitted } = error.found(state.operations.get(id))
  OperationView { id, kind, sources, results, submitted }
}

type Pieces = List<NewParcel> where 2 <= it.size <= 500
data Division is Json { parcel: ParcelNumber, pieces: Pieces, document: Label }

fn divide(registrar: Registrar, request: Request, body: Division) -> Response {
  for i, piece in body.pieces { land.check_owners(piece.owners, "pieces[{i}].owners") }
  database.write(request, registrar.caller, (state, tx) => {
    operation = Operation {
      kind: :division,
      sources: [body.parcel],
      results: body.pieces,
      submitted: Act(tx, body.document),
    }

    id = operations.submit(edit state, edit tx, operation)
    http.json_of(201, view(state, id))
  })
}

fn show(_: SignedIn<Text>, request: Request, id: Str) -> OperationView {
  database.read(request, state => view(state, id))
}
