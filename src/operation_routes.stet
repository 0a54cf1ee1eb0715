// The routes for dividing and joining land.
import error
import json { Json }
import server/http { Request, Response, SignedIn }
import server/saved_state { Tx }
import server/verbs { Verbs }
import ./access { Registrar }
import ./blocking
import ./entries { EntryView }
import ./fields { Label }
import ./land { NewParcel, ParcelNumber }
import ./operations
import ./owner_checks
import ./paging { Page, PageSize }
import ./plan
import ./questions { Answers }
import ./records { Act, Document, Operation, OperationKind, Status }
import ./splitting { Ask }
import ./state { database, State }

pub fn add_routes(edit router: http.Router<Text>) {
  router.write("POST /divisions", divide)
  router.write("POST /mergers", merge)
  router.write("POST /operations/:id/answers", answer)
  router.write("POST /operations/:id/withdraw", withdraw)
  router.read("GET /operations", list)
  router.read("GET /operations/:id", show)
}

data QuestionView is Json { id: Text, field: Text, ask: Ask, entries: List<EntryView> }

// This has the shape of an error's reply.
data Blocked is Json { error: Text, message: Text, field: Text? }

fn Blocked.of(reason: error.Error) -> Blocked {
  field = error.field_of(reason)
  Blocked {
    error: reason.client_code(),
    message: reason.public_message(),
    field: if field.is_empty() { none } else { field },
  }
}

data OperationView {
  id: Text,
  kind: OperationKind,
  sources: List<Text>,
  results: List<NewParcel>,
  givers: List<Label>?,
  submitted: Act,
  status: Status,
  closed: Act?,
  questions: List<QuestionView>,
  blocked: Blocked?,
}

OperationView is Json { writes_null = true }

fn view(state: State, id: Str) -> OperationView {
  operation = error.found(state.operations.get(id))
  Operation { kind, sources, results, givers, submitted, status, closed, .. } = operation
  open = if status == :pending { plan.open_questions(state, operation) } else { [] }
  asked = open.map(question => QuestionView {
    id: questions.id_for(question.entries),
    field: question.field,
    ask: question.ask,
    entries: question.entries.map(entry_id => entries.view(state, entry_id)),
  })

  reason = if status == :pending { blocking.reason(state, operation) } else { none }
  blocked = reason.map(e => Blocked.of(e))
  OperationView {
    id,
    kind,
    sources,
    results,
    givers,
    submitted,
    status,
    closed,
    questions: asked,
    blocked,
  }
}

fn submit(edit state: State, edit tx: Tx, operation: Operation) -> Response {
  id = operations.submit(edit state, edit tx, operation)
  reply = view(state, id)
  http.json_of(if reply.status == :pending { 202 } else { 201 }, reply)
}

type Pieces = List<NewParcel> where 2 <= it.size <= 500

data Division is Json {
  parcel: ParcelNumber,
  pieces: Pieces,
  givers: List<Label> = [],
  document: Document,
}

fn divide(registrar: Registrar, request: Request, body: Division) -> Response {
  for i, piece in body.pieces {
    owner_checks.check_new_owners(piece.owners, "pieces[{i}].owners")
  }

  owner_checks.check_listed_once(body.givers, "givers")
  database.write(request, registrar.caller, (state, tx) => {
    operation = Operation {
      kind: :division,
      sources: [body.parcel],
      results: body.pieces,
      givers: body.givers,
      submitted: Act(tx, body.document),
    }

    submit(edit state, edit tx, operation)
  })
}

type Sources = List<ParcelNumber> where 2 <= it.size <= 500

data Merger is Json {
  parcels: Sources,
  into: NewParcel,
  givers: List<Label> = [],
  document: Document,
}

fn merge(registrar: Registrar, request: Request, body: Merger) -> Response {
  owner_checks.check_new_owners(body.into.owners, "into.owners")
  owner_checks.check_listed_once(body.givers, "givers")
  database.write(request, registrar.caller, (state, tx) => {
    operation = Operation {
      kind: :merger,
      sources: body.parcels.map(number => Text(number)),
      results: [body.into],
      givers: body.givers,
      submitted: Act(tx, body.document),
    }

    submit(edit state, edit tx, operation)
  })
}

data Answered is Json { answers: Answers }

fn answer(registrar: Registrar, request: Request, id: Str, body: Answered) -> Response {
  database.write(request, registrar.caller, (state, tx) => {
    operations.answer(edit state, edit tx, id, body.answers)
    http.json_of(200, view(state, id))
  })
}

fn withdraw(registrar: Registrar, request: Request, id: Str) -> Response {
  database.write(request, registrar.caller, (state, tx) => {
    operations.withdraw(edit state, tx, id)
    http.json_of(200, view(state, id))
  })
}

data Search is http.Query { status: Status?, from: Text = "", limit: PageSize = 50 }

data Summary is Json {
  id: Text,
  kind: OperationKind,
  status: Status,
  sources: List<Text>,
  submitted: Act,
}

fn summary(id: Str, operation: Operation) -> Summary {
  Operation { kind, status, sources, submitted, .. } = operation
  Summary { id, kind, status, sources, submitted }
}

fn list(_: SignedIn<Text>, request: Request, search: Search) -> Page<Summary> {
  database.read(request, state => {
    if search.status is some(status) {
      rows = state.operations.all_with_key(it => it.status, status.name)
      Page.of(rows.page(search.from, search.limit, (id, operation) => summary(id, operation)))
    } else {
      Page.of(
        state.operations.all()
          .page(search.from, search.limit, (id, operation) => summary(id, operation))
      )
    }
  })
}

fn show(_: SignedIn<Text>, request: Request, id: Str) -> OperationView {
  database.read(request, state => view(state, id))
}
