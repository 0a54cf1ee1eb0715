// The routes for selling or inheriting land, and for correcting and tracing its owners.
import bytes
import json { Json }
import server/http { Request, Response, SignedIn }
import server/verbs { Verbs }
import ./access { Registrar }
import ./conveying
import ./correcting
import ./fields { Label }
import ./land { ParcelNumber }
import ./owners { Givers, Owners }
import ./paging { Page, PageRequest }
import ./records { Act, Document }
import ./state { database, State }
import ./titles { Item, Step }

// An item may list 1,500 people, so a full page of them mightn't fit in a request's memory.
const max_page_bytes = 4 << 20

pub fn add_routes(edit router: http.Router<Text>) {
  router.write("POST /parcels/:number/transfers", convey)
  router.write("POST /parcels/:number/corrections", correct)
  router.read("GET /parcels/:number/title", title)
}

data NewTransfer is Json { from: Givers, to: Owners, document: Document }

fn convey(
  registrar: Registrar,
  request: Request,
  number: ParcelNumber,
  body: NewTransfer,
) -> Response {
  conveying.check_parties(body.from, body.to)
  database.write(request, registrar.caller, (state, tx) => {
    step = titles.transfer(edit state, number, body.from, body.to, Act(tx, body.document))
    http.json_of(201, titles.view(state, step))
  })
}

data NewCorrection is Json { owner: Label, new_id: Label?, new_name: Label?, document: Document }

fn correct(
  registrar: Registrar,
  request: Request,
  number: ParcelNumber,
  body: NewCorrection,
) -> Response {
  wanted = correcting.CorrectionRequest {
    owner: body.owner,
    new_id: body.new_id,
    new_name: body.new_name,
  }

  correcting.check(wanted)
  database.write(request, registrar.caller, (state, tx) => {
    step = titles.correct(edit state, number, wanted, Act(tx, body.document))
    http.json_of(201, titles.view(state, step))
  })
}

fn title(
  _: SignedIn<Text>,
  request: Request,
  number: ParcelNumber,
  wanted: PageRequest,
) -> Page<Item> {
  database.read(request, state => page(state, titles.chain(state, number), wanted))
}

// A chain only grows at its front, so the last step on a page does for a cursor.
fn cursor(step: Step) -> Text { "{step.parcel}.{step.at}" }

fn page(state: State, steps: [Step], wanted: PageRequest) -> Page<Item> {
  rest = paging.after_cursor(steps, step => cursor(step) == wanted.from)
  var items = List<Item>(), size = 0
  for step in rest.first_items(wanted.limit) {
    item = titles.view(state, step)
    size += bytes.memory_size(item) else panic("an item is plain data")
    items.push(item)
    if size >= max_page_bytes { break }
  }

  Page.of_first(rest, items, cursor)
}
