// The routes by which a notary follows an entry back to where it came from.
import error
import server/http { Request, SignedIn }
import server/verbs { Verbs }
import ./entries { EntryView }
import ./paging { Page, PageRequest }
import ./state { database, State }

pub fn add_routes(edit router: http.Router<Text>) {
  router.read("GET /entries/:id/trace", trace_back)
  router.read("GET /entries/:id/origins", origins)
}

fn trace_back(
  _: SignedIn<Text>,
  request: Request,
  id: Str,
  wanted: PageRequest,
) -> Page<EntryView> {
  database.read(request, state => page(state, lineage(state, id), wanted))
}

// The entries in the trace that a registrar recorded. A sum has one for each of its parts.
fn origins(_: SignedIn<Text>, request: Request, id: Str, wanted: PageRequest) -> Page<EntryView> {
  database.read(request, state => {
    page(state, lineage(state, id).filter(each_id => state.entry(each_id).how == :recorded), wanted)
  })
}

// Returns the ids of an entry and of all that it comes from, newest first. Land that's divided and
// rejoined reaches one entry by many paths, so each is visited only once.
fn lineage(state: State, id: Str) -> List<Text> {
  if not state.entries.has(id) { fail error.not_found() }
  var seen = Set<Text>(), waiting: List<Text> = [id]
  while waiting.pop() is some(next) {
    for source in state.entry(next).from {
      if seen.has(source) { continue }
      seen.add(source)
      waiting.push(source)
    }
  }

  [Text(id)] + seen.keys().sorted().reversed()
}

// An entry's lineage never changes, so the last id on a page does for a cursor.
fn page(state: State, ids: [Text], wanted: PageRequest) -> Page<EntryView> {
  rest = paging.after_cursor(ids, id => id == wanted.from)
  Page.of_first(rest, rest.first_items(wanted.limit).map(id => entries.view(state, id)), id => id)
}
