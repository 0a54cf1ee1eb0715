// The routes by which an administrator defines fields.
import error
import json { Json }
import server/http { Request, Response, SignedIn, Staff }
import server/verbs { Verbs }
import ./fields { Field, FieldKey, Kind, Label, OnMerge, OnSplit }
import ./paging { Page, PageRequest }
import ./state { database, State }

const max_fields = 500

pub fn add_routes(edit router: http.Router<Text>) {
  router.read("GET /fields", list)
  router.write("PUT /fields/:key", define)
  router.write("DELETE /fields/:key", remove)
}

data Definition is Json {
  label: Label,
  kind: Kind,
  on_split: OnSplit,
  on_merge: OnMerge,
  follows_land: Bool = false,
}

// This refuses the behaviors that no Field can have, whatever is saved. Losing a match has to wait
// for `check_meaning`, since a field that an earlier release saved may go on doing that.
fn Definition.field(self) -> Field {
  Definition { label, kind, on_split, on_merge, follows_land } = self
  if fields.conflict(kind, on_split, on_merge, follows_land) is some(reason) {
    fail behaviors_conflict(reason)
  }

  Field { label, kind, on_split, on_merge, follows_land }
}

data FieldView is Json {
  key: Text,
  label: Text,
  kind: Kind,
  on_split: OnSplit,
  on_merge: OnMerge,
  follows_land: Bool,
}

fn view(key: Str, field: Field) -> FieldView {
  Field { label, kind, on_split, on_merge, follows_land } = field
  FieldView { key, label, kind, on_split, on_merge, follows_land }
}

fn list(_: SignedIn<Text>, request: Request, wanted: PageRequest) -> Page<FieldView> {
  database.read(request, state => {
    Page.of(state.fields.all().page(wanted.from, wanted.limit, (key, field) => view(key, field)))
  })
}

fn define(admin: Staff<Text>, request: Request, key: FieldKey, body: Definition) -> Response {
  field = body.field()
  database.write(request, admin, (state, _) => {
    check_meaning(state, key, field)

    is_new = not state.fields.has(key)
    if is_new and state.fields.size() >= max_fields {
      fail error.conflict("there can be at most {max_fields} fields", code: "too_many_fields")
    }

    state.fields.put(key, field)
    http.json_of(if is_new { 201 } else { 200 }, view(key, field))
  })
}

// A field that's in use can only be relabeled or given more choices. So can one that's to lose its
// match, which therefore has to be one that an earlier release saved.
fn check_meaning(state: State, key: Str, field: Field) {
  is_in_use = state.is_field_in_use(key)
  if not is_in_use and not field.loses_match() { return }
  if state.fields.read(key, saved => saved.may_become(field)) == true { return }

  // If both are in the way, the behaviors are blamed, unless the saved field has that fault too.
  is_past_mending = is_in_use and state.field(key).loses_match()
  if field.loses_match() and not is_past_mending {
    fail behaviors_conflict("a must-match field needs on_split every_piece or ask")
  }

  fail in_use()
}

fn remove(admin: Staff<Text>, request: Request, key: FieldKey) -> Response {
  database.write(request, admin, (state, _) => {
    if not state.fields.has(key) { fail error.not_found() }
    if state.is_field_in_use(key) { fail in_use() }
    state.fields.remove(key)
    http.empty(204)
  })
}

fn behaviors_conflict(reason: Literal) -> error.Error {
  error.bad_request("{reason}", code: "behaviors_conflict")
}

fn in_use() -> error.Error {
  error.conflict(
    "a field that has entries can only be relabeled or given more choices",
    code: "field_in_use",
  )
}
