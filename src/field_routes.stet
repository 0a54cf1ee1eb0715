// The routes by which an administrator defines fields.
import error
import json { Json }
import server/http { Request, Response, SignedIn, Staff }
import server/verbs { Verbs }
import ./fields { Field, FieldKey, Kind, Label, OnMerge, OnSplit }
import ./paging { Page, Wanted }
import ./state { database, State }

const max_fields = 500

pub fn add_routes(edit router: http.Router<Text>) {
  router.read("GET /fields", list)
  router.write("PUT /fields/:key", define)
  router.write("DELETE /fields/:key", remove)
}

data Definition is Json {
  label: Label,
  kind: Kind,
  on_split: OnSplit,
  on_merge: OnMerge,
  follows_land: Bool = false,
}

data FieldView is Json {
  key: Text,
  label: Text,
  kind: Kind,
  on_split: OnSplit,
  on_merge: OnMerge,
  follows_land: Bool,
}

fn view(key: Str, field: Field) -> FieldView {
  Field { label, kind, on_split, on_merge, follows_land } = field
  FieldView { key, label, kind, on_split, on_merge, follows_land }
}

fn list(_: SignedIn<Text>, request: Request, wanted: Wanted) -> Page<FieldView> {
  database.read(request, state => {
    Page.of(state.fields.all().page(wanted.from, wanted.limit, (key, field) => view(key, field)))
  })
}

fn define(admin: Staff<Text>, request: Request, key: FieldKey, body: Definition) -> Response {
  Definition { label, kind, on_split, on_merge, follows_land } = body
  if fields.conflict(kind, on_split, on_merge, follows_land) is some(reason) {
    fail error.bad_request("{reason}", code: "behaviors_conflict")
  }

  field = Field { label, kind, on_split, on_merge, follows_land }
  database.write(request, admin, (state, _) => {
    if field.loses_match() and not is_already_so(state, key, field) {
      fail error.bad_request(
        "a must-match field needs on_split every_piece or ask",
        code: "behaviors_conflict",
      )
    }

    is_new = not state.fields.has(key)
    if is_new and state.fields.size() >= max_fields {
      fail error.conflict("there can be at most {max_fields} fields", code: "too_many_fields")
    }

    if state.is_field_in_use(key) and not state.field(key).may_become(field) { fail in_use() }
    state.fields.put(key, field)
    http.json_of(if is_new { 201 } else { 200 }, view(key, field))
  })
}

// A saved field that loses its match may be relabeled, or given more choices. If it has entries,
// anything else is refused as it is for any field that's in use.
fn is_already_so(state: State, key: Str, field: Field) -> Bool {
  saved = state.fields.get(key) else return false
  saved.loses_match() and (saved.may_become(field) or state.is_field_in_use(key))
}

fn remove(admin: Staff<Text>, request: Request, key: FieldKey) -> Response {
  database.write(request, admin, (state, _) => {
    if not state.fields.has(key) { fail error.not_found() }
    if state.is_field_in_use(key) { fail in_use() }
    state.fields.remove(key)
    http.empty(204)
  })
}

fn in_use() -> error.Error {
  error.conflict(
    "a field that has entries can only be relabeled or given more choices",
    code: "field_in_use",
  )
}
