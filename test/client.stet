// What the scripts here share. Each runs in an empty folder, with the built server's path in
// PROGRAM and its address in URL.
import exec
import json { Json }
import settings
import web

data Login is Json { name: Text, password: Text }
data NewMember is Json { name: Text, password: Text, role: Text }
data Session is Json { token: Text }
data Refusal is Json { error: Text, field: Text = "" }

pub data Owner is Json { id: Text, name: Text, share: Text }
pub data NewParcel is Json { number: Text, area: Int, owners: List<Owner> }
pub data Registration is Json { number: Text, area: Int, owners: List<Owner>, document: Text }
pub data Giver is Json { id: Text, share: Text }
pub data Transfer is Json { from: List<Giver>, to: List<Owner>, document: Text }
pub data Correction is Json { owner: Text, new_id: Text?, new_name: Text?, document: Text }
pub data NewEntry is Json { field: Text, value: Text, document: Text }

pub data Division is Json {
  parcel: Text,
  pieces: List<NewParcel>,
  givers: List<Text> = [],
  document: Text,
}

pub data Merger is Json {
  parcels: List<Text>,
  into: NewParcel,
  givers: List<Text> = [],
  document: Text,
}

const password = "a long password"

pub fn check(holds: Bool, what: Literal) {
  if not holds { panic(what) }
}

pub fn start() -> exec.Child {
  program = settings.program("PROGRAM") else panic("PROGRAM isn't set")
  options = exec.Start {
    output: :pipe,
    error: :inherit,
    env: [
      exec.Variable { name: "ADMIN_NAME", value: "admin" },
      exec.Variable { name: "ADMIN_PASSWORD", value: password },
    ],
    overrides: exec.any_environment(),
  }

  :started(server) = exec.start(program, options) else panic("the server didn't start")
  if Exec.stream(server, :output)?.next() is none { panic("the server didn't start") }
  server
}

pub fn log_in(name: Str) -> web.Client {
  url = settings.url("URL") else panic("URL isn't set")
  var api = web.Client { site: web.site(url) }
  token = api.post_json<Session>("/login", json.encode(Login { name, password })).token
  api.auth = web.bearer_from_secret(copy token, url)
  api
}

pub fn add_registrar(admin: web.Client, name: Str) {
  _ = admin.post("/members", :json(json.encode(NewMember { name, password, role: "registrar" })))
}

pub fn define(admin: web.Client, key: Str, definition: Str) {
  _ = admin.request("/fields/{key}", web.Request { method: "PUT", body: :json(definition) })
}

// The status of a reply, and an error's code and field, as in "409 held A".
pub fn outcome(api: web.Client, method: Literal, path: Url, body: Str? = none) -> Text {
  var request = web.Request { method }
  if body is some(text) { request.body = :json(text) }
  :response(response) = api.send(path, request) else panic("the server didn't respond")
  if response.ok() { return "{response.status}" }
  Refusal { error, field } = json.decode<Refusal>(response.body)
  "{response.status} {error} {field}".trim()
}
