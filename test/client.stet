// What the scripts here share. Each runs in an empty folder, with the built server's path in
// PROGRAM and its address in URL.
import exec
import io
import json { Json, RawJson }
import settings
import web

data Login is Json { name: Text, password: Text }
data NewMember is Json { name: Text, password: Text, role: Text }
data Session is Json { token: Text }
data Refusal is Json { error: Text, field: Text = "" }

pub data Owner is Json { id: Text, name: Text, share: Text }
pub data NewParcel is Json { number: Text, area: Int, owners: List<Owner> }
pub data Registration is Json { number: Text, area: Int, owners: List<Owner>, document: Text }
pub data Giver is Json { id: Text, share: Text }
pub data Transfer is Json { from: List<Giver>, to: List<Owner>, document: Text }
pub data Correction is Json { owner: Text, new_id: Text?, new_name: Text?, document: Text }
pub data NewEntry is Json { field: Text, value: Text, document: Text }

pub data Division is Json {
  parcel: Text,
  pieces: List<NewParcel>,
  givers: List<Text> = [],
  document: Text,
}

pub data Merger is Json {
  parcels: List<Text>,
  into: NewParcel,
  givers: List<Text> = [],
  document: Text,
}

// These have just the members of a reply that some script reads.
pub data Act is Json { document: Text }
pub data Entry is Json { id: Text, field: Text, value: Text }
pub data Parcel is Json { owners: List<Owner>, created: Act, held_by: Text?, entries: List<Entry> }
pub data Question is Json { id: Text }

pub data Operation is Json {
  id: Text,
  status: Text,
  givers: RawJson,
  questions: List<Question>,
  blocked: RawJson,
}

pub type Answer = piece(Text) | values(Map<Text, Text?>)
pub Answer is Json

data Answered is Json { answers: Map<Text, Answer> }

const password = "a long password"

pub fn check(holds: Bool, what: Literal) {
  if not holds { panic(what) }
}

pub fn start() -> exec.Child {
  program = settings.program("PROGRAM") else panic("PROGRAM isn't set")
  options = exec.Start {
    output: :pipe,
    error: :inherit,
    env: [
      exec.Variable { name: "ADMIN_NAME", value: "admin" },
      exec.Variable { name: "ADMIN_PASSWORD", value: password },
    ],
    overrides: exec.any_environment(),
  }

  :started(server) = exec.start(program, options) else panic("the server didn't start")
  if Exec.stream(server, :output)?.next() is none { panic("the server didn't start") }
  server
}

// Starts the server on data that an earlier release saved.
pub fn start_on(journal: [u8]) -> exec.Child {
  io.make_folders("data")
  io.save("data/state.0", journal)
  start()
}

pub fn kill_and_restart(take server: exec.Child) -> exec.Child {
  _ = exec.stop(server, :kill, 0s)
  start()
}

pub fn stop(take server: exec.Child) {
  check(exec.stop(server, :term, 10s) is :exited(0), "the server didn't stop cleanly")
}

pub fn log_in(name: Str) -> web.Client {
  url = settings.url("URL") else panic("URL isn't set")
  var api = web.Client { site: web.site(url) }
  token = api.post_json<Session>("/login", json.encode(Login { name, password })).token
  api.auth = web.bearer_from_secret(copy token, url)
  api
}

pub fn add_registrar(admin: web.Client, name: Str) {
  _ = admin.post("/members", :json(json.encode(NewMember { name, password, role: "registrar" })))
}

pub fn define(admin: web.Client, key: Str, definition: Str) {
  _ = admin.request("/fields/{key}", web.Request { method: "PUT", body: :json(definition) })
}

// The status of a reply, and an error's code and field, as in "409 held A".
pub fn outcome(api: web.Client, method: Literal, path: Url, body: Str? = none) -> Text {
  var request = web.Request { method }
  if body is some(text) { request.body = :json(text) }
  :response(response) = api.send(path, request) else panic("the server didn't respond")
  if response.ok() { return "{response.status}" }
  Refusal { error, field } = json.decode<Refusal>(response.body)
  "{response.status} {error} {field}".trim()
}

pub fn read_parcel(api: web.Client, number: Str) -> Parcel {
  api.get_json<Parcel>("/parcels/{number}")
}

pub fn read_operation(api: web.Client, id: Str) -> Operation {
  api.get_json<Operation>("/operations/{id}")
}

pub fn pending_on(api: web.Client, number: Str) -> Operation {
  read_operation(api, read_parcel(api, number).held_by else panic("the parcel isn't held"))
}

// The path and the body that give one answer to all of an operation's questions.
fn answering(pending: Operation, answer: Answer) -> (Url, Text) {
  answers = Map.of(pending.questions, question => (question.id, answer))
  ("/operations/{pending.id}/answers", json.encode(Answered { answers }))
}

// Returns the `outcome`.
pub fn try_answer(api: web.Client, pending: Operation, answer: Answer) -> Text {
  (path, body) = answering(pending, answer)
  outcome(api, "POST", path, body)
}

pub fn complete(api: web.Client, pending: Operation, answer: Answer) -> Operation {
  check(pending.status == "pending", "nothing was asked")
  check(read_operation(api, pending.id).blocked.text() == "null", "the operation is blocked")
  (path, body) = answering(pending, answer)
  done = api.post_json<Operation>(path, body)
  check(done.status == "completed", "the operation wasn't completed")
  done
}
