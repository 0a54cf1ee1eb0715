// Opens saved_before_corrections.stet's journal, as it was continued by a release that didn't yet
// refuse unidentified owners, an operation that undoes a correction, or a field that loses its
// match.
//
// V, which lists Juan as "-" and María as "...", has a well and a pending division into two pieces
// of Ana's, with the giver "-". P and Q each have a well and a pending division into two pieces of
// "40654312", "Luis Mamami". His name was corrected on P before that was submitted, and on Q after.
//
// There are two must-match fields. The choice `district` is dropped on a split, and is Junín on
// Ana's J, of 300 m². The text `zone` goes to one piece, and has no entries.
import json
import web
import ./client {
  Correction, Division, Giver, NewParcel, Owner, Transfer, check, complete, log_in, outcome,
  pending_on, read_parcel, start_on, stop, try_answer,
}

const journal: [u8] = embed "saved_before_owner_and_field_checks/state.0"
const ana = "40123456"

fn complete_despite_punctuation(api: web.Client) {
  to = Owner { id: "70000001", name: "Eva", share: "1/2" }
  from = Giver { id: ana, share: "1/2" }
  sale = json.encode(Transfer { from: [from], to: [to], document: "Deed" })
  check(outcome(api, "POST", "/parcels/V/transfers", sale) == "409 held V", "V isn't held")
  _ = complete(api, pending_on(api, "V"), :piece("V1"))
  check(outcome(api, "POST", "/parcels/V/transfers", sale) == "409 retired V", "V isn't retired")
}

// V stays in the index of owners once it's retired, and comes before W, which lists the same ids.
fn search_past_retired_parcel(api: web.Client) {
  found = api.get_json<json.RawJson>("/parcels?owner=-&limit=1")
  check(found.text().contains(`"number":"W"`), "a malformed id isn't found")

  for (owner, new_id) in [("-", "1"), ("...", "2")] {
    correction = Correction { owner, new_id, new_name: none, document: "Deed" }
    _ = api.post("/parcels/W/corrections", :json(json.encode(correction)))
  }

  refusal = outcome(api, "GET", "/parcels?owner=-")
  check(refusal == "400 bad_request owner", "a retired parcel counts as land")
}

fn go_by_recorded_times(api: web.Client) {
  _ = complete(api, pending_on(api, "P"), :piece("P1"))
  refusal = try_answer(api, pending_on(api, "Q"), :piece("Q1"))
  check(refusal == "409 owner_corrected 40654312", "Q's correction is undone")

  back = Correction { owner: "40654312", new_id: none, new_name: "Luis Mamami", document: "Deed" }
  _ = api.post("/parcels/Q/corrections", :json(json.encode(back)))
  _ = complete(api, pending_on(api, "Q"), :piece("Q1"))
}

fn redefine(admin: web.Client, key: Str, kind: Str, on_split: Str) -> Text {
  behaviors = "\"on_split\":\"{on_split}\",\"on_merge\":\"must_match\""
  outcome(admin, "PUT", "/fields/{key}", "\{\"label\":\"New\",\"kind\":{kind},{behaviors}}")
}

fn keep_saved_fields(admin: web.Client, api: web.Client) {
  (text, conflict) = (`{"type":"text"}`, "400 behaviors_conflict")
  two = `{"type":"choice","choices":["Junín","Tarma"]}`
  three = `{"type":"choice","choices":["Junín","Tarma","Jauja"]}`
  check(redefine(admin, "district", two, "drop") == "200", "it isn't relabeled")
  check(redefine(admin, "district", three, "drop") == "200", "it isn't given more choices")
  check(redefine(admin, "district", two, "drop") == "409 field_in_use", "it has lost a choice")

  check(redefine(admin, "zone", text, "one_piece") == "200", "an unused one isn't relabeled")
  check(redefine(admin, "zone", text, "drop") == conflict, "it has other such behaviors")
  check(redefine(admin, "zone", two, "one_piece") == conflict, "it holds another kind of value")
  check(redefine(admin, "zone", text, "every_piece") == "200", "it can't be mended")

  owners = [Owner { id: ana, name: "Ana Quispe", share: "1" }]
  pieces = ["J1", "J2"].map(number => NewParcel { number, area: 150, owners })
  division = json.encode(Division { parcel: "J", pieces, document: "Deed" })
  check(outcome(api, "POST", "/divisions", division) == "201", "J isn't divided")
  for piece in pieces {
    check(read_parcel(api, piece.number).entries.is_empty(), "it isn't dropped")
  }
}

fn main() {
  server = start_on(journal)
  api = log_in("rosa")
  complete_despite_punctuation(api)
  search_past_retired_parcel(api)
  go_by_recorded_times(api)
  keep_saved_fields(log_in("admin"), api)
  stop(server)
}
