# Parcel fields that divide

An HTTP service for a land registry. An administrator defines custom parcel fields, and picks what
happens to each when land is split or joined. Registrars submit divisions and mergers. The service
builds the new parcels, asks about the values that it can't settle, and lets notaries trace any entry
to its origin. Land can also be sold or inherited, an owner's name or id can be corrected, and each
parcel has a chain of title.

## Running it

    stet build
    ADMIN_NAME=admin ADMIN_PASSWORD='a long password' tmp/main

It listens on 127.0.0.1:8080 and saves to data/, unless `HOST`, `PORT` or `DATA` say otherwise. When
it's deployed, set `HOSTS` to its host names. In another shell:

```sh
call() { curl -s -X "$1" "127.0.0.1:8080$2" -H "Authorization: Bearer $token" ${3:+--json "$3"}; echo; }
pick() { python3 -c "import json, sys; print(json.load(sys.stdin)$1)"; }
log_in() { token=$(curl -s 127.0.0.1:8080/login --json "$1" | pick '["token"]'); }

# The administrator defines three fields, and adds a registrar.
log_in '{"name": "admin", "password": "a long password"}'
call PUT /fields/value '{"label": "Autovalúo", "kind": {"type": "amount", "places": 2},
  "on_split": "by_area", "on_merge": "sum"}'
call PUT /fields/mortgage '{"label": "Hipoteca", "kind": {"type": "text"},
  "on_split": "every_piece", "on_merge": "keep_all", "follows_land": true}'
call PUT /fields/well '{"label": "Pozo", "kind": {"type": "text"},
  "on_split": "one_piece", "on_merge": "keep_all"}'
call POST /members '{"name": "rosa", "password": "another password", "role": "registrar"}'

# She registers a parcel and divides it. The reply is 202, and asks which piece gets the well.
log_in '{"name": "rosa", "password": "another password"}'
owners='"owners": [{"id": "40123456", "name": "Ana Quispe", "share": "1/3"},
  {"id": "40654321", "name": "Luis Mamani", "share": "2/3"}]'
call POST /parcels '{"number": "A", "area": 300, '"$owners"', "document": "Título 1"}'
call POST /parcels/A/entries '{"field": "value", "value": "1000.00", "document": "Tasación 2"}'
call POST /parcels/A/entries '{"field": "mortgage", "value": "Agrobanco", "document": "Escritura 3"}'
call POST /parcels/A/entries '{"field": "well", "value": "Pozo norte", "document": "Licencia 4"}'
division=$(call POST /divisions '{"parcel": "A", "document": "Escritura 5", "pieces": [
  {"number": "B", "area": 100, '"$owners"'}, {"number": "C", "area": 200, '"$owners"'}]}')

# Her answer completes it. B gets 333.33 and the mortgage, and C 666.67, the mortgage and the well.
id=$(printf %s "$division" | pick '["id"]')
question=$(printf %s "$division" | pick '["questions"][0]["id"]')
call POST "/operations/$id/answers" '{"answers": {"'"$question"'": {"piece": "C"}}}'
call GET /parcels/C

# The pieces are joined again, and the sum is traced back to the assessment.
call POST /mergers '{"parcels": ["B", "C"], "document": "Escritura 6",
  "into": {"number": "D", "area": 300, '"$owners"'}}'
call GET "/entries/$(call GET /parcels/D | pick '["entries"][0]["id"]')/trace"

# Luis sells half of D to Eva, her name is corrected, and the chain of title leads back to A.
call POST /parcels/D/transfers '{"from": [{"id": "40654321", "share": "1/2"}],
  "to": [{"id": "70000001", "name": "Eva Huamán", "share": "1/2"}], "document": "Escritura 7"}'
call POST /parcels/D/corrections '{"owner": "70000001", "new_name": "Eva Guamán",
  "document": "Resolución 8"}'
call GET '/parcels?owner=70.000.001'
call GET /parcels/D/title
```

## If an administrator's password is stolen

The same steps remove an administrator who has left. One who outranks them can begin at step 2.

1. Restart the server with a new `ADMIN_PASSWORD`, and an `ADMIN_NAME` that no member has had. The
   new administrator outranks all the others. An old name adds nobody, and resets no password.
2. Log in, find the stolen account's `id` in `GET /members`, and send `POST /members/:id/disable`.
   Its sessions end at once. Leave it disabled, since enabling it lets the same password in again.
3. Go through every page of `GET /members`, since the thief may have added members, whose passwords
   they know, or enabled or disabled others, including earlier administrators. Disable each one whom
   you can't vouch for, or who still has a first password that the stolen account chose. Enable any
   who were wrongly shut out.
4. Look over `GET /fields`, and what those members wrote in the register. Each parcel, entry,
   operation, transfer and correction says who it's `by`.

## Fields

A field's `kind` has a `type` of `amount` (with 0 to 6 `places`), `text`, `date` or `choice` (with
its `choices`). Values are always JSON strings. Areas are numbers, in m² to two places.

| `on_split` | The pieces get | The registrar answers |
|-|-|-|
| `by_area` | The amount, in proportion to their areas | |
| `equal_parts` | The amount, in equal parts | |
| `stated_parts` | Parts that add up to the amount | `{"values": {"B": "4.00", "C": "6.00"}}` |
| `every_piece` | A copy each | |
| `one_piece` | The entry, on just one of them | `{"piece": "C"}` |
| `ask` | A new value each, or none | `{"values": {"B": "Av. Sol 102", "C": null}}` |
| `drop` | Nothing | |

| `on_merge` | The new parcel gets | The registrar answers |
|-|-|-|
| `sum` | The total | |
| `keep_all` | Every entry. Copies of one entry become one again | |
| `must_match` | The common value. If there isn't one, the merger is refused | |
| `ask` | The common value, or else the registrar's | `{"values": {"D": "Av. Sol 100"}}` |
| `drop` | Nothing | |

The first three ways to split need `sum`, and `sum` needs one of those or `one_piece`. Such a field is
a *divisible amount*. A field with `follows_land` is a *burden*, and needs `every_piece` and `keep_all`.
`must_match` needs `every_piece` or `ask`. Behaviors that don't go together get 400 `behaviors_conflict`.

**A `must_match` field that an earlier release saved with `drop` or `one_piece` doesn't protect divided
land.** It keeps working as it did, and can be relabeled or given more choices. But pieces that get no
value can be joined with any others that have none, even from another district. To protect them,
define a new field, and record its value on each parcel.

## Owners

A transfer's `from` lists each giver's `id` and `share`, and its `to` each receiver's `id`, `name` and
`share`. Shares are fractions of the whole parcel, and nothing is rounded. A division or a merger
lists in `givers` the id of everyone who'll have less land after it, which is area times share.

| Error | When |
|-|-|
| 400 `shares_dont_add_up` | A transfer's lists have different totals |
| 400 `repeated_owner` | Someone is in a transfer twice, or among the `givers` twice |
| 400 `bad_request` | A search's `owner` isn't well formed, and owns no current parcel. `field` is "owner" |
| 409 `repeated_owner` | A correction's `new_id`, which is in `field`, is another owner's on that parcel |
| 409 `not_an_owner` | The giver, or the correction's `owner`, in `field` owns none of the land |
| 409 `share_too_large` | The giver in `field` holds less than they'd give |
| 409 `too_many_owners` | A transfer would leave over 500 |
| 409 `share_too_fine` | A transfer would leave a denominator over 18446744073709551615 |
| 409 `held` | The parcel has a pending operation, so it can't be transferred, divided or joined |
| 409 `retired` | The parcel has been divided or joined |
| 409 `owners_unidentified` | The parcel in `field` lists two or more ids that are only punctuation |
| 409 `owner_loses_land` | The owner in `field` would lose land, and isn't among the `givers` |
| 409 `owner_corrected` | A pending operation lists the owner in `field` as they were before a correction |

An item in a chain of title has its `kind` (`registration`, `division`, `merger`, `transfer` or
`correction`), `parcel`, `act`, and the `owners` that it left. A division's or a merger's also has
`operation` and `givers`, a transfer's has `from` and `to`, and a correction's has `was` and `now`,
each with an `id` and a `name`.

### Correcting a name or an id

A correction gives one `owner` of one parcel a `new_id`, a `new_name` or both. They keep their place
and their share. A slip that's on several parcels needs a correction on each.

A held parcel can be corrected too, but its pending operation stays as it was submitted, so the new
parcels would get the names and ids that it lists. It's `blocked`, and its answers are refused:
- with `owner_loses_land`, if a corrected id would lose land by it, and isn't among its `givers`;
- or else with `owner_corrected`, while a new parcel lists an owner as they were when it was submitted
  and no longer are. That's by their earlier id in any spelling, if the new one isn't just a
  respelling, or by that id and their exact earlier name, if the name has changed. An earlier name
  under the corrected id counts too, as do an id and name that they had between two corrections.

Withdraw it and submit it with the right owners, or correct the owner back.

**Old ids that are only punctuation,** such as "-" and "...", count as one owner, though they may
stand for different people. So a parcel that lists two of them can't be transferred, or be in a new
division or merger, until corrections have left at most one. Send each as `owner` exactly as the
parcel shows it. Entries can still be written, and an operation that's already pending isn't refused
for it.

*On different parcels such ids still count as one owner.* A search for one finds them all, and in a
merger, naming one as a giver lets them all lose land. So correct them before their parcels are joined.

## Routes

| Who | Route | Body, or what it does |
|-|-|-|
| Anyone | `POST /login`, `GET /healthz` | `name`, `password`. Send the reply's `token` as a bearer token |
| Any member | `POST /logout`, `POST /password` | The second takes `old_password`, `new_password` |
| | `GET /fields`, `/parcels`, `/operations` | Lists. Operations can be narrowed, as by `?status=pending` |
| | `GET /parcels?owner=ID` | The current parcels that someone owns, each with their `share` |
| | `GET /parcels/:number` | A parcel, its open entries, and the operations that made or retired it |
| | `GET /parcels/:number/entries` | All of its entries, including those that have ended |
| | `GET /parcels/:number/title` | Its making, transfers and corrections, and its ancestors', each before those that it rests on |
| | `GET /operations/:id` | A division or a merger, its open `questions`, and whether it's `blocked` |
| | `GET /entries/:id` | An entry, and who wrote it under which document |
| | `GET /entries/:id/trace` | It and every entry that it comes from, newest first |
| | `GET /entries/:id/origins` | Just those of them that a registrar recorded |
| | `GET /entries/:id/copies` | Where a burden is in force today |
| Registrar | `POST /parcels` | `number`, `area`, `owners`, `document` |
| | `POST /parcels/:number/entries` | `field`, `value`, `document` |
| | `POST /parcels/:number/transfers` | `from`, `to`, `document`. The reply is its item in the chain of title |
| | `POST /parcels/:number/corrections` | `owner`, `document`, and `new_id`, `new_name` or both. Likewise |
| | `POST /entries/:id/release` | `scope` (`this_parcel` or `everywhere`), `document`. Ends a burden |
| | `POST /entries/:id/cancel` | `document`. Ends any other entry |
| | `POST /divisions` | `parcel`, `pieces`, `document`, and any `givers`. It's 201 if completed, and 202 if pending |
| | `POST /mergers` | `parcels`, `into`, `document`, and any `givers`. Likewise |
| | `POST /operations/:id/answers` | `answers`, by question id. Completes the operation |
| | `POST /operations/:id/withdraw` | Gives up a pending operation |
| Administrator | `PUT`, `DELETE /fields/:key` | `label`, `kind`, `on_split`, `on_merge`, `follows_land` |
| | `GET`, `POST /members` | `name`, `password`, `role` (`registrar` or `notary`) |
| | `POST /members/:id/disable`, `/enable` | Shuts out a member or an earlier administrator, or lets them back in |

A list is `{"items": […], "next": …}`, and takes `?limit=` (up to 200) and `?from=` (the last `next`).
An error is `{"error": CODE, "message": …}`, with a `field` that names the input, parcel, owner or
custom field at fault. A write that repeats an `Idempotency-Key` header is only done once. NOTES.md has
the finer rules and the limits.

Entries can be written on a parcel while its operation is pending. If they leave no answers that could
complete it, its `blocked` is the error that says why, until they're mended. A corrected id or name can
block it too. Otherwise that's null.

## What's proved, and what isn't

The proofs take the store library on trust. They're about requests that run to their end, so they
don't rule out a panic, which saves nothing. src/promises.stet and the functions' own claims
have their exact words.

The proofs and the checks know an owner only by their id, and never by their name. Which ids are well
formed, and which spellings are one owner's, is only tested. Two people whose old ids are only
punctuation count as one owner if they're on different parcels, or in an operation that was already
pending, and nothing below keeps their shares apart there.

**Proved of the rows that any route saves,** including a route that's added later:
- The areas of the current parcels add up to exactly the land that was registered.
- A parcel is only divided or joined once, and only by an operation in which:
  - the new parcels get exactly as much land, and as much of each divisible amount, as the old had;
  - every burden on an old parcel is put on every new one, and no other burden is;
  - the old parcels agree on each must-match field;
  - each new parcel has the area and the owners that the operation lists.
- A burden only ends by a release, and a field that has entries keeps its behaviors.
- A must-match field that's newly defined, or given a new meaning, has `every_piece` or `ask`. What
  counts as a new meaning is only tested.
- No parcel or entry is removed. An entry only changes by ending. A parcel only changes by being
  retired, or by getting other owners through a transfer or a correction while it's current.
- No transfer or correction is removed or rewritten, and the owners that a parcel had when it was
  made, and after each of those, stay on record as they were.
- A correction changes none of its parcel's shares. It changes just one listed owner, from the id
  and name in `was` to those in `now`.
- No new transfer, division or merger is of a parcel that lists two punctuation-only ids that would
  count as one owner's. Which ids those are is only tested.
- A new entry is on a current parcel. Unless a registrar recorded it, it names at least one source,
  and each was in force in the same field on a parcel that its own replaced. That it names all of its
  sources isn't proved.

A server that refused every operation would meet those too. That a good one is accepted is only
tested, and so is that the rows hold what the request said, and that a reply shows them.

**Proved of single functions.** These don't prove that a route calls the function with what the
request said, or saves its result. That a good transfer, correction or list of givers is accepted is
only tested.
- Splitting an entry: by area, each piece is less than one unit of the last decimal place from its
  exact share, and equal parts differ by at most one unit. Stated parts are accepted just when they
  add up, and a `one_piece` answer just when it gives one piece the entry, unchanged. Each piece then
  gets what the answer said. That the right piece's area is used for its share is only tested.
- Joining a field: a must-match field is refused just when the parcels differ in it, and otherwise
  keeps their value. A sum is only refused if it has over 15 digits. With `keep_all`, copies of one
  entry become one.
- A release ends just the copies of the burden that were asked for, and changes no other entry. It
  doesn't refuse a burden that's in force, though the store may, if the change is too large.
- A list of owners is accepted just when its shares add up to exactly one, each id is well formed,
  and no two are the same owner's.
- After a transfer, each owner has exactly what they had, less what they gave and plus what they
  received. The owners' order and names, and that shares are in lowest terms, are only tested.
- A correction changes the listing that's spelled exactly as its `owner`, or if there's none, that
  person's first. That gets the id or the name that was sent, and keeps whichever wasn't. It never
  makes one owner of two.
- A division or a merger is refused if someone who isn't among its `givers` would lose land by it.
  That's proved of the check when it's submitted, and of the second check after a correction.
  Noticing that a pending one needs the second check is only tested. One that was submitted before
  there were givers gets neither.
- A chain's item shows the owners that are on record for its step, which for a parcel's last step are
  its own. Which steps are in a chain, and their order, is only tested.
- The rank that's worked out for a new administrator is above every one that it's given. That it's
  given all the members' ranks, and that a lower rank can't disable a higher, is only tested.

**Checked on the rows of every change,** which saves nothing if it fails. The checks cover each rule
that's proved for every route, and these, which aren't:
- No owner's id is on a parcel twice in the same spelling, and the shares add up to one. In a new
  registration or operation, each id is well formed, and none is there twice in any spelling.
- A transfer changes each person's share by just what it lists for them, and so no bystander's. It's
  never of a parcel that's held.
- A correction doesn't give one owner another's id.
- Nobody loses land by a new operation unless they're among its `givers`. That's checked again when
  it's completed, if one of its parcels has been corrected.
- A `one_piece` entry goes to just one piece, and an `every_piece` entry to each. A merger keeps
  every `keep_all` entry once, and the value of a must-match field. A `drop` entry goes nowhere.
- A parcel has one entry in a field, unless the field is `keep_all`.
- A release ends one burden, on one parcel or on all, and does nothing else.
- An entry only ends while its parcel is current.
- A copy has the value of its sources, and a sum is the total of those that it names.
- An operation is closed once, and never rewritten.
- Only an administrator changes fields, and only a registrar the register.

**Only tested:** which piece gets a leftover unit, `ask` in a merger, reading answers, values and
documents, what a pending operation holds, the limits, that a new operation asks nothing in vain, when
one is `blocked`, that completing it undoes no correction, following a trace, the search by owner,
accounts, and the replies. The tests include:
- generated histories against a plain model, with every behavior, up to five pieces or four joined
  parcels, late answers, withdrawals, releases and traces;
- generated histories of transfers, corrections and operations with givers, against a model that
  counts whole square meters, with searches, chains of title, and a clock that's set back;
- generated corrections of ids and names, before an operation and while it waits, against a model;
- generated requests, which look for a broken rule or a panic. They can't make up a question's id, so
  they only complete an operation that has nothing left to ask. Another test tries good and bad
  answers of every shape on a division's questions;
- generated documents on every route, spellings of owners' ids, characters pasted into a search, and
  histories of restarts and of administrators who disable and enable each other;
- data that earlier releases wrote, with documents, ids, fields and operations that are now refused;
- racing registrars, crashes and disk faults, and a division, a merger, transfers and corrections at
  all the limits at once.
