# Parcel fields that divide

An HTTP service for a land registry. An administrator defines custom parcel fields, and picks what
happens to each when land is split or joined. Registrars submit divisions and mergers. The service
builds the new parcels, asks about the values that it can't settle, and lets notaries trace any entry
to its origin.

## Running it

    stet build
    ADMIN_NAME=admin ADMIN_PASSWORD='a long password' tmp/main

It listens on 127.0.0.1:8080 and saves to data/, unless `HOST`, `PORT` or `DATA` say otherwise. When
it's deployed, set `HOSTS` to its host names. In another shell:

```sh
call() { curl -s -X "$1" "127.0.0.1:8080$2" -H "Authorization: Bearer $token" ${3:+--json "$3"}; echo; }
pick() { python3 -c "import json, sys; print(json.load(sys.stdin)$1)"; }
log_in() { token=$(curl -s 127.0.0.1:8080/login --json "$1" | pick '["token"]'); }

# The administrator defines three fields, and adds a registrar.
log_in '{"name": "admin", "password": "a long password"}'
call PUT /fields/value '{"label": "Autovalúo", "kind": {"type": "amount", "places": 2},
  "on_split": "by_area", "on_merge": "sum"}'
call PUT /fields/mortgage '{"label": "Hipoteca", "kind": {"type": "text"},
  "on_split": "every_piece", "on_merge": "keep_all", "follows_land": true}'
call PUT /fields/well '{"label": "Pozo", "kind": {"type": "text"},
  "on_split": "one_piece", "on_merge": "keep_all"}'
call POST /members '{"name": "rosa", "password": "another password", "role": "registrar"}'

# She registers a parcel and divides it. The reply is 202, and asks which piece gets the well.
log_in '{"name": "rosa", "password": "another password"}'
owners='"owners": [{"id": "40123456", "name": "Ana Quispe", "share": "1/3"},
  {"id": "40654321", "name": "Luis Mamani", "share": "2/3"}]'
call POST /parcels '{"number": "A", "area": 300, '"$owners"', "document": "Título 1"}'
call POST /parcels/A/entries '{"field": "value", "value": "1000.00", "document": "Tasación 2"}'
call POST /parcels/A/entries '{"field": "mortgage", "value": "Agrobanco", "document": "Escritura 3"}'
call POST /parcels/A/entries '{"field": "well", "value": "Pozo norte", "document": "Licencia 4"}'
division=$(call POST /divisions '{"parcel": "A", "document": "Escritura 5", "pieces": [
  {"number": "B", "area": 100, '"$owners"'}, {"number": "C", "area": 200, '"$owners"'}]}')

# Her answer completes it. B gets 333.33 and the mortgage, and C 666.67, the mortgage and the well.
id=$(printf %s "$division" | pick '["id"]')
question=$(printf %s "$division" | pick '["questions"][0]["id"]')
call POST "/operations/$id/answers" '{"answers": {"'"$question"'": {"piece": "C"}}}'
call GET /parcels/C

# The pieces are joined again, and the sum is traced back to the assessment.
call POST /mergers '{"parcels": ["B", "C"], "document": "Escritura 6",
  "into": {"number": "D", "area": 300, '"$owners"'}}'
call GET "/entries/$(call GET /parcels/D | pick '["entries"][0]["id"]')/trace"
```

## Fields

A field's `kind` has a `type` of `amount` (with 0 to 6 `places`), `text`, `date` or `choice` (with
its `choices`). Values are always JSON strings. Areas are numbers, in m² to two places.

| `on_split` | The pieces get | The registrar answers |
|-|-|-|
| `by_area` | The amount, in proportion to their areas | |
| `equal_parts` | The amount, in equal parts | |
| `stated_parts` | Parts that add up to the amount | `{"values": {"B": "4.00", "C": "6.00"}}` |
| `every_piece` | A copy each | |
| `one_piece` | The entry, on just one of them | `{"piece": "C"}` |
| `ask` | A new value each, or none | `{"values": {"B": "Av. Sol 102", "C": null}}` |
| `drop` | Nothing | |

| `on_merge` | The new parcel gets | The registrar answers |
|-|-|-|
| `sum` | The total | |
| `keep_all` | Every entry. Copies of one entry become one again | |
| `must_match` | The common value. If there isn't one, the merger is refused | |
| `ask` | The common value, or else the registrar's | `{"values": {"D": "Av. Sol 100"}}` |
| `drop` | Nothing | |

The first three ways to split need `sum`, and `sum` needs one of those or `one_piece`. Such a field is
a *divisible amount*. A field with `follows_land` is a *burden*, and needs `every_piece` and `keep_all`.

## Routes

| Who | Route | Body, or what it does |
|-|-|-|
| Anyone | `POST /login`, `GET /healthz` | `name`, `password`. Send the reply's `token` as a bearer token |
| Any member | `POST /logout`, `POST /password` | The second takes `old_password`, `new_password` |
| | `GET /fields`, `/parcels`, `/operations` | Lists. Operations can be narrowed, as by `?status=pending` |
| | `GET /parcels/:number` | A parcel, its open entries, and the operations that made or retired it |
| | `GET /parcels/:number/entries` | All of its entries, including those that have ended |
| | `GET /operations/:id` | A division or a merger, and its open `questions` |
| | `GET /entries/:id` | An entry, and who wrote it under which document |
| | `GET /entries/:id/trace` | It and every entry that it comes from, newest first |
| | `GET /entries/:id/origins` | Just those of them that a registrar recorded |
| | `GET /entries/:id/copies` | Where a burden is in force today |
| Registrar | `POST /parcels` | `number`, `area`, `owners`, `document` |
| | `POST /parcels/:number/entries` | `field`, `value`, `document` |
| | `POST /entries/:id/release` | `scope` (`this_parcel` or `everywhere`), `document`. Ends a burden |
| | `POST /entries/:id/cancel` | `document`. Ends any other entry |
| | `POST /divisions` | `parcel`, `pieces`, `document`. It's 201 if completed, and 202 if pending |
| | `POST /mergers` | `parcels`, `into`, `document`. Likewise |
| | `POST /operations/:id/answers` | `answers`, by question id. Completes the operation |
| | `POST /operations/:id/withdraw` | Gives up a pending operation |
| Administrator | `PUT`, `DELETE /fields/:key` | `label`, `kind`, `on_split`, `on_merge`, `follows_land` |
| | `GET`, `POST /members` | `name`, `password`, `role` (`registrar` or `notary`) |
| | `POST /members/:id/disable`, `/enable` | Shuts a member out, or lets them back in |

A list is `{"items": […], "next": …}`, and takes `?limit=` (up to 200) and `?from=` (the last `next`).
An error is `{"error": CODE, "message": …}`, with a `field` that names the input, parcel or custom
field at fault. A write that repeats an `Idempotency-Key` header is only done once. NOTES.md has the
finer rules and the limits.

## What's proved, and what isn't

**Proved for every route,** taking the store library on trust: the areas of the current parcels always
add up to exactly the land that was registered.

**Proved of the two functions that split an entry and join a field,** whatever a registrar answers:
- A divisible amount adds up exactly, before and after. By area, each piece is less than one unit of
  the last decimal place from its exact share.
- A burden is put on every piece, and every burden of the joined parcels on the new one.
- A `one_piece` entry goes to exactly one piece, unchanged.
- A must-match field refuses a merger just when the parcels differ in it.

Handing those functions the right entries, and saving their results, isn't proved.

**Checked on the rows of every change,** which saves nothing if it fails:
- Each operation's areas and divisible amounts add up, its burdens reach every new parcel, and its
  parcels agree on must-match fields.
- A burden only ends by a release, and a parcel is only divided or joined once.
- No parcel, entry or operation is rewritten or removed, and each entry was either recorded or comes
  from earlier ones.
- Only an administrator changes fields, and only a registrar the register.

**Only tested:** owners' shares, the other behaviors, reading answers and values, which copies a
release ends, traces, accounts, and the replies. The tests include generated histories against a plain
model, racing registrars, crashes and disk faults, and the largest division and merger.
