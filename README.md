# Parcel fields that divide

This is an HTTP service for a land registry. When a plot is divided, its assessed value should be
shared out, its mortgage noted on every piece, and its well given to just one.

An administrator defines such *fields*, and picks what happens to each when land is split or joined.
Registrars register parcels, record *entries* in their fields, and submit *operations*, which are
divisions and mergers. The service builds the new parcels, and asks about the values that it can't
settle. Notaries can trace any entry to its origin. Land can also be sold or inherited, an owner's
name or id can be corrected, and each parcel has a chain of title.

## Running it

Build the server, and start it with its first administrator's name and password:

    stet build
    ADMIN_NAME=admin ADMIN_PASSWORD='a long password' tmp/main

It listens on 127.0.0.1:8080 and saves to data/, unless `HOST`, `PORT` or `DATA` say otherwise. When
it's deployed, set `HOSTS` to its host names.

If you restart it with the same command, it logs "WARNING: no working admin has the admin's name".
That's harmless on an ordinary restart, and the administrator can still log in.

This example divides a parcel, joins it again and sells a share. Run it in another shell, on an empty
register. It needs curl and python3.

```sh
call() { curl -s -X "$1" "127.0.0.1:8080$2" -H "Authorization: Bearer $token" ${3:+--json "$3"}; echo; }
pick() { python3 -c "import json, sys; print(json.load(sys.stdin)$1)"; }
log_in() { token=$(curl -s 127.0.0.1:8080/login --json "$1" | pick '["token"]'); }

# The administrator defines three fields, and adds a registrar.
log_in '{"name": "admin", "password": "a long password"}'
call PUT /fields/value '{"label": "Autovalúo", "kind": {"type": "amount", "places": 2},
  "on_split": "by_area", "on_merge": "sum"}'
call PUT /fields/mortgage '{"label": "Hipoteca", "kind": {"type": "text"},
  "on_split": "every_piece", "on_merge": "keep_all", "follows_land": true}'
call PUT /fields/well '{"label": "Pozo", "kind": {"type": "text"},
  "on_split": "one_piece", "on_merge": "keep_all"}'
call POST /members '{"name": "rosa", "password": "another password", "role": "registrar"}'

# She registers a parcel and divides it. The reply is 202, and asks which piece gets the well.
log_in '{"name": "rosa", "password": "another password"}'
owners='"owners": [{"id": "40123456", "name": "Ana Quispe", "share": "1/3"},
  {"id": "40654321", "name": "Luis Mamani", "share": "2/3"}]'
call POST /parcels '{"number": "A", "area": 300, '"$owners"', "document": "Título 1"}'
call POST /parcels/A/entries '{"field": "value", "value": "1000.00", "document": "Tasación 2"}'
call POST /parcels/A/entries '{"field": "mortgage", "value": "Agrobanco", "document": "Escritura 3"}'
call POST /parcels/A/entries '{"field": "well", "value": "Pozo norte", "document": "Licencia 4"}'
division=$(call POST /divisions '{"parcel": "A", "document": "Escritura 5", "pieces": [
  {"number": "B", "area": 100, '"$owners"'}, {"number": "C", "area": 200, '"$owners"'}]}')

# Her answer completes it. B gets 333.33 and the mortgage, and C 666.67, the mortgage and the well.
id=$(printf %s "$division" | pick '["id"]')
question=$(printf %s "$division" | pick '["questions"][0]["id"]')
call POST "/operations/$id/answers" '{"answers": {"'"$question"'": {"piece": "C"}}}'
call GET /parcels/C

# The pieces are joined again, and the sum is traced back to the assessment.
call POST /mergers '{"parcels": ["B", "C"], "document": "Escritura 6",
  "into": {"number": "D", "area": 300, '"$owners"'}}'
call GET "/entries/$(call GET /parcels/D | pick '["entries"][0]["id"]')/trace"

# Luis sells half of D to Eva, her name is corrected, and the chain of title leads back to A.
call POST /parcels/D/transfers '{"from": [{"id": "40654321", "share": "1/2"}],
  "to": [{"id": "70000001", "name": "Eva Huamán", "share": "1/2"}], "document": "Escritura 7"}'
call POST /parcels/D/corrections '{"owner": "70000001", "new_name": "Eva Guamán",
  "document": "Resolución 8"}'
call GET '/parcels?owner=70.000.001'
call GET /parcels/D/title
```

## Fields

A field's `kind` has a `type` of `amount` (with 0 to 6 `places`), `text`, `date` or `choice` (with
its `choices`). Values are always JSON strings. Areas are numbers, in m² to two places.

| `on_split` | The pieces get | The registrar answers |
|-|-|-|
| `by_area` | The amount, in proportion to their areas | |
| `equal_parts` | The amount, in equal parts | |
| `stated_parts` | Parts that add up to the amount | `{"values": {"B": "4.00", "C": "6.00"}}` |
| `every_piece` | A copy each | |
| `one_piece` | The entry, on just one of them | `{"piece": "C"}` |
| `ask` | A new value each, or none | `{"values": {"B": "Av. Sol 102", "C": null}}` |
| `drop` | Nothing | |

| `on_merge` | The new parcel gets | The registrar answers |
|-|-|-|
| `sum` | The total | |
| `keep_all` | Every entry. Copies of one entry become one again | |
| `must_match` | The common value. If there isn't one, the merger is refused | |
| `ask` | The common value, or else the registrar's | `{"values": {"D": "Av. Sol 100"}}` |
| `drop` | Nothing | |

The first three ways to split need `sum`, and `sum` needs one of those or `one_piece`. Such a field is
a *divisible amount*. A field with `follows_land` is a *burden*, and needs `every_piece` and `keep_all`.
`must_match` needs `every_piece` or `ask`. Behaviors that don't go together get 400 `behaviors_conflict`.

## Pending operations

An operation that has nothing to ask is completed at once. Any other is *pending* until a registrar
answers its `questions` or withdraws it. Meanwhile its old parcels are *held*, so they can't be
transferred or be in another operation.

Entries can still be written on a held parcel, and its owners can be corrected. If that leaves no
answers that could complete the operation, its `blocked` is the error that says why, and its answers
are refused. Otherwise `blocked` is null. There are three reasons:

- Its parcels' entries now pass a limit, or disagree on a must-match field. This lasts until the
  entries are mended.
- It's `owner_loses_land` if a corrected id would lose land by it, and isn't among its `givers`.
- It's `owner_corrected` if a new parcel lists an owner as they were before a correction that was made
  while it waited. That's by their earlier id in any spelling, if the new one isn't just a respelling,
  or by their id and their exact earlier name. Rule 13 in NOTES.md covers several corrections in a row.

The last two arise because an operation stays as it was submitted, so its new parcels would get the ids
and names that it lists. Withdraw it and submit it with the right owners, or correct the owner back.

## Owners

The register knows an owner by their id. **A name is never checked against its id.** So a transfer to
"Eva" under Ana's id adds to Ana's share, and a piece that lists Ana's id as "Pedro" is saved that way.

A transfer's `from` lists each giver's `id` and `share`, and its `to` each receiver's `id`, `name` and
`share`. Shares are fractions of the whole parcel, and nothing is rounded. A division or a merger
lists in `givers` the id of everyone who'll have less land after it, which is area times share.

A correction gives one `owner` of one parcel a `new_id`, a `new_name` or both. They keep their place
and their share. A slip that's on several parcels needs a correction on each.

An item in a chain of title has its `kind` (`registration`, `division`, `merger`, `transfer` or
`correction`), `parcel`, `act`, and the `owners` that it left. A division's or a merger's also has
`operation` and `givers`, a transfer's has `from` and `to`, and a correction's has `was` and `now`,
each with an `id` and a `name`.

| Error | When |
|-|-|
| 400 `shares_dont_add_up` | A transfer's lists have different totals |
| 400 `repeated_owner` | Someone is in a transfer twice, or among the `givers` twice |
| 400 `bad_request` | A search's `owner` isn't well formed, and owns no current parcel. `field` is "owner" |
| 409 `repeated_owner` | A correction's `new_id`, which is in `field`, is another owner's on that parcel |
| 409 `not_an_owner` | The giver, or the correction's `owner`, in `field` owns none of the land |
| 409 `share_too_large` | The giver in `field` holds less than they'd give |
| 409 `too_many_owners` | A transfer would leave over 500 |
| 409 `share_too_fine` | A transfer would leave a denominator over 18446744073709551615 |
| 409 `held` | The parcel has a pending operation, so it can't be transferred, divided or joined |
| 409 `retired` | The parcel has been divided or joined |
| 409 `owners_unidentified` | The parcel in `field` lists old punctuation-only ids that count as one |
| 409 `owner_loses_land` | The owner in `field` would lose land, and isn't among the `givers` |
| 409 `owner_corrected` | A pending operation lists the owner in `field` as they were before a correction |

## Routes

| Who | Route | Body, or what it does |
|-|-|-|
| Anyone | `POST /login`, `GET /healthz` | `name`, `password`. Send the reply's `token` as a bearer token |
| Any member | `POST /logout`, `POST /password` | The second takes `old_password`, `new_password` |
| | `GET /fields`, `/parcels`, `/operations` | Lists. Operations can be narrowed, as by `?status=pending` |
| | `GET /parcels?owner=ID` | The current parcels that someone owns, each with their `share` |
| | `GET /parcels/:number` | A parcel, its open entries, and the operations that made or retired it |
| | `GET /parcels/:number/entries` | All of its entries, including those that have ended |
| | `GET /parcels/:number/title` | Its making, transfers and corrections, and its ancestors', each before those that it rests on |
| | `GET /operations/:id` | A division or a merger, its open `questions`, and whether it's `blocked` |
| | `GET /entries/:id` | An entry, and who wrote it under which document |
| | `GET /entries/:id/trace` | It and every entry that it comes from, newest first |
| | `GET /entries/:id/origins` | Just those of them that a registrar recorded |
| | `GET /entries/:id/copies` | Where a burden is in force today |
| Registrar | `POST /parcels` | `number`, `area`, `owners`, `document` |
| | `POST /parcels/:number/entries` | `field`, `value`, `document` |
| | `POST /parcels/:number/transfers` | `from`, `to`, `document`. The reply is its item in the chain of title |
| | `POST /parcels/:number/corrections` | `owner`, `document`, and `new_id`, `new_name` or both. Likewise |
| | `POST /entries/:id/release` | `scope` (`this_parcel` or `everywhere`), `document`. Ends a burden |
| | `POST /entries/:id/cancel` | `document`. Ends any other entry |
| | `POST /divisions` | `parcel`, `pieces`, `document`, and any `givers`. It's 201 if completed, and 202 if pending |
| | `POST /mergers` | `parcels`, `into`, `document`, and any `givers`. Likewise |
| | `POST /operations/:id/answers` | `answers`, by question id. Completes the operation |
| | `POST /operations/:id/withdraw` | Gives up a pending operation |
| Administrator | `PUT`, `DELETE /fields/:key` | `label`, `kind`, `on_split`, `on_merge`, `follows_land` |
| | `GET`, `POST /members` | `name`, `password`, `role` (`registrar` or `notary`) |
| | `POST /members/:id/disable`, `/enable` | Shuts out a member or an earlier administrator, or lets them back in |

A list is `{"items": […], "next": …}`, and takes `?limit=` (up to 200) and `?from=` (the last `next`).
**An unknown query key is ignored,** so a misspelled `GET /parcels?ownr=1` lists every parcel. An unknown
key in a body is refused.

An error is `{"error": CODE, "message": …}`, with a `field` that names the input, parcel, owner or
custom field at fault. A write that repeats an `Idempotency-Key` header is only done once. NOTES.md has
the finer rules and the limits.

## If an administrator's password is stolen

The same steps remove an administrator who has left. One who outranks them can begin at step 2.

1. Restart the server with a new `ADMIN_PASSWORD`, and an `ADMIN_NAME` that no member has had. The
   new administrator outranks all the others. An old name adds nobody, and resets no password.
   So this time the warning about the admin's name matters: if it's logged, choose another name.
2. Log in, find the stolen account's `id` in `GET /members`, and send `POST /members/:id/disable`.
   Its sessions end at once. Leave it disabled, since enabling it lets the same password in again.
3. Go through every page of `GET /members`, since the thief may have added members, whose passwords
   they know, or enabled or disabled others, including earlier administrators. Disable each one whom
   you can't vouch for, or who still has a first password that the stolen account chose. Enable any
   who were wrongly shut out.
4. Look over `GET /fields`, and what those members wrote in the register. Each parcel, entry,
   operation, transfer and correction says who it's `by`.

## Data from earlier releases

Earlier releases accepted some things that are now refused. Their data still opens, and stays as it
was saved. Skip this part if your register began with this release.

**Documents and malformed ids.** A parcel whose document or owner's id would now be refused can still
be read, divided and joined, and its pending operation can be completed or withdrawn. A search, a
giver and a correction's `owner` may use the malformed id, but a receiver or a new parcel may not. So
that owner has to be a giver when their parcel is divided or joined.

**An owner who's listed twice,** in two spellings, holds the sum, which a search shows in lowest terms.
The parcel's next transfer joins those listings in the first one's place, even if that owner takes no
part in it. A correction changes the listing that's spelled exactly as its `owner`, or else that
person's first, and can't give it the spelling that another has.

**Ids that are only punctuation** have no letter or digit in any alphabet. Two such as "-" and "...", or
"?" and "?.", count as one owner, though they may stand for different people. "-" and "?" count as two.
A search for an empty `owner` finds the ids that are only spaces, dots and hyphens.

A parcel that lists two that count as one can't be transferred, or be in a new division or merger,
until corrections have told them apart. Send each as `owner` exactly as the parcel shows it. The error
is `owners_unidentified`, which comes after `retired` and `held`, and before any other 409 about owners.
Entries can still be written, and an operation that's already pending isn't refused for it.

*On different parcels such ids still count as one owner.* A search for one finds them all, and in a
merger, naming one as a giver lets them all lose land. So correct them before their parcels are joined.
No proof or check keeps their shares apart there, or in an operation that was already pending.

**A `must_match` field with `drop` or `one_piece` doesn't protect divided land.** It keeps working as it
did, and can be relabeled or given more choices. But pieces that get no value can be joined with any
others that have none, even from another district. To protect them, define a new field, and record its
value on each parcel. While the old field has no entries, it can also be removed or given behaviors
that go together, and any other change is `behaviors_conflict`.

**Pending operations.** One that was submitted before there were givers shows `givers` null, and can be
completed whoever loses land by it. For `owner_corrected`, an operation that an earlier release left
pending goes by the clock. A correction counts as made while it waited if its time, or that of one
before it since the parcel's last transfer, isn't before the operation's.

**Administrators** who were saved before there were ranks are each other's equals, and every later one
outranks them.

## What's proved, and what's only tested

A rule is *proved* if the compiler has shown it for every input. It's *checked* if the server tests it
on the rows of every change, and saves nothing if it fails. Anything else is only *tested*.

### The three promises

These are proved of the rows that any route saves, including a route that's added later.

1. **Areas and divisible amounts add up exactly.** The new parcels of a division or a merger get just
   as much land, and as much of each divisible amount, as the old ones had. The current parcels always
   add up to the land that was registered.
2. **A burden reaches every descendant until it's released.** An operation puts each burden of its old
   parcels on every new one, and adds no other. A burden only ends by a release.
3. **Parcels that disagree on a must-match field are never joined.**

A server that refused every request would keep those promises too. It's only tested that a good request
is accepted, that the saved rows hold what it said, and that a reply shows them.

All of the proofs take the store library on trust. They're about requests that run to their end, so they
don't rule out a panic, which saves nothing. src/promises.stet and the functions' own claims have their
exact words.

Below, what's proved *of every route* is like the three promises, and all of that is checked as well.
What's proved *of a function* says less. It's only tested that a route calls the function with what the
request said, and saves its result.

### The record

It's proved of every route that no parcel, entry, transfer or correction is removed. An entry only
changes by ending. A parcel only changes by being divided or joined, which happens once, or by a transfer
or a correction while it's current. Transfers and corrections are never rewritten, and the owners that a
parcel had at each step stay on record. A new parcel has the area and the owners that its operation
lists.

It's also proved of every route that a new entry is on a current parcel. Unless a registrar recorded it,
it names at least one source, and each was in force in the same field on a parcel that its own replaced.
That it names all of its sources isn't proved.

It's checked that a copy has the value of its sources, and that a sum is the total of those that it
names. It's also checked that an entry only ends while its parcel is current, and that an operation is
closed once and never rewritten.

The function that shows an item of a chain of title is proved to give the owners on record for that
step. Which steps are in a chain, their order, and following an entry's trace are only tested.

### Fields and entries

It's proved of every route that a field with entries keeps its behaviors, and that a must-match field
that's new, or has a new meaning, has `every_piece` or `ask`. What counts as a new meaning is only tested.

The function that splits an entry is proved to put each piece less than one unit of the last decimal
place from its exact share by area, and to make equal parts differ by at most one unit. It accepts stated
parts just when they add up, and a `one_piece` answer just when it gives one piece the entry, unchanged.
Each piece then gets what the answer said. It's only tested that the right piece's area is used for its
share, and which piece gets a leftover unit.

The function that joins a field is proved to refuse a must-match field just when the parcels differ in
it, and otherwise to keep their value. It only refuses a sum that has over 15 digits, and with `keep_all`
it makes copies of one entry one again. `ask` in a merger is only tested.

The function that releases a burden is proved to end just the copies that were asked for, and to change
no other entry. It doesn't refuse a burden that's in force, though the store may, if the change is too
large.

It's checked that `one_piece`, `every_piece`, `keep_all`, `must_match` and `drop` hand entries on as the
tables under Fields say, and that a parcel has one entry in a field unless that's `keep_all`. It's also
checked that a release ends one burden, on one parcel or on all, and does nothing else.

### Owners

The proofs and the checks tell owners apart by their ids alone. It's only tested which ids are well
formed, which are only punctuation, and which spellings are one owner's. The part on earlier releases
gives the cases in which old data gets less than this.

It's proved of every route that a correction changes no share, and changes just one listed owner, from
the id and name in `was` to those in `now`. It's also proved that no new transfer or operation is of a
parcel that lists two punctuation-only ids that would count as one.

Four more things are proved of functions:

- A list of owners is accepted just when its shares add up to exactly one, each id is well formed, and
  no two are the same owner's.
- After a transfer, each owner has exactly what they had, less what they gave and plus what they
  received. The owners' order and names, and that shares are in lowest terms, are only tested.
- A correction changes the listing that its `owner` names. That gets the id or the name that was sent,
  and keeps whichever wasn't. It never makes one owner of two.
- An operation is refused if someone who isn't among its `givers` would lose land by it, both when it's
  submitted and in a second check after a correction. Noticing that it needs the second is only tested.

It's checked that a parcel's shares add up to one, and that no id is on it twice in the same spelling. In
a new registration or operation, each id has to be well formed, and none may be there twice in any
spelling. A transfer has to change each share by just what it lists, and can't be of a held parcel. A
correction can't give one owner another's id. Nobody but a giver may lose land by a new operation, which
is checked again on completing it if one of its parcels has been corrected.

It's only tested that a good transfer, correction or list of givers is accepted, that completing an
operation undoes no correction, and what a search by owner finds.

### Everything else

It's checked that only an administrator changes fields, and only a registrar the register. The function
that ranks a new administrator is proved to go above every rank that it's given. It's only tested that
it's given all of them, and that a lower rank can't disable a higher.

Accounts, the limits, and reading answers, values and documents are only tested. So are what a pending
operation holds, when it's `blocked`, and that a new one asks nothing in vain.

The tests compare generated histories of entries, operations, transfers and corrections with plain
models. The histories of entries have every behavior, and up to five pieces or four joined parcels. Other
tests generate documents, ids and changes of administrators, or race registrars, crash the server and
fail its disk. Generated requests look for a broken rule or a panic. They can't make up a question's id,
so they only complete an operation with nothing left to ask, and another test tries answers of every
shape. The scripts in test/ open data from earlier releases, and reach all of the limits at once.

To run the proofs and all of the tests:

    stet prove --thorough
    stet test --thorough --scripts
