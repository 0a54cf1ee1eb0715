# Notes

There's no open question about the spec.

## Rules that must always hold

1. No land and no divisible amount is gained or lost. Each adds up exactly, to its last decimal place,
   before and after a division or a merger.
2. A burden that follows the land is on every descendant until it's formally released. A release
   ends only the burden that it names, and no operation puts one on land that didn't have it.
3. Parcels that disagree on a must-match field are never joined, and a joined parcel keeps the value
   that they agreed on. Such a field never loses its value in a division, unless a registrar's answer
   says so, or an earlier release saved it with `on_split` `drop` or `one_piece`.
4. Every other entry is handed on as its field says too. A well goes to just one piece, and a joined
   parcel keeps every well.
5. The same land is never divided or joined twice.
6. The record is never rewritten, so every entry can be traced to its origin. An entry's sources
   are in its own field, and were in force on the parcels that its own parcel replaced.
7. A parcel holds one entry in a field, and a new one replaces it, unless the field is `keep_all`.
8. Each of a parcel's owners has one share, and the shares add up to exactly one. No new parcel
   lists one owner twice, however the id is punctuated, unless its operation was already pending
   under an earlier release that allowed that.
9. Nobody loses land by a new transfer or operation unless it names them as a giver, and a transfer
   changes no bystander's share. An owner's land is the exact sum of area times share, and goes by
   the ids as they are when the operation is completed.
10. No new transfer or operation treats two punctuation-only listings on a parcel as one person's.
11. A correction changes no share and no other owner, and never makes one owner of two.
12. A chain of title is never rewritten, and its first item has the parcel's owners. Every transfer
    and correction is in the chain of its parcel and of each descendant.
13. Completing a pending operation never brings back an id or a name that was corrected while it
    waited, other than an id's spelling. That includes an earlier name under the corrected id, and an
    id or a name that the owner only had between two corrections. Such an id only counts together
    with that owner's exact name, since it may be a spare one that's really a buyer's. An owner who
    has been corrected back blocks nothing.
14. A pending operation's `blocked` is null just when it can be completed. The owner has accepted one
    gap, at a request's 2 MB: each stated amount is sized as if it went whole to one piece, so answers
    that only fit by saving a digit, as in "9" and "1" for "10", aren't foreseen.
15. A search never says that a malformed id owns nothing.
16. Only an administrator defines fields, and only a registrar changes the register.
17. An administrator can never shut out one who was added later, and a disabled one can do nothing.

## Other rules

### Parcels, fields and entries

- A parcel's number is chosen by the registrar, has capital letters, digits and hyphens, and is never
  used again. A parcel's area never changes.
- A parcel that has been divided or joined is only history. Nothing can be written or ended on it.
- A `document` that's sent needs a letter from A to Z, in either case, or a digit from 0 to 9. Any
  other characters may stand beside those.
- A field that has ever had an entry can only be relabeled, or given more choices. For another
  behavior, the administrator defines a new field.
- A value that a registrar records is an origin, even if it replaces another.
- Amounts can't be negative, and one with more places than its field has is refused, not rounded.
- A parcel that was released from a burden gets it again if it's joined with land that still has it.

### Divisions and mergers

- Units that are left over from sharing an amount go to the pieces that lost most by rounding down,
  and to the earlier piece in a tie.
- If only some of a merger's parcels have a divisible amount, the new one gets the sum of those.
- Must-match texts are compared exactly, so a `choice` suits such a field best. Having no value is a
  disagreement, so a parcel that has a district can't be joined with one that has none.
- A field in which none of the old parcels has an entry is skipped, and nothing is asked about it.
- Each giver is listed once and owns part of an old parcel, but needn't lose anything. `givers` may be
  left out, but can't be null. A stranger among them is refused before an owner who's missing from
  them. That owner's land is given in m² to two places if that's exact, and otherwise as a fraction.
- A new operation is refused if no answers could complete it, because they'd all pass a limit below
  or not fit in one request. That has the same gap as rule 14.

### Pending operations

- A pending operation reserves its new numbers. Any registrar may answer it or withdraw it, and
  nothing is withdrawn automatically.
- All of its questions are answered in one request. If they've all gone, empty `answers` complete it.
- It uses its parcels' entries as they are when it's completed, and an answer about an entry that has
  since changed is refused. A merger that would have to read too many entries shows no questions.
- `blocked` is null once an operation is closed. Until then it's the first of these that applies:
  1. The error that its parcels' entries would get it if it were submitted now, for a limit or a
     must-match field.
  2. `owner_loses_land`, even if the id from before the correction is among its `givers`. A giver who
     no longer owns any of the land isn't refused as a stranger.
  3. `owner_corrected`, which goes listing by listing, so an owner who's corrected on just one of a
     merger's parcels blocks it.

  The reply to an answer puts `owner_loses_land` before the entries. What's wrong with the answers
  themselves is only reported if no correction blocks the operation.

### Owners

- An owner's id that's sent has only letters from A to Z, digits, spaces, dots and hyphens, and at
  least one letter or digit. Two are one owner if they're equal without their spaces, dots and
  hyphens, ignoring case. Leading zeros count. They're saved as they were sent.
- A share that's sent as "1" is shown as "1/1", also in a transfer's `from` and `to`.
- A transfer leaves the parcel's entries as they are. Owners keep their order, saved id and name. One
  with nothing left is removed, and new ones go last, as sent. A share that changes is put in lowest
  terms, and a bystander's stays as it was written.
- A transfer is refused for the first giver who isn't an owner or gives more than they hold, and then
  for too many owners or too fine a share.
- A correction keeps whichever value isn't sent or is null, and leaves the parcel's entries as they
  are. It's recorded even if nothing differs. Its `new_id` has to be well formed.
- A search by owner shows a share as the parcel does.
- A chain of title doesn't sort separate branches by date. A page of very large items ends before its
  `limit`.

### Members

- An administrator chooses a member's first password, so the member should change it. There's no
  reset.
- Only starting the server with a new `ADMIN_NAME` adds an administrator. Starting it with an old one
  changes nobody's standing, and enables nobody.
- An administrator who disables or enables themselves, or one who was added later, gets 403
  `outranked`. Disabling one doesn't disable the members whom they added.

### Limits

- A request has at most 2 MB. There are at most 500 fields, 2,000 choices in a field, 500 owners and
  1,000 entries in force on a parcel, and 500 pieces or joined parcels in an operation, which may read
  or write 10,000 entries. An area or an amount has at most 15 digits, a text value 1,000 bytes, and a
  label, a name, an id or a document 200. A transfer has 1 to 500 givers, and 1 to 500 receivers.
- A release from everywhere is one change. If the burden is on too many parcels for that, it's refused
  whole, and some have to be released one by one first. A release from 100,000 parcels has worked, and
  one from 250,000 was refused.
- A repeated `Idempotency-Key` gets the first reply for a day. If that reply was very large, as for a
  division that fills a request, the repeat gets 409 `already_done`.
