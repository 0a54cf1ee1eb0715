# Notes

## Open questions about the spec

- Should an id or a name block a pending operation if it isn't quite how the owner was when that was
  submitted? The ticket's two cases for `owner_corrected` leave out an earlier name that's listed under
  the corrected id, and an id or a name that the owner only had between two corrections. Completing it
  would bring those back, against rule 19, so today they block it too. There are two exceptions. An
  in-between id only counts with that owner's exact name, since it may be a spare one that's really a
  buyer's. And an owner who has been corrected back blocks nothing, as the ticket says.

## Rules that must always hold

1. No land is gained or lost. The areas before and after a division or a merger add up exactly.
2. No divisible amount is gained or lost, down to its last decimal place.
3. A burden that follows the land is on every descendant until it's formally released. A release
   ends only the burden that it names, and no operation puts one on land that didn't have it.
4. Parcels that disagree on a must-match field are never joined.
5. The same land is never divided or joined twice.
6. The record is never rewritten, so every entry can be traced to its origin. An entry's sources
   are in its own field, and were in force on the parcels that its own parcel replaced.
7. Only an administrator defines fields, and only a registrar changes the register.
8. Each of a parcel's owners has one share, and the shares add up to exactly one. No new parcel
   lists one owner twice, however the id is punctuated, unless its operation was already pending
   under an earlier release that allowed that. No correction makes one owner of two.
9. An entry that isn't a burden is handed on as its field says too. A well goes to just one piece,
   and a joined parcel keeps every well, and the value that its parcels had to match on.
10. A parcel holds one entry in a field, and a new one replaces it, unless the field is `keep_all`.
11. An administrator can never shut out one who was added later, and a disabled one can do nothing.
12. A pending operation's `blocked` is null just when it can be completed, but for the gap at 2 MB
    that's described below, which the owner has accepted.
13. Nobody loses land by a new transfer or operation unless it names them as a giver. An owner's land
    is the exact sum of area times share. That goes by the ids as they are when it's completed.
14. After a transfer the shares add up to exactly one, and no bystander's has changed.
15. A chain of title is never rewritten, and its first item has the parcel's owners.
16. A correction changes no share, and no other owner.
17. Every correction is in the chain of title of its parcel and of each descendant, and earlier items
    still show what they showed.
18. No new transfer or operation treats two punctuation-only listings on a parcel as one person's.
19. Completing a pending operation never brings back an id or a name that was corrected while it
    waited, other than an id's spelling. The open question above has the two edges of that.
20. A must-match field never loses its value in a division, unless a registrar's answer says so, or
    an earlier release saved it with `on_split` `drop` or `one_piece`.
21. A search never says that a malformed id owns nothing.

## Other rules

- A parcel's number is chosen by the registrar, has capital letters, digits and hyphens, and is never
  used again. A parcel's area never changes, and its owners only change by a transfer or a correction.
- A transfer moves exact shares of the whole parcel, and leaves its entries as they are. Owners keep
  their order, saved id and name. One with nothing left is removed, and new ones go last, as sent.
- A share that a transfer changes is put in lowest terms, and a bystander's stays as it was written.
  If a denominator would then pass 18446744073709551615, it's refused, and nothing is rounded.
- A transfer's lists have equal totals, and nobody is in them twice. It's refused for the first giver
  who isn't an owner or gives more than they hold, and then for too many owners or too fine a share.
- Anyone who'd have less land after a division or a merger has to be among its `givers`. Each giver is
  listed once and owns part of an old parcel, but needn't lose anything. A stranger among them is
  refused before an owner who's missing from them. That owner's land is given in m² to two places if
  that's exact, and otherwise as a fraction.
- An operation that was submitted before there were givers shows `givers` null, and can be completed
  whoever loses land by it. A new one may leave `givers` out, but can't send null.
- A giver's id needn't be well formed, though a receiver's does. So an owner whose id is malformed has
  to be a giver when their parcel is divided or joined.
- Someone who's listed twice on an old parcel holds the sum, and its next transfer joins those
  listings in the first one's place, even if they take no part in it.
- A parcel is `owners_unidentified` if two of its ids have no letter or digit, in any alphabet, and
  would count as one owner's, as "-" and "..." would, or "?" and "?.". "-" and "?" are two owners.
  That's refused after `retired` and `held`, and before any other 409 about owners.
- A correction changes the id, the name or both of one owner, on one current parcel, which may be
  held. They keep their place, their share, and whichever value isn't sent or is null. It's recorded
  even if nothing differs, and leaves the parcel's entries as they are.
- A correction's `owner` needn't be well formed. It finds the listing that's spelled exactly so, or if
  there's none, that person's first. A `new_id` has to be well formed. It's refused if it's another
  owner's on that parcel, since joining two owners takes a transfer, or if it's spelled just like
  another listing of the same person.
- A search by owner lists only current parcels. It shows a share as the parcel does, or the sum of
  several listings in lowest terms. An empty `owner` is a malformed id, and counts as a spelling of
  the old ids that are only spaces, dots and hyphens.
- A chain of title has an item for the making of the parcel and of each ancestor, and for each of
  their transfers and corrections. Each comes before those that it rests on, but separate branches
  aren't sorted by date. A page of very large items ends before its `limit`.
- A share that's sent as "1" is shown as "1/1", also in a transfer's `from` and `to`.
- A `document` that's sent needs a letter from A to Z, in either case, or a digit from 0 to 9. Any
  other characters may stand beside those.
- An owner's id that's sent has only letters from A to Z, digits, spaces, dots and hyphens, and at
  least one letter or digit. Two are one owner if they're equal without their spaces, dots and
  hyphens, ignoring case. Leading zeros count. They're saved as they were sent.
- A document or an id that's already saved stays, even if it would now be refused. Its parcel can
  be read, divided and joined, and its pending operation completed or withdrawn.
- A parcel that has been divided or joined is only history. Nothing can be written or ended on it.
- A value that a registrar records is an origin, even if it replaces another.
- Units that are left over from sharing an amount go to the pieces that lost most by rounding down,
  and to the earlier piece in a tie.
- Amounts can't be negative, and one with more places than its field has is refused, not rounded.
- If only some of a merger's parcels have a divisible amount, the new one gets the sum of those.
- Must-match texts are compared exactly, so a `choice` suits such a field best. Having no value is a
  disagreement, so a parcel that has a district can't be joined with one that has none.
- A field in which none of the old parcels has an entry is skipped, and nothing is asked about it.
- A pending operation holds its old parcels against transfers and other operations, and reserves its
  new numbers. Any registrar may answer it or withdraw it.
- Entries can still be written on a held parcel. The operation uses them as they are when it's
  completed, and an answer about an entry that has since changed is refused.
- If such entries take a pending operation past a limit, or make its parcels disagree on a must-match
  field, answers are refused until that's mended or it's withdrawn. A merger that would have to read
  too many entries shows no questions meanwhile.
- Such an operation's `blocked` is the error that it would get if it were submitted now, leaving
  aside its own hold, and its document and its lists of owners and givers, which were accepted. It goes
  back to null once the entries are mended, and is null for a closed operation. Nothing is withdrawn
  automatically.
- A correction doesn't change a pending operation, whose new parcels get the ids and names that were
  submitted. If someone who isn't among its `givers` would now lose land by it, answers are refused,
  and `blocked` is `owner_loses_land` unless entries block it too. That lasts until it's withdrawn or
  the id is corrected back. That holds even if the old id is among its `givers`. A giver who no longer
  owns any of the land isn't refused as a stranger.
- `owner_corrected` comes after every other reason for `blocked`. It goes listing by listing, so an
  owner who's corrected on just one of a merger's parcels blocks it.
- For an operation that an earlier release left pending, a correction counts as made while it waited
  if its time, or that of one before it since the parcel's last transfer, isn't before the operation's.
- All of an operation's questions are answered in one request. If they've all gone, empty `answers`
  complete it.
- A new operation is refused if no answers could complete it: if they'd all pass a limit below, or
  not fit in one request. For that and for `blocked`, each stated amount is sized as if it went whole
  to one piece. Answers that only fit by saving a digit, as in "9" and "1" for "10", aren't foreseen.
- A registrar releases a burden by citing a document, either from one parcel or from every parcel
  that it has reached.
- A parcel that was released from a burden gets it again if it's joined with land that still has it.
- A field that has ever had an entry can only be relabeled, or given more choices. For
  another behavior, the administrator defines a new field.
- That goes for an old must-match field with `drop` or `one_piece` too. While it has no entries, it can
  also be removed or given behaviors that go together, and any other change is `behaviors_conflict`.
- An administrator chooses a member's first password, so the member should change it. There's no
  reset.
- Only starting the server with a new `ADMIN_NAME` adds an administrator. Starting it with an old one
  changes nobody's standing, and enables nobody.
- An administrator may disable and enable any who was added before them. For themselves, or one who
  was added later, it's 403 `outranked`. Those who were saved before administrators were ranked are
  each other's equals, and every later one outranks them.
- Members whom a disabled administrator added are left as they are.
- A repeated `Idempotency-Key` gets the first reply for a day. If that reply was very large, as for a
  division that fills a request, the repeat gets 409 `already_done`.
- A request has at most 2 MB. There are at most 500 fields, 2,000 choices in a field, 500 owners and
  1,000 entries in force on a parcel, and 500 pieces or joined parcels in an operation, which may read
  or write 10,000 entries. An area or an amount has at most 15 digits, a text value 1,000 bytes, and a
  label, a name, an id or a document 200. A transfer has 1 to 500 givers, and 1 to 500 receivers.
- A release from everywhere is one change. If the burden is on too many parcels for that, which takes
  tens of thousands, it's refused whole, and some have to be released one by one first.
