# Reviews

## 2027-01-07, at 6933bee

**No bug was found.** Some cases that could hurt a user are listed below, for the owner to decide.

### What was tried

All of it was on the built server.
- Odd amounts, dates, areas, shares, names and queries, and misspelled or repeated JSON keys.
- The register's and the members' routes as a stranger and as each role. A repeated
  `Idempotency-Key`, also with another body and after a restart. Replacing an administrator.
- Six registrars at once, with four kills of the server. The 670 parcels and 446 operations were then
  checked by separate code for areas, amounts, burdens, givers, searches and chains of title. None of
  the 908 transfers and corrections that got 201 was lost.
- 3,000 divisions in a row of a parcel with 500 owners, a parcel with 200,000 ancestors, a merger of
  500 parcels with the finest shares, and one with 175,000 givers. No timed request took a second.
  A release from 100,000 parcels took 2 s, and one from 250,000 was refused whole, as NOTES.md allows.
- Data from earlier releases, a journal that's cut short or damaged, a second server on the same
  data, and README.md's example.

The gap at 2 MB in `blocked`, which the owner has accepted, wasn't tried.

### For the owner to decide

Each was seen, and none breaks the spec or a ticket as it's worded. The worst is first.

1. **After two ids are swapped, a pending division takes the wrong person's land.** A has a well, and
   is owned in halves by Ana as "2" and Luis as "1", which are each other's ids. A pending division
   gives one half to Eva and the other to "1", Luis, with the giver "2". The ids are swapped by three
   corrections, through a spare id. `blocked` is null, and the answer gets 200. Luis, who is now "2",
   has no land, and his piece is under Ana's id. Should any corrected id block an operation?
2. **A correction of one punctuation-only id can overwrite another person.** On test/old_titles' V,
   `owner` "...", `new_id` "22222222", `new_name` "María Soto" gets 201, and replaces "-", Juan Rojas.
   María is then listed twice, and Juan not at all. README.md warns of it, and it can be corrected
   back. Should an exact spelling be preferred to the first listing?
3. **Until those ids are corrected, a sale removes a bystander.** On W, Ana transfers her half to Eva.
   Juan then has 1/2, and María is gone, with no warning in the reply. On V, "..." can sell both their
   quarters. README.md warns of the first. Should such a transfer be refused?
4. **Completing a pending operation can undo a correction, with no warning.** "Luis Mamami" is
   corrected to "Luis Mamani" on a held parcel. `blocked` is null, and his piece says "Luis Mamami".
   If the operation is from before there were givers, as Z's is, that goes for an id too: after it,
   a search for the corrected id finds nothing. Should the registrar be told?
5. **Any other pending operation is blocked if a corrected id would lose land,** even with the old id
   among its `givers`. It has to be withdrawn and sent again. This is NOTES.md's first open question.
6. **Someone who's listed twice can be left as two owners.** On X, Ana is "40123456" and "40.123.456".
   Correcting her id to "5" changes one half, and correcting the other to "5" is 409 `repeated_owner`.
   Joining them takes a sale that never happened. This is NOTES.md's second open question.
7. **A name that doesn't fit its id is never questioned.** A transfer to "Eva Huaman" under Ana's id
   gets 201, and adds the share to Ana's. A division that lists Ana's id as "Pedro" gets 201, and
   renames her on that piece without a correction.
8. **A name can be invisible.** A `new_name` of just U+3164, U+2800 or U+0000 gets 201, though U+200B
   is refused as blank. A mortgage's text can be U+3164 or U+0000 too. Documents were mended for this.
9. **A misspelled search lists every parcel.** `GET /parcels?ownr=1` gets 200 with all of them, which
   could pass for one person's. A misspelled key in a body is refused.

## 2027-01-07, a second review, at 391bac7

**No bug was found.** Four more cases are listed for the owner. The nine above weren't tried again.

### What was tried

All of it was on the built server, where the first review hadn't looked.
- Eight random histories, with 8,015 operations and every pair of behaviors defined. Each began on
  the release at 5e09ad5, went on under 05ab429 and ended on this one, with operations left pending
  between them. What was saved read the same after each upgrade. Separate code checked each completed
  operation's entries, down to the leftover unit and every source, and paged through 4,800 entries'
  traces, origins and copies. Answers were accepted just when `blocked` was null.
- Full memory, and a full disk by way of a limit on file size. A write that didn't fit was refused
  whole, and reads, logins, releases and withdrawals went on. With memory full, a new administrator
  could still be added and disable the old one.
- Twelve kills among the largest divisions and mergers, and four while the journal was being
  rewritten. Nothing that got 201 was lost, and no operation was half done.
- Traces, copies, searches and a release through 110 rounds of dividing land in 500 and rejoining it,
  a field with 1,874 choices, and 60 long reads at once. No timed request took half a second.
- Disabling a member whose request was half sent, changing a password, an `ADMIN_NAME` that's a
  registrar's, one `Idempotency-Key` on two paths, odd answers and encodings, and very long ids.
- The accepted gap at 2 MB. A division in 500 with 84 stated amounts of "10" is `blocked` with
  `too_many_questions`, though answers of 1,999,965 bytes complete it. That's as NOTES.md says.

### For the owner to decide

Each was seen, and none breaks the spec or a ticket as it's worded. The worst is first.

1. **A must-match field that's dropped on a split stops protecting the land.** A district with
   `on_split` `drop` and `on_merge` `must_match` is accepted. J in "Junin" and T in "Tarma" can't be
   joined, but once each is divided, joining all four pieces gets 201, with no question. The field
   can't be redefined by then. Should that pair of behaviors be refused?
2. **A search with a pasted character says that someone owns nothing.** Ana, "40123456", owns A.
   Searching for her id followed by U+200B or a newline, or with no-break spaces in it, gets 200 and
   an empty list. Should a malformed id that finds nothing be refused?
3. **A thief's member can pass for a real one.** Beside "rosa", an administrator can add "rоsa", with
   a Cyrillic U+043E, and what that member writes is `by` "rоsa". README.md's steps for a stolen
   password rely on the list of members, which doesn't say who added each, or who still has a first
   password. Should it?
4. **An ordinary restart logs that the administrator isn't working.** Start the server twice with
   README.md's command. The second start logs "WARNING: no working admin has the admin's name", and
   advises a new name, though that administrator works. The release at 5e09ad5 didn't. It's the same
   line as when a new `ADMIN_NAME` is a registrar's and nobody is added, so an operator learns to
   ignore the one warning that matters after a theft. Should it be kept for that case?
