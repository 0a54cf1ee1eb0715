# Notes

## Open questions about the spec

- **Must the owners of the new parcels be those of the old ones?** The spec only says that
  registrars submit owners' shares. A deed may divide and sell at once, so any owners are accepted,
  as long as each parcel's shares add up to exactly one.
- **Is "no value" a disagreement on a must-match field?** It's taken to be, since that's the safer
  reading. A parcel that has a district can't be joined with one that has none.
- **What if only some of the parcels in a merger have a divisible amount?** The new parcel gets the
  sum of the amounts that there are, so the total is the same before and after.
- **May a field's behavior change once parcels have entries in it?** It may not, since that would
  let a mortgage stop following the land without a release. The administrator defines a new field.
- **Who may release a burden, and from how much of the land?** A registrar may, by citing a
  document, either from one parcel or from every parcel that it has reached.

## Rules that must always hold

1. No land is gained or lost. The areas before and after a division or a merger add up exactly.
2. No divisible amount is gained or lost, down to its last decimal place.
3. A burden that follows the land is on every descendant until it's formally released.
4. Parcels that disagree on a must-match field are never joined.
5. The same land is never divided or joined twice.
6. The record is never rewritten, so every entry can be traced to its origin.
7. Only an administrator defines fields, and only a registrar changes the register.
