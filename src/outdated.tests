// Takes generated corrections, before a division or a merger and while it waits, through the server
// and through a plain model. Ids and names are few, so that they're often swapped or put back.
import server/scenarios { kill, move_clock, start }
import ./deeds { Plot, owner, plot_of }
import ./office { Office, blame, definition, text, with_office }

type Person = Int where 0 <= it <= 3
type Name = Int where 0 <= it <= 2
type Place = Int where 0 <= it <= 3

data Listing { person: Person, name: Name }
data Fix { place: Place, person: Person?, name: Name?, is_clock_set_back: Bool }

// Places 0 and 1 are on parcel A, and 2 and 3 on E. One person is on both.
const registered: List<Listing> = [
  Listing { person: 0, name: 0 },
  Listing { person: 1, name: 1 },
  Listing { person: 1, name: 1 },
  Listing { person: 2, name: 0 },
]

fn parcel_at(place: Int) -> Str {
  if place < 2 { "A" } else { "E" }
}

// A seller has nearly all of it, so that whoever is on a new parcel gains land.
fn old_parcel(place: Int) -> Plot {
  small =
    registered[place..place + 2].map(one => owner("ce{one.person}", "1/100", "Name {one.name}"))
  plot_of(parcel_at(place), "100", small + [owner("seller", "98/100", "Name 0")])
}

// Its ids aren't spelled as the old parcels' are.
fn new_parcel(number: Str, area: Str, listings: [Listing]) -> Plot {
  share = "1/{listings.size}"
  plot_of(number, area, listings.map(one => owner("CE-{one.person}", share, "Name {one.name}")))
}

fn once_each(listings: [Listing]) -> List<Listing> {
  listings.group_by(one => one.person).map((_, theirs) => theirs[0])
}

fn apply(office: Office, edit owners: List<Listing>, fix: Fix) {
  if fix.is_clock_set_back {
    kill()
    move_clock(-1m)
    start([])
  }

  place = fix.place % owners.size
  was = owners[place]
  now = Listing { person: fix.person else was.person, name: fix.name else was.name }
  if now.person == owners[place ^ 1].person { return }
  reply = office.correct(parcel_at(place), "ce{was.person}", "c.e{now.person}", "Name {now.name}")
  expect reply.status() == 201
  owners[place] = now
}

// `history` has the old parcels' owners when it was submitted, and after each correction since.
fn refusal_for(history: [List<Listing>], listed: [Listing]) -> Text? {
  (first, last) = (history[0], history[history.size - 1])
  for now in last {
    if not (first + listed).any(other => other.person == now.person) {
      return "409 owner_loses_land c.e{now.person}"
    }
  }

  for new in listed {
    for place, was in first {
      if (new.person == was.person and last[place].person != was.person)
          or (new == was and last[place].name != was.name) {
        return "409 owner_corrected CE-{new.person}"
      }
    }

    if brings_back(history, new) { return "409 owner_corrected CE-{new.person}" }
  }

  none
}

// This is the harm. It's some owner as they were at any time while the operation waited, or that
// with just their id or just their name put right. One who has been corrected back has lost
// nothing.
fn brings_back(history: [List<Listing>], new: Listing) -> Bool {
  for place, now in history[history.size - 1] {
    if now == history[0][place] or now == new { continue }
    for was in history.map(owners => owners[place]) {
      if [was.person, now.person].has(new.person) and [was.name, now.name].has(new.name) {
        return true
      }
    }
  }

  false
}

test "a pending operation is blocked just while it would undo a correction" (
  is_merger: Bool,
  earlier: [Fix; 2],
  wanted: [Listing; 4],
  later: [Fix; 6],
) with scenarios {
  set_time_limit(5m)
  with_office(office => {
    office.define("address", definition(text, "ask", "ask"))
    for place in [0, 2] { office.register(old_parcel(place)) }
    _ = office.record("A", "address", "Av. Sol 100")
    var owners = copy registered[..if is_merger { 4 } else { 2 }]
    for fix in earlier { apply(office, edit owners, fix) }

    givers = Set.of(["seller"] + owners.map(one => "ce{one.person}")).keys().join(" ")
    (left, right) = (once_each(wanted[..2]), once_each(wanted[2..]))
    listed = if is_merger { once_each(wanted) } else { left + right }
    pending = if is_merger {
      office.merge(["A", "E"], new_parcel("D", "200", listed), givers)
    } else {
      office.divide("A", [new_parcel("B", "50", left), new_parcel("C", "50", right)], givers)
    }

    answer = if is_merger { `{"values":{"D":null}}` } else { `{"values":{"B":null,"C":null}}` }
    var history: List<List<Listing>> = [owners]
    for fix in later {
      apply(office, edit owners, fix)
      history.push(owners)
      blocked = office.read_again(pending).json_at("blocked")
      if refusal_for(history, listed) is some(expected) {
        refused = office.answer(pending, [answer])
        expect blocked == refused.body and blame(refused) == expected
      } else {
        expect blocked == "null"
      }
    }

    if refusal_for(history, listed) is none {
      expect office.answer(pending, [answer]).status() == 200
    }
  })
}
