// Takes generated histories of transfers, corrections and operations through the server, and
// through a plain model. That counts each owner's land in whole square meters, so it needs no
// fractions, and it calls none of the server's code.
import json { Json }
import server/scenarios { Reply, kill, move_clock, start }
import ./deeds
import ./office { Office, blame, definition, refusal, shares, text, with_office }

type Pick = Int where 0 <= it <= 5
type Person = Int where 0 <= it <= 3
type Meters = Int where 1 <= it <= 12

// A slip moves a square meter of a new parcel from one of its owners to someone.
data Terms { slip: (Pick, Person)?, givers: [Person?; 2], waits: Bool }

type Step =
  | register(Person, Person)
  | transfer(Pick, Pick, Meters, Person, Person?)
  | join_in(Pick, Person, Meters, Person)  // The first owner sells out, and this one gives too.
  | correct(Pick, Pick, Person?)           // With no person, only the name is sent.
  | divide(Pick, [Meters; 4], Terms)
  | merge(Pick, Terms)
  | answer
  | withdraw
  | set_clock_back_and_restart

// `id` and `share` are as the register shows them. So is `name`, which starts as "Name" and the id.
data Stake { person: Int, land: Int, id: Text = "", name: Text = "", share: Text = "" }

// `title` has each item of the chain, and those that it rests on directly.
data Plot {
  number: Text,
  stakes: List<Stake>,
  title: Map<Text, List<Text>> = Map(),
  latest: Text = "",
}

fn Plot.area(self) -> Int { @stakes.sum(stake => stake.land) }
fn Plot.owners(self) -> Text { @stakes.map(stake => "{stake.id}={stake.share}").join(" ") }

fn Plot.add_land(edit self, person: Int, id: Str, land: Int) {
  if not @stakes.any(stake => stake.person == person) {
    @stakes.push(Stake { person, land: 0, id, name: "Name {id}" })
  }

  for edit stake in @stakes {
    if stake.person == person { stake.land += land }
  }

  @stakes.retain(stake => stake.land > 0)
}

fn Plot.add_item(edit self, kind: Str, rests_on: [Text]) {
  count = @title.count((item, _) => item.starts_with("{@number} ")) + 1
  @latest = "{@number} {count} {kind} {@owners()}"
  @title[@latest] = rests_on
}

fn land_in(plots: [Plot], person: Int) -> Int {
  plots.sum(plot => plot.stakes.sum(stake => if stake.person == person { stake.land } else { 0 }))
}

fn first_loser(sources: [Plot], results: [Plot], givers: [Person]) -> Stake? {
  stakes = sources.flat_map(source => source.stakes)
  copy stakes.first_where(stake => {
    not givers.has(stake.person) and land_in(results, stake.person) < land_in(sources, stake.person)
  })
}

// `found` is its sources as they were when it was submitted.
data Deal {
  found: List<Plot>,
  sources: List<Plot>,
  results: List<Plot>,
  givers: List<Person>,
  reply: Reply,
}

fn Deal.refusal(self) -> Text? {
  if first_loser(@sources, @results, @givers) is some(stake) {
    return "409 owner_loses_land {stake.id}"
  }

  (before, after) = (@found.flat_map(plot => plot.stakes), @sources.flat_map(plot => plot.stakes))
  for new in @results.flat_map(plot => plot.stakes) {
    for at, was in before {
      if new.person == was.person
          and (after[at].person != was.person
            or (new.name == was.name and after[at].name != was.name)) {
        return "409 owner_corrected {new.id}"
      }
    }
  }

  none
}

type Model {
  plots: List<Plot> = [],  // the current parcels, newest first
  retired: List<Plot> = [],
  pending: List<Deal> = [],
  count: Int = 0,
}

// Each call spells the id in the next of three ways.
fn Model.id(edit self, person: Int) -> Text {
  @count += 1
  ["ce{person}", "CE-{person}", "c.E{person}."][@count % 3]
}

fn Model.new_plot(edit self, lands: [(Int, Int)]) -> Plot {
  @count += 1
  var plot = Plot { number: "P{@count * 37 % 1000}", stakes: [] }
  for (person, land) in lands { plot.add_land(person, @id(person), land) }
  area = plot.area()
  for edit stake in plot.stakes { stake.share = "{stake.land}/{area}" }

  plot
}

fn Model.is_held(self, plot: Plot) -> Bool {
  @pending.any(deal => deal.sources.any(source => source.number == plot.number))
}

fn Model.take_step(edit self, office: Office, step: Step) {
  match step {
    :register(one, other) => {
      var plot = @new_plot([(one, 10), (other, 20)])
      office.register(deeds.plot(plot.number, "30", plot.owners()))
      plot.add_item("registration", [])
      @plots.insert(0, plot)
    }
    :transfer(pick, which, land, heir, other_heir) => {
      at = pick % @plots.size
      giver = @plots[at].stakes[which % @plots[at].stakes.size].person
      to: List<(Int, Int)> = if other_heir is some(other) and land > 1 {
        [(heir, 1), (other, land - 1)]
      } else {
        [(heir, land)]
      }

      @transfer(office, at, [(giver, land)], to)
    }
    :join_in(pick, person, land, buyer) => {
      at = pick % @plots.size
      first = copy @plots[at].stakes[0]
      @transfer(
        office,
        at,
        [(first.person, first.land), (person, land)],
        [(buyer, first.land + land)],
      )
    }
    :correct(pick, which, person) => @correct(office, pick % @plots.size, which, person)
    :divide(pick, cuts, terms) => {
      whole = copy @plots[pick % @plots.size]
      one = whole.stakes.map(stake => (stake.person, cuts[stake.person] % (stake.land + 1)))
      other = List.filled_by(one.size, i => (one[i].0, whole.stakes[i].land - one[i].1))
      if [one, other].any(lands => lands.sum(part => part.1) == 0) { return }
      @operate(office, [whole], [one, other], terms)
    }
    :merge(pick, terms) => if @plots.size > 1 {
      parts = [pick + 1, pick].map(at => copy @plots[at % @plots.size])
      lands = parts.flat_map(part => part.stakes.map(stake => (stake.person, stake.land)))
      @operate(office, parts, [lands.reversed()], terms)
    }
    :answer => if @pending.pop() is some(deal) {
      answer = "\{\"values\":\{{deal.results.map(new => "\"{new.number}\":null").join(",")}}}"
      asked = office.read_again(deal.reply)
      reply = office.answer(asked, List.filled(asked.int_at("questions.size"), answer[..]))
      if deal.refusal() is some(expected) {
        expect blame(reply) == expected
        expect asked.json_at("blocked") == reply.body
        @pending.insert(0, deal)
      } else {
        expect reply.status() == 200 and asked.json_at("blocked") == "null"
        @complete(deal)
      }
    }
    :withdraw => if @pending.pop() is some(deal) {
      expect office.withdraw(deal.reply).status() == 200
    }
    :set_clock_back_and_restart => {
      kill()
      move_clock(-1m)
      start([])
    }
  }
}

// `from` and `to` have people and square meters.
fn Model.transfer(edit self, office: Office, at: Int, from: [(Int, Int)], to: [(Int, Int)]) {
  var plot = copy @plots[at]
  area = plot.area()
  if (from + to).any(part => part.1 > area) { return }
  parties = (from + to).map(((person, land)) => Stake { person, land, id: @id(person) })
  listed = parties.map(party => "{party.id}={party.land}/{area}")
  reply = office.transfer(plot.number, listed[..from.size].join(" "), listed[from.size..].join(" "))

  if Set.of(parties.map(party => party.person)).size < parties.size {
    expect refusal(reply) == "400 repeated_owner"
  } else if @is_held(plot) {
    expect refusal(reply) == "409 held"
  } else if parties[..from.size].first_where(giver => giver.land > land_in([plot], giver.person))
      is some(giver) {
    code = if land_in([plot], giver.person) == 0 { "not_an_owner" } else { "share_too_large" }
    expect blame(reply) == "409 {code} {giver.id}"
  } else {
    for i, party in parties {
      plot.add_land(party.person, party.id, if i < from.size { -party.land } else { party.land })
    }

    for edit stake in plot.stakes {
      if not parties.any(party => party.person == stake.person) { continue }
      stake.share = "{stake.land / stake.land.gcd(area)}/{area / stake.land.gcd(area)}"
    }

    expect reply.status() == 201 and shares(reply, "owners") == plot.owners()
    plot.add_item("transfer", [plot.latest])
    @plots[at] = plot
  }
}

fn Model.correct(edit self, office: Office, at: Int, which: Int, new_person: Person?) {
  var plot = copy @plots[at]
  place = which % plot.stakes.size
  was = copy plot.stakes[place]
  person = new_person else was.person
  id = if new_person is none { was.id } else { @id(person) }
  new_id: Str? = if new_person is none { none } else { id }
  reply = office.correct(plot.number, @id(was.person), new_id, "A new name")
  if person != was.person and land_in([plot], person) > 0 {
    expect blame(reply) == "409 repeated_owner {id}"
    return
  }

  plot.stakes[place] = Stake { ..was, person, id, name: "A new name" }
  expect reply.status() == 201 and shares(reply, "owners") == plot.owners()
  expect reply.text_at("was.id") == was.id and reply.text_at("now.id") == id
  plot.add_item("correction", [plot.latest])
  for edit deal in @pending {
    for edit source in deal.sources {
      if source.number == plot.number { source = copy plot }
    }
  }

  @plots[at] = plot
}

fn Model.operate(
  edit self,
  office: Office,
  sources: [Plot],
  take lands: List<List<(Int, Int)>>,
  terms: Terms,
) {
  if terms.slip is some((which, person)) {
    losers = lands[0].filter(part => part.1 > 0)
    lands[0].append([(losers[which % losers.size].0, -1), (person, 1)])
  }

  results = lands.map(parts => @new_plot(parts))
  givers = Set.of(terms.givers.filter_map(giver => giver)).keys()
  ids = givers.map(giver => @id(giver))
  if terms.waits {
    _ = office.record(sources[0].number, "address", "Av. Sol {@count}")
  }

  plots = results.map(new => deeds.plot(new.number, "{new.area()}", new.owners()))
  reply = if sources is [whole] {
    office.divide(whole.number, plots, ids.join(" "))
  } else {
    office.merge(sources.map(part => part.number[..]), plots[0], ids.join(" "))
  }

  if sources.any(source => @is_held(source)) {
    expect refusal(reply) == "409 held"
  } else if givers.find_where(giver => land_in(sources, giver) == 0) is some(at) {
    expect blame(reply) == "409 not_an_owner {ids[at]}"
  } else if first_loser(sources, results, givers) is some(stake) {
    expect blame(reply) == "409 owner_loses_land {stake.id}"
  } else {
    expect reply.json_at("givers") == json.encode(ids)
    deal = Deal { found: sources, sources, results, givers, reply }
    if reply.status() == 202 { @pending.insert(0, deal) } else { @complete(deal) }
  }
}

fn Model.complete(edit self, deal: Deal) {
  @plots.retain(plot => not deal.sources.has(plot))
  @retired.extend(deal.sources)
  for new in deal.results {
    var plot = copy new
    for source in deal.sources {
      for item, earlier in source.title { plot.title[item] = earlier }
    }

    kind = if deal.sources.size == 1 { "division" } else { "merger" }
    plot.add_item(kind, deal.sources.map(source => source.latest))
    @plots.insert(0, plot)
  }
}

fn Model.compare(edit self, office: Office) {
  for person in 0..4 {
    held = @plots.sorted_by(plot => plot.number).filter_map(plot => {
      "{plot.number}={(try plot.stakes.first_where(stake => stake.person == person)).share}"
    })

    expect office.holdings_of(@id(person)) == held.join(" ")
  }

  for plot in @plots + @retired {
    expect office.owners_of(plot.number) == plot.owners()
    items = title_of(office, plot.number)
    expect items[0] == plot.latest and items.sorted() == plot.title.keys().sorted()
    for at, item in items {
      expect plot.title[item].all(earlier => items[at + 1..].has(earlier))
    }
  }
}

data Listed is Json { id: Text, share: Text }
data Item is Json { kind: Text, parcel: Text, owners: List<Listed> }

// Each item is written as `Plot.add_item` writes it.
fn title_of(office: Office, number: Str) -> List<Text> {
  var counts = Map<Text, Int>()
  oldest_first = office.chain_of(number, limit: 4).reversed().map(body => {
    item = json.decode<Item>(body)
    counts.increment(item.parcel)
    owners = item.owners.map(owner => "{owner.id}={owner.share}").join(" ")
    "{item.parcel} {counts[item.parcel]} {item.kind} {owners}"
  })

  oldest_first.reversed()
}

test "any history leaves the owners and their titles as a plain model says" (history: [Step; 40])
    with scenarios {
  set_time_limit(5m)
  with_office(office => {
    office.define("address", definition(text, "ask", "ask"))
    var model = Model {}
    for person in 0..2 { model.take_step(office, :register(person, person + 1)) }
    for step in history { model.take_step(office, step) }
    model.compare(office)
  })
}
