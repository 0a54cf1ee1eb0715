// Takes generated histories through the server, and through a plain model of the spec.
import server/scenarios { Reply }
import ./office { Office, refusal, with_office }

type Pick = Int where 0 <= it <= 5
type Cents = Int where 0 <= it <= 99_999
type District = calca | urubamba

type Step =
  | register(District)
  | assess(Pick, Cents)
  | mortgage(Pick)
  | dig_well(Pick)
  | rezone(Pick, District)
  | divide(Pick, Pick, Pick)
  | merge(Pick, Pick)
  | release_here(Pick)
  | release_everywhere(Pick)

// `mortgages` and `wells` have the ids under which those were first recorded.
data Plot {
  number: Text,
  area: Int,
  district: District,
  cents: Int = 0,
  mortgages: List<Text> = [],
  wells: List<Text> = [],
}

// The current parcels, newest first.
type Model { plots: List<Plot> = [], numbers_used: Int = 0 }

fn Model.new_number(edit self) -> Text {
  @numbers_used += 1
  "P{@numbers_used}"
}

fn Model.at(self, pick: Pick) -> Int { pick % @plots.size }

fn Model.take_step(edit self, office: Office, step: Step) {
  match step {
    :register(district) => {
      number = @new_number()
      expect office.register(number, "1000").status() == 201
      _ = office.record(number, "district", district.name)
      @plots.insert(0, Plot { number, area: 1000, district })
    }
    :assess(pick, cents) => {
      edit plot = @plots[@at(pick)]
      _ = office.record(plot.number, "value", "{cents / 100}.{(cents % 100).zero_pad(2)}")
      plot.cents = cents
    }
    :mortgage(pick) => {
      edit plot = @plots[@at(pick)]
      plot.mortgages.push(office.record(plot.number, "mortgage", "Agrobanco"))
    }
    :dig_well(pick) => {
      edit plot = @plots[@at(pick)]
      plot.wells.push(office.record(plot.number, "well", "A well"))
    }
    :rezone(pick, district) => {
      edit plot = @plots[@at(pick)]
      _ = office.record(plot.number, "district", district.name)
      plot.district = district
    }
    :divide(pick, sevenths, well_side) => @divide(office, @at(pick), sevenths + 1, well_side % 2)
    :merge(one, other) => @merge(office, @at(one), @at(other))
    :release_here(pick) => {
      edit plot = @plots[@at(pick)]
      original = plot.mortgages.pop() else return
      at = office.values(plot.number, "mortgage", "original").find(original) else panic("it's lost")
      expect office.release(office.values(plot.number, "mortgage", "id")[at], "this_parcel")
          .status()
        == 200
    }
    :release_everywhere(pick) => {
      original = @plots[@at(pick)].mortgages.pop() else return
      expect office.release(original, "everywhere").status() == 200
      for edit plot in @plots { plot.mortgages.retain(id => id != original) }
    }
  }
}

fn Model.divide(edit self, office: Office, at: Int, sevenths: Int, well_side: Int) {
  if @plots[at].area < 7 { return }
  whole = @plots.remove(at)
  first_area = whole.area * sevenths / 7

  // With two pieces, the first gets the nearest cent, and a half goes up.
  first_cents = (2 * whole.cents * first_area + whole.area) / (2 * whole.area)
  var pieces = [
    Plot { ..whole, number: @new_number(), area: first_area, cents: first_cents },
    Plot {
      ..whole,
      number: @new_number(),
      area: whole.area - first_area,
      cents: whole.cents - first_cents,
    },
  ]

  pieces[1 - well_side].wells.clear()
  areas = pieces.map(piece => "{piece.area}")
  reply = office.divide(whole.number, [(pieces[0].number, areas[0]), (pieces[1].number, areas[1])])
  expect reply.int_at("questions.size") == whole.wells.size
  if whole.wells.size > 0 {
    choice = "\{\"piece\":\"{pieces[well_side].number}\"}"
    expect office.answer(reply, whole.wells.map(_ => choice[..])).status() == 200
  }

  for piece in pieces { @plots.insert(0, piece) }
}

fn Model.merge(edit self, office: Office, one: Int, other: Int) {
  if one == other { return }
  (a, b) = (copy @plots[one], copy @plots[other])
  number = @new_number()
  reply = office.merge([a.number, b.number], number, "{a.area + b.area}")
  if a.district != b.district {
    expect refusal(reply) == "409 must_match"
    return
  }

  expect reply.status() == 201
  @plots.retain(plot => plot != a and plot != b)
  @plots.insert(0, Plot {
    number,
    area: a.area + b.area,
    district: a.district,
    cents: a.cents + b.cents,
    mortgages: Set.of(a.mortgages + b.mortgages).keys(),
    wells: a.wells + b.wells,
  })
}

fn Model.compare(self, office: Office) {
  listed = office.notary.get("/parcels?limit=200")
  current = List
    .filled_by(listed.int_at("items.size"), i => i)
    .filter(i => listed.json_at("items.{i}.is_current") == "true")
    .map(i => (listed.text_at("items.{i}.number"), listed.json_at("items.{i}.area")))
  expect current == @plots.map(plot => (plot.number, "{plot.area}.00")).sorted()

  for plot in @plots {
    assessed = office.values(plot.number, "value")
    expect assessed.size <= 1
    expect assessed.sum(text => text.replace(".", "").to_int() else panic("not an amount"))
      == plot.cents
    expect office.values(plot.number, "district") == [plot.district.name]
    expect office.values(plot.number, "mortgage", "original").sorted() == plot.mortgages.sorted()
    expect office.values(plot.number, "well", "original").sorted() == plot.wells.sorted()
  }
}

// A generated list is mostly too short to divide, join and release the same land.
type History = [Step; 30]

test "any history leaves the parcels as a plain model says" (history: History) with scenarios {
  set_time_limit(5m)
  with_office(office => {
    office.define_usual_fields()
    var model = Model {}
    opening: List<Step> = [:register(:calca), :assess(0, 10_001), :mortgage(0), :divide(0, 2, 0)]
    for step in opening { model.take_step(office, step) }
    for step in history { model.take_step(office, step) }
    model.compare(office)
  })
}
