// The bodies of the requests that register land, divide it, join it and change its owners.
// office.tests sends them.
//
// People are written as words, as in "40123456=1/3 H1=2/3". A share that's left out is the whole.
import json { Json, RawJson }

pub const ana = "40123456"
pub const luis = "40654321"
pub const mistyped = "40654312"  // Luis's id, with a slip
pub const eva = "70000001"
pub const ana_and_luis = "40123456=1/3 40654321=2/3"

// These hold any text, so that a test can send what the server has to refuse.
pub data Owner is Json { id: Text, name: Text, share: Text }
pub data Plot is Json { number: Text, area: RawJson, owners: List<Owner> }

// Unless a name is given, they're named after their id, as it's spelled here.
pub fn owner(id: Str, share: Str = "1", name: Str? = none) -> Owner {
  Owner { id, name: if name is some(given) { given } else { "Name {id}" }, share }
}

fn owners_in(words: Str) -> List<Owner> {
  words.words().map(word => {
    (id, share) = word.cut('=')
    owner(id, share else "1")
  })
}

pub fn plot(number: Str, area: Str, owners: Str = ana) -> Plot {
  plot_of(number, area, owners_in(owners))
}

// For owners who have names of their own, or ids that aren't one word.
pub fn plot_of(number: Str, area: Str, owners: [Owner]) -> Plot {
  Plot { number, area: RawJson.read_json(area) else panic("an area is a number"), owners }
}

pub fn registration(new: Plot) -> Text {
  json.object()
    .put("number", new.number)
    .put("area", new.area)
    .put("owners", new.owners)
    .put("document", "Title")
    .finish()
}

// This is none if there are no givers, so that the member is left out.
fn ids_in(givers: Str) -> List<Text>? {
  if givers.is_empty() { none } else { givers.words().map(id => Text(id)) }
}

data Division is Json { parcel: Text, pieces: List<Plot>, givers: List<Text>?, document: Text }

pub fn division(parcel: Str, pieces: [Plot], givers: Str = "") -> Text {
  json.encode(Division { parcel, pieces, givers: ids_in(givers), document: "Deed of division" })
}

data Merger is Json { parcels: List<Text>, into: Plot, givers: List<Text>?, document: Text }

pub fn merger(numbers: [Str], into: Plot, givers: Str = "") -> Text {
  parcels = numbers.map(number => Text(number))
  json.encode(Merger { parcels, into, givers: ids_in(givers), document: "Deed of merger" })
}

data Giver is Json { id: Text, share: Text }
data Sale is Json { from: List<Giver>, to: List<Owner>, document: Text }

pub fn sale(from: Str, to: Str) -> Text {
  givers = owners_in(from).map(giver => Giver { id: giver.id, share: giver.share })
  json.encode(Sale { from: givers, to: owners_in(to), document: "Deed of sale" })
}

// A value that's none is left out.
pub fn correction(owner_id: Str, new_id: Str? = none, new_name: Str? = none) -> Text {
  var body = json.object().put("owner", owner_id)
  if new_id is some(id) { body = body.put("new_id", id) }
  if new_name is some(name) { body = body.put("new_name", name) }
  body.put("document", "Deed of correction").finish()
}
