// Which listing a correction changes, with no server. title_routes.tests sends corrections to one.
import ./rows

fn label(text: Str) -> Label { Label.of(text) else panic("that isn't blank") }

// The owners after a correction, or else its refusal. A list is like "1:Ana=1/3 2:Luis=2/3".
fn outcome(owners: Str, owner: Label, new_id: Label? = none, new_name: Label? = none) -> Text {
  listed = owners.words().map(word => {
    (id, rest) = word.cut(':')
    (name, share) = (rest else panic("it has a name")).cut('=')
    Owner { ..rows.owner(label(id), share else panic("it has a share")), name: label(name) }
  })

  wanted = CorrectionRequest { owner, new_id, new_name }
  (after, _) = {
    check(wanted)
    correct(listed, wanted)
  } catch e {
    return "{e.status} {e.code} {error.field_of(e)}".trim()
  }

  after.map(one => "{one.id}:{one.name}={one.share}").join(" ")
}

const three = "a:Ana=2/8 b1:Luis=2/4 c:Eva=1/4"

test "an owner keeps their place, their share and the value that isn't sent" {
  expect outcome(three, "B-1", new_id: "B.2") == "a:Ana=2/8 B.2:Luis=2/4 c:Eva=1/4"
  expect outcome(three, "B-1", new_name: "Ana") == "a:Ana=2/8 b1:Ana=2/4 c:Eva=1/4"
  expect outcome(three, "b1", "B-1", "Luz") == "a:Ana=2/8 B-1:Luz=2/4 c:Eva=1/4"
  expect outcome(three, "b1", "b1", "Luis") == three
}

test "a correction needs an owner and a new value" {
  expect outcome(three, "B.2", "b1") == "409 not_an_owner B.2"
  expect outcome(three, "a") == "400"
}

test "the old id needn't be well formed, but a new one does" {
  expect outcome("4/1:Ana=1", "4/1", new_id: "41") == "41:Ana=1/1"
  expect outcome("4/1:Ana=1", "4/1", new_name: "Eva") == "4/1:Eva=1/1"
  expect outcome("4/1:Ana=1", "4/1", each("4/1", "-", "Ñ1")) == "400  new_id"
}

test "nobody gets another owner's id, in any spelling" {
  id: Label = each("a", "A.", "c", "-C")
  expect outcome(three, "b1", id) == "409 repeated_owner {id}"
}

const twice = "1.0:Ana=1/4 b:Luis=1/2 10:Ana=1/4"

test "the listing that's spelled as it was sent is corrected" {
  expect outcome("-:Juan=1/2 ...:Eva=1/2", "...", "7") == "-:Juan=1/2 7:Eva=1/2"
  expect outcome(twice, "10", new_name: "Eva") == "1.0:Ana=1/4 b:Luis=1/2 10:Eva=1/4"
  expect outcome(twice, "1.0", "10") == "409 repeated_owner 10"
  expect outcome(twice, "10", "1.0") == "409 repeated_owner 1.0"
}

test "any other spelling finds that person's first listing" {
  expect outcome(twice, "1-0", new_name: "Eva") == "1.0:Eva=1/4 b:Luis=1/2 10:Ana=1/4"
  for id in ["7", "1-0", "1.0"] {
    expect outcome(twice, "1-0", label(id)) == "{id}:Ana=1/4 b:Luis=1/2 10:Ana=1/4"
  }

  expect outcome("-:Juan=1/2 ...:Eva=1/2", "--", "7") == "7:Juan=1/2 ...:Eva=1/2"
}
