import server/scenarios { anonymous, kill, start }
import ./office { definition, hire, log_in, money, new_member, refusal, text, with_server }

test "an administrator defines a field, and it survives a crash" with scenarios {
  with_server(() => {
    admin = log_in("admin")
    value = definition(money, "by_area", "sum")
    expect anonymous().put("/fields/value", value).status() == 401
    expect admin.put("/fields/value", value).status() == 201

    kill()
    start([])
    expect admin.get("/fields").text_at("items.0.on_split") == "by_area"
    expect admin.put("/fields/value", value).status() == 200
    expect refusal(admin.put("/fields/well", definition(text, "by_area", "sum")))
      == "400 behaviors_conflict"
  })
}

test "only an administrator adds members and defines fields" with scenarios {
  with_server(() => {
    admin = log_in("admin")
    member = hire(admin, "rosa", each("registrar", "notary"))
    expect member.get("/fields").status() == 200
    expect member.put("/fields/value", definition(money, "by_area", "sum")).status() == 403
    expect member.post("/members", new_member("eve", "registrar")).status() == 403
    expect refusal(admin.post("/members", new_member("eve", "administrator"))) == "400 bad_role"
    expect refusal(admin.post("/members", new_member("rosa", "notary"))) == "409 taken"

    first = admin.get("/members?limit=1")
    second = admin.get("/members?limit=1&from={first.text_at("next")}")
    expect [first.text_at("items.0.name"), second.text_at("items.0.name")].sorted()
      == ["admin", "rosa"]
  })
}

test "a disabled member is shut out until they're enabled" with scenarios {
  with_server(() => {
    admin = log_in("admin")
    id = admin.post("/members", new_member("rosa", "registrar")).text_at("id")
    rosa = log_in("rosa")
    expect admin.post("/members/{id}/disable", "").status() == 204
    expect rosa.get("/fields").status() == 401
    expect admin.post("/members/{id}/enable", "").status() == 204
    expect log_in("rosa").get("/fields").status() == 200
  })
}

test "a member replaces the password that the administrator chose" with scenarios {
  with_server(() => {
    rosa = hire(log_in("admin"), "rosa", "registrar")
    change = `{"old_password":"rosa's long password","new_password":"only rosa knows it"}`
    expect rosa.post("/password", change).status() == 200
    expect anonymous().post("/login", `{"name":"rosa","password":"rosa's long password"}`).status()
      == 401
    expect anonymous().post("/login", `{"name":"rosa","password":"only rosa knows it"}`).status()
      == 200
  })
}
