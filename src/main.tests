import server/scenarios { anonymous, kill, start }
import ./office { definition, log_in, money, refusal, text }

fn with_server(scene: fn()) { scenarios.run(main, settings: office.admin_settings, scene) }

test "an administrator defines a field, and it survives a crash" with scenarios {
  with_server(() => {
    admin = log_in("admin")
    value = definition(money, "by_area", "sum")
    expect anonymous().put("/fields/value", value).status() == 401
    expect admin.put("/fields/value", value).status() == 201

    kill()
    start([])
    expect admin.put("/fields/value", value).status() == 200
    expect refusal(admin.put("/fields/well", definition(text, "by_area", "sum")))
      == "400 behaviors_conflict"
  })
}
