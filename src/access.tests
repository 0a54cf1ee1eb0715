// Which administrator may shut out which.
import json
import tasks
import server/scenarios { Reply, TestClient, anonymous, start }
import ./deeds { plot }
import ./office {
  Office, column, definition, hire, log_in, money, new_member, refusal, with_server,
}

with scenarios

fn start_with(name: Str) {
  start(["ADMIN_NAME={name}", "ADMIN_PASSWORD={name}'s long password"])
}

fn try_log_in(name: Str) -> Reply {
  login = json.object().put("name", name).put("password", "{name}'s long password").finish()
  anonymous().post("/login", login)
}

fn id_of(admin: TestClient, name: Str) -> Text {
  listed = admin.get("/members")
  column(listed, "items", "id")[column(listed, "items", "name").find(name) else panic("no {name}")]
}

fn try_to(admin: TestClient, action: Str, name: Str) -> Reply {
  admin.post("/members/{id_of(admin, name)}/{action}", "")
}

fn try_register(member: TestClient) -> Reply {
  Office { admin: member, registrar: member, notary: member }.try_register(plot("A", "1"))
}

test "whoever runs the server can replace an administrator" {
  with_server(() => {
    start_with("ana")
    ana = log_in("ana")
    rosa = hire(ana, "rosa", "registrar")
    start_with("berta")
    berta = log_in("berta")
    expect refusal(try_to(ana, "disable", "berta")) == "403 outranked"
    expect refusal(try_to(berta, "disable", "berta")) == "403 outranked"
    expect try_to(berta, "disable", "ana").status() == 204
    expect ana.get("/fields").status() == 401
    expect refusal(try_log_in("ana")) == "403 shut_out"
    expect try_register(rosa).status() == 201

    start_with("ana")
    expect refusal(try_log_in("ana")) == "403 shut_out"
    start_with("carla")
    carla = log_in("carla")
    expect try_to(carla, "disable", "berta").status() == 204
    expect try_to(carla, "enable", "ana").status() == 204
    expect ana.get("/fields").status() == 401

    returned = log_in("ana")
    expect returned.put("/fields/value", definition(money, "by_area", "sum")).status() == 201
    expect refusal(try_to(returned, "enable", "berta")) == "403 outranked"
    expect refusal(try_to(returned, "disable", "carla")) == "403 outranked"
    expect try_register(returned).status() == 403

    listed = carla.get("/members")
    expect column(listed, "items", "name") == ["admin", "ana", "rosa", "berta", "carla"]
    expect column(listed, "items", "role")
      == ["administrator", "administrator", "registrar", "administrator", "administrator"]
  })
}

test "a name that a member already has makes no administrator" {
  with_server(() => {
    admin = log_in("admin")
    rosa = hire(admin, "rosa", "registrar")
    start_with(each("rosa", "Rosa", "Admin"))
    expect rosa.get("/members").status() == 403
    expect column(admin.get("/members"), "items", "role") == ["administrator", "registrar"]
  })
}

type Name = admin | ana | berta | carla
type Step = restart(Name) | disable(by: Name, whom: Name) | enable(by: Name, whom: Name)

test "in any history, administrators only disable and enable earlier ones" (steps: [Step; 20]) {
  set_time_limit(5m)
  with_server(() => {
    var added: List<Name> = [:admin], disabled = Set<Name>()
    var ids = Map<Name, Text>(), sessions = Map<Name, TestClient>()
    sessions[:admin] = log_in("admin")
    ids[:admin] = id_of(sessions[:admin], "admin")
    for step in steps {
      (by, whom, action) = match step {
        :restart(name) => {
          start_with(name.name)
          if not added.has(name) {
            added.push(name)
            sessions[name] = log_in(name.name)
            ids[name] = id_of(sessions[name], name.name)
          }

          continue
        }
        :disable(by, whom) => (by, whom, "disable")
        :enable(by, whom) => (by, whom, "enable")
      }

      (some(by_at), some(whom_at)) = (added.find(by), added.find(whom)) else continue
      reply = sessions[by].post("/members/{ids[whom]}/{action}", "")
      if disabled.has(by) {
        expect reply.status() == 401
      } else if by_at <= whom_at {
        expect refusal(reply) == "403 outranked"
      } else {
        expect reply.status() == 204
        if action == "disable" {
          disabled.add(whom)
        } else if disabled.swap_remove(whom) {
          sessions[whom] = log_in(whom.name)
        }
      }
    }

    for name in added {
      expect sessions[name].get("/members").status() == if disabled.has(name) { 401 } else { 200 }
    }
  })
}

// Adding a member hashes a password first, so the thief's request can be under way for a while.
test "an administrator who races with their removal saves nothing after it" {
  with_server(() => {
    thief = log_in("admin")
    start_with("berta")
    berta = log_in("berta")
    (thief_id, berta_id) = (id_of(berta, "admin"), id_of(berta, "berta"))
    outcomes = simulate(only: [], () => tasks.map_index(3, i => match i {
      0 => thief.post("/members/{berta_id}/disable", "").status()
      1 => thief.post("/members", new_member("eve", "registrar")).status()
      else => {
        expect berta.post("/members/{thief_id}/disable", "").status() == 204
        berta.get("/members").int_at("items.size")
      }
    }))

    // The list that berta goes through has every member whom the thief will ever add.
    (counter, added, seen) = (outcomes[0], outcomes[1], outcomes[2])
    expect counter is 401 | 403 and added is 201 | 401 | 403
    expect seen == if added == 201 { 3 } else { 2 }
    expect berta.get("/members").int_at("items.size") == seen
    expect thief.get("/members").status() == 401
  })
}
