// Joining, logging in, and giving out roles.
import json
import tasks
import server/scenarios { Reply, anonymous }
import ../samples
import ./api { put_program, refusal }
import ./observatory { crash_and_restart, log_in, sign_up, with_server }

// ## Names

fn join_as(name: Str) -> Reply {
  anonymous()
    .post("/join", json.object().put("name", name).put("password", "a long password").finish())
}

test "a stranger can't join under a member's name in another alphabet" with scenarios {
  with_server(() => {
    expect join_as("ann").status() == 200
    for name in ["\u{430}nn", "\u{ff41}nn", "José"] { expect join_as(name).status() == 400 }
    expect log_in("chair").get("/members").int_at("members.size") == 2
    expect join_as("Ann").status() == 409 and join_as("ann lee").status() == 200
  })
}

// The listed ones are spaces, an accent, and the Kelvin sign, whose lower case is an ASCII k.
test "a name with any character outside ASCII is refused, in JSON or a form" (drawn: Char)
    with scenarios {
  with_server(() => {
    for other in ["{drawn}"[..], "\u{a0}", "\u{3000}", "\u{301}", "\u{212a}"] {
      if other.bytes.is_ascii() { continue }
      for name in ["{other}im", "i{other}m", "im{other}"] {
        form = "name={name.percent_encode()}&password=a+long+password"
        expect refusal(join_as(name)) == "400 bad_name"
        expect refusal(anonymous().post("/join", form, :form)) == "400 bad_name"
      }
    }

    expect log_in("chair").get("/members").int_at("members.size") == 1
  })
}

test "ADMIN_NAME may be outside ASCII, and a member with such a name logs in" with scenarios {
  with_server(() => {
    crash_and_restart(["ADMIN_NAME=José", "ADMIN_PASSWORD=José password"])
    expect log_in("José").get("/members").text_at("members.1.name") == "José"
    expect refusal(join_as("José")) == "400 bad_name"
  })
}

// ## Roles

test "an admin appoints and dismisses operators, and nobody else does" with scenarios {
  with_server(() => {
    (admin, olga) = (log_in("chair"), sign_up("olga"))
    path = "/members/{olga.id}/operator"
    expect olga.client.put(path, "").status() == 403
    expect admin.put(path, "").status() == 204
    expect admin.get("/members").int_at("members.1.role") == 1

    expect olga.client.get("/nights").status() == 200
    expect olga.client.put(path, "").status() == 403
    expect olga.client.get("/members").status() == 403
    expect olga.client.delete(path).status() == 403
    expect put_program(olga.client, "giants", samples.program()).status() == 403

    expect admin.delete(path).status() == 204
    expect admin.get("/members").int_at("members.1.role") == 0
    expect olga.client.get("/nights").status() == 403
    expect admin.put("/members/nobody/operator", "").status() == 404
  })
}

test "an admin can't demote themselves" with scenarios {
  with_server(() => {
    admin = log_in("chair")
    path = "/members/{admin.get("/members").text_at("members.0.id")}/operator"
    expect admin.put(path, "").status() == 403 and admin.delete(path).status() == 403
  })
}

test "when two admins demote each other at once, one is left" with scenarios {
  with_server(() => {
    crash_and_restart(["ADMIN_NAME=deputy", "ADMIN_PASSWORD=deputy password"])
    admins = [log_in("chair"), log_in("deputy")]
    roster = admins[0].get("/members")
    statuses = simulate(only: [], () => tasks.map_index(2, i => {
      admins[i].delete("/members/{roster.text_at("members.{1 - i}.id")}/operator").status()
    }))

    expect statuses.sorted() == [204, 403]
    expect admins.count(it => it.get("/members").status() == 200) == 1
  })
}

test "an admin whose password has leaked is replaced as README.md says" with scenarios {
  with_server(() => {
    thief = log_in("chair")
    crash_and_restart(["ADMIN_NAME=deputy", "ADMIN_PASSWORD=deputy password"])
    deputy = log_in("deputy")
    chair = deputy.get("/members").text_at("members.0.id")
    expect deputy.delete("/members/{chair}/operator").status() == 204

    crash_and_restart()
    for client in [thief, log_in("chair")] {
      expect client.get("/members").status() == 403 and client.get("/nights").status() == 403
    }
  })
}
