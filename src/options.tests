import server/scenarios { anonymous }
import ./rollout { path }
import ./scenes { admin, client, with_server }

with scenarios

test "a misspelled option is refused by name, after the caller is checked" {
  with_server(() => {
    for (misspelled, name) in [
      (Text("{path}&matching=month"), "matching"),
      ("/faults?cod=P1", "cod"),
      ("/fleet?first_month=2026-02", "first_month"),
    ] {
      reply = admin().get(misspelled)
      expect reply.status() == 400 and reply.text_at("message").contains(name)
      expect anonymous().get(misspelled).status() == 401
    }

    expect client("supplier", "acme").get("/fleet?first_month=2026-02").status() == 403
  })
}

test "the fault list ignores match, and the health check ignores every option" {
  with_server(() => {
    for options in ["match=month", "match=week", "match=", "match=month&match=month"] {
      expect admin().get("/faults?{options}").status() == 200
    }

    expect anonymous().get("/healthz?x=1").status() == 200
  })
}
