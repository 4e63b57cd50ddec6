import keys { KeyChecks }
import server/scenarios
import ./district { admin, fake_keys, with_server }

with scenarios, Keys, KeyChecks = fake_keys()

test "a service is added once, and has one spelling" {
  with_server(() => {
    for _ in 0..2 { expect admin().put("/services/physical", "").status() == 204 }
    expect admin().put("/services/Speech", "").status() == 404
    expect admin().get("/services").json_at("items")
      == `[{"name":"occupational"},{"name":"physical"},{"name":"speech"}]`
  })
}
