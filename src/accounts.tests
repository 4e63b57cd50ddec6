import keys { KeyChecks }
import server/scenarios
import ./district { admin, fake_keys, hire, with_server, with_token }

with scenarios, Keys, KeyChecks = fake_keys()

test "a token works until it's replaced or revoked" {
  with_server(() => {
    tess = hire("tess", "therapist")
    id = admin().get("/accounts").int_at("items.0.id")
    expect tess.get("/schools").status() == 200

    again = with_token("tess", admin().post("/accounts/{id}/token", "").text_at("token"))
    expect tess.get("/schools").status() == 401 and again.get("/schools").status() == 200

    expect admin().delete("/accounts/{id}/token").status() == 204
    expect again.get("/schools").status() == 401
  })
}

test "only the admin manages accounts, and no stored token is an admin's" {
  with_server(() => {
    cora = hire("cora", "coordinator")
    expect cora.post("/accounts", `{"name":"Al","role":"therapist"}`).status() == 403
    expect cora.post("/accounts/2/token", "").status() == 403
    expect admin().post("/accounts", `{"name":"Al","role":"admin"}`).status() == 400
    expect admin().post("/accounts/1/token", "").status() == 404
  })
}

test "a coordinator adds a school, and a therapist only reads it" {
  with_server(() => {
    (cora, tess) = (hire("cora", "coordinator"), hire("tess", "therapist"))
    expect tess.post("/schools", `{"name":"Oak"}`).status() == 403
    expect cora.post("/schools", `{"name":"Elm"}`).status() == 201
    expect tess.get("/schools").text_at("items.0.name") == "Elm"
  })
}
