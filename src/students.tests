import keys { KeyChecks }
import server/scenarios
import ./district { admin, enroll, fake_keys, with_server }

with scenarios, Keys, KeyChecks = fake_keys()

test "a student's details can be corrected, but no two share a number" {
  with_server(() => {
    (ann, _) = (enroll("ann"), enroll("bo"))
    taken = `{"number":"no-bo","name":"Ann"}`
    expect admin().post("/students", taken).text_at("code") == "number_taken"
    expect admin().put("/students/{ann}", taken).status() == 409
    expect admin().put("/students/99", taken).status() == 404

    expect admin().put("/students/{ann}", `{"number":"007","name":"Ann"}`).status() == 200
    expect admin().get("/students").json_at("items.0") == `{"id":1,"number":"007","name":"Ann"}`
  })
}
