import keys { KeyChecks }
import server/scenarios
import ./district { admin, ann_in_september, bad_field, enroll, listed, fake_keys, with_server }

with scenarios, Keys, KeyChecks = fake_keys()

test "a student's details can be corrected, but no two share a number" {
  with_server(() => {
    (ann, _) = (enroll("ann"), enroll("bo"))
    taken = `{"number":"no-bo","name":"Ann"}`
    expect admin().post("/students", taken).text_at("code") == "number_taken"
    expect admin().put("/students/{ann}", taken).status() == 409
    expect admin().put("/students/99", taken).status() == 404

    expect admin().put("/students/{ann}", `{"number":"007","name":"Ann"}`).status() == 200
    expect admin().get("/students").json_at("items.0") == `{"id":1,"number":"007","name":"Ann"}`
  })
}

test "a stray space can't enroll a child twice" {
  with_server(() => {
    ann = ann_in_september()
    for body in [`{"number":"1001 ","name":"Ann"}`, `{"number":" 1002","name":"Bo"}`] {
      expect bad_field(admin().post("/students", body)) == "number"
    }

    corrected = admin().put("/students/{ann}", `{"number":"1001\u00a0","name":"Ann"}`)
    expect bad_field(corrected) == "number"

    // A child's name isn't what they're known by, so it's taken as it's written.
    expect admin().post("/students", `{"number":"001001","name":" Bo "}`).status() == 201
    expect listed(admin().get("/students"), "number") == "1001 001001"
  })
}
