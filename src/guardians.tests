import keys { KeyChecks }
import server/scenarios
import ./district { admin, ask_for_code, enroll, fake_keys, link_parent, listed, with_server }

with scenarios, Keys, KeyChecks = fake_keys()

test "an address is one parent, however it's capitalized, and can be taken off one child" {
  with_server(() => {
    (ann, bo) = (enroll("ann"), enroll("bo"))
    pat = link_parent(ann, "Pat@Example.com").int_at("id")
    expect link_parent(ann, "pat@example.com").int_at("id") == pat
    expect link_parent(bo, "PAT@example.com").int_at("id") == pat
    expect link_parent(ann, "pat").text_at("field") == "email"
    expect link_parent(99, "pat@example.com").status() == 404

    expect admin().delete("/students/{bo}/parents/{pat}").status() == 204
    expect listed(admin().get("/students/{ann}/parents"), "email") == "pat@example.com"
    expect listed(admin().get("/students/{bo}/parents"), "email") == ""
  })
}

test "an address that no code can be mailed to isn't listed" {
  with_server(() => {
    ann = enroll("ann")
    for email in ["pat@gmail", "pat@[127.0.0.1]"] {
      expect ask_for_code(email).status() == 400
      expect link_parent(ann, email).status() == 400
    }

    expect listed(admin().get("/students/{ann}/parents"), "email") == ""
  })
}
