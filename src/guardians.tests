import keys { KeyChecks }
import server/scenarios
import ./district {
  admin, ann_in_september, ask_for_code, confirmed_parent, enroll, fake_keys, link_parent, listed,
  mailed_code, open_school, send_code, with_server, with_token,
}

with scenarios, Keys, KeyChecks = fake_keys()

test "an address is one parent, however it's capitalized, and can be taken off one child" {
  with_server(() => {
    (ann, bo) = (enroll("ann"), enroll("bo"))
    pat = link_parent(ann, "Pat@Example.com").int_at("id")
    expect link_parent(ann, "pat@example.com").int_at("id") == pat
    expect link_parent(bo, "PAT@example.com").int_at("id") == pat
    expect link_parent(ann, "pat").text_at("field") == "email"
    expect link_parent(99, "pat@example.com").status() == 404

    expect admin().delete("/students/{bo}/parents/{pat}").status() == 204
    expect listed(admin().get("/students/{ann}/parents"), "email") == "pat@example.com"
    expect listed(admin().get("/students/{bo}/parents"), "email") == ""
  })
}

test "a parent who's taken off and listed again keeps their id and their token" {
  with_server(() => {
    ann = ann_in_september(open_school("Elm"), last_week: "2026-09-14")
    pat = confirmed_parent(ann, "pat")
    id = admin().get("/students/{ann}/parents").int_at("items.0.id")
    expect admin().delete("/students/{ann}/parents/{id}").status() == 204
    children = pat.get("/students")
    expect children.status() == 200 and listed(children, "name") == ""

    expect link_parent(ann, "pat@example.com").int_at("id") == id
    expect listed(pat.get("/students"), "name") == "Ann"
  })
}

test "an address that no code can be mailed to isn't listed" {
  with_server(() => {
    ann = enroll("ann")
    for email in ["pat@gmail", "pat@[127.0.0.1]"] {
      expect ask_for_code(email).status() == 400
      expect link_parent(ann, email).status() == 400
    }

    expect listed(admin().get("/students/{ann}/parents"), "email") == ""
  })
}

const pieces: List<Text> = ["Pat", "9", ".", ".com", "-", "_", "+", "'", "[127.0.0.1]", "é"]

// Each has one or two of the pieces on one side of its @, and is ordinary on the other.
fn odd_addresses() -> List<Text> {
  halves = pieces + pieces.flat_map(first => pieces.map(second => first + second))
  halves.flat_map(half => ["{half}@example.org", "sam@{half}"])
}

test "a coordinator can list just those addresses that a parent can sign in with" {
  set_time_limit(120s)
  with_server(() => {
    ann = enroll("ann")
    for email in odd_addresses() {
      if link_parent(ann, email).status() == 201 {
        parent = with_token("parent", send_code(email, mailed_code(email)).text_at("token"))
        expect listed(parent.get("/students"), "name") == "ann"
      } else {
        expect ask_for_code(email).status() == 400
      }
    }
  })
}
