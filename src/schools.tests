import keys { KeyChecks }
import server/scenarios { anonymous }
import ./district { bad_field, post_school, fake_keys, with_server }

with scenarios, Keys, KeyChecks = fake_keys()

test "a school needs a name of its own, and a caller who is signed in" {
  with_server(() => {
    expect post_school("Elm").text_at("name") == "Elm"
    expect post_school("Elm").text_at("code") == "name_taken"
    expect post_school(" ").status() == 400
    expect anonymous().post("/schools", `{"name":"Oak"}`).status() == 401
  })
}

test "a stray space can't split a school in two" {
  with_server(() => {
    _ = post_school("Elm")
    expect bad_field(post_school("Elm ")) == "name"
    expect post_school("Elm Street").status() == 201
  })
}

test "a name that differs in case, or by an invisible character, is another school's" {
  with_server(() => {
    for name in ["Elm", "elm", "Elm\u{200b}"] { expect post_school(name).status() == 201 }
  })
}
