import json
import keys { KeyChecks }
import server/scenarios { Reply }
import ./district { admin, bad_field, enroll, fake_keys, post_school, with_server }

with scenarios, Keys, KeyChecks = fake_keys()

// Each character that Unicode calls white space.
const white_space: Str = "\t\n\u{b}\u{c}\r \u{85}\u{a0}\u{1680}\u{2000}\u{2001}\u{2002}\u{2003}\u{2004}\u{2005}\u{2006}\u{2007}\u{2008}\u{2009}\u{200a}\u{2028}\u{2029}\u{202f}\u{205f}\u{3000}"

fn at_either_end(space: Char) -> List<Text> { ["{space}é1", "1é{space}", "{space}e1", "1e{space}"] }

test "a school's name may have white space inside it, but not at either end" {
  with_server(() => {
    for space in white_space.chars {
      for name in at_either_end(space) { expect bad_field(post_school(name)) == "name" }
      for name in ["e{space}a", "é{space}à"] { expect post_school(name).text_at("name") == name }
    }
  })
}

// Returns the replies to giving a student this number, and then to enrolling another with it.
fn correct_and_enroll(student_id: Int, number: Str) -> List<Reply> {
  details = json.object().put("number", number).put("name", "Ann").finish()
  corrected = admin().put("/students/{student_id}", details)
  _ = admin().put("/students/{student_id}", `{"number":"1001","name":"Ann"}`)
  [corrected, admin().post("/students", details)]
}

test "the only white space that a student number may have is a plain space inside it" {
  with_server(() => {
    ann = enroll("ann")
    for reply in correct_and_enroll(ann, "e a") { expect reply.text_at("number") == "e a" }

    at_an_end = white_space.char_list().flat_map(at_either_end)
    inside = white_space.replace(" ", "").char_list().map(space => "e{space}a")
    for number in at_an_end + inside {
      for reply in correct_and_enroll(ann, number) { expect bad_field(reply) == "number" }
    }
  })
}
