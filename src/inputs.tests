import json
import keys { KeyChecks }
import server/scenarios { Reply }
import ./district { admin, bad_field, enroll, fake_keys, post_school, with_server }

with scenarios, Keys, KeyChecks = fake_keys()

// Each character that Unicode calls white space.
const white_space: Str = "\t\n\u{b}\u{c}\r \u{85}\u{a0}\u{1680}\u{2000}\u{2001}\u{2002}\u{2003}\u{2004}\u{2005}\u{2006}\u{2007}\u{2008}\u{2009}\u{200a}\u{2028}\u{2029}\u{202f}\u{205f}\u{3000}"

// Tries it in each route that takes text which tells one record from another, and returns each
// reply with that text's field.
fn use_as_identifier(text: Str, student_id: Int) -> List<(Reply, Text)> {
  student = json.object().put("number", text).put("name", "Ann").finish()
  corrected = admin().put("/students/{student_id}", student)
  _ = admin().put("/students/{student_id}", `{"number":"1001","name":"Ann"}`)
  [
    (corrected, "number"),
    (admin().post("/students", student), "number"),
    (post_school(text), "name"),
  ]
}

test "white space is refused at either end, and inside a number unless it's a plain space" {
  with_server(() => {
    ann = enroll("ann")
    for space in white_space.chars {
      for text in ["{space}é1", "1é{space}", "{space}e1", "1e{space}"] {
        for (reply, field) in use_as_identifier(text, ann) { expect bad_field(reply) == field }
      }

      for (reply, field) in use_as_identifier("e{space}a", ann) {
        if field == "number" and space != ' ' {
          expect bad_field(reply) == field
        } else {
          expect reply.text_at(field) == "e{space}a"
        }
      }

      expect post_school("é{space}à").text_at("name") == "é{space}à"
    }
  })
}
