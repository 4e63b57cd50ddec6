import json
import keys { KeyChecks }
import server/scenarios
import ./district {
  admin, ann_in_september, bad_field, cells_of, conflict, enroll, fake_keys, listed, mandate,
  open_school, with_server,
}

with scenarios, Keys, KeyChecks = fake_keys()

test "a student's details can be corrected, but no two share a number" {
  with_server(() => {
    (ann, _) = (enroll("ann"), enroll("bo"))
    taken = `{"number":"no-bo","name":"Ann"}`
    expect admin().post("/students", taken).text_at("code") == "number_taken"
    expect admin().put("/students/{ann}", taken).status() == 409
    expect admin().put("/students/99", taken).status() == 404

    expect admin().put("/students/{ann}", `{"number":"007","name":"Ann"}`).status() == 200
    expect admin().get("/students").json_at("items.0") == `{"id":1,"number":"007","name":"Ann"}`
  })
}

test "a stray space can't enroll a child twice" {
  with_server(() => {
    ann = ann_in_september(open_school("Elm"))
    for body in [`{"number":"1001 ","name":"Ann"}`, `{"number":" 1002","name":"Bo"}`] {
      expect bad_field(admin().post("/students", body)) == "number"
    }

    corrected = admin().put("/students/{ann}", `{"number":"1001\u00a0","name":"Ann"}`)
    expect bad_field(corrected) == "number"

    // A child's name isn't what they're known by, so it's taken as it's written.
    expect admin().post("/students", `{"number":"001001","name":" Bo "}`).status() == 201
    expect listed(admin().get("/students"), "number") == "1001 001001"
  })
}

test "a student who doesn't exist has no mandates and no parents" {
  with_server(() => {
    _ = ann_in_september(open_school("Elm"), last_week: "2026-09-14")
    for path in ["/students/999/mandates", "/students/999/parents"] {
      reply = admin().get(path)
      expect reply.status() == 200 and listed(reply, "id") == ""
    }
  })
}

// ## Student numbers

fn details(number: Str, name: Str = "Ann") -> Text {
  json.object().put("number", number).put("name", name).finish()
}

// Gives the student a short week at that school, and returns their number and name as the
// state's program reads them.
fn as_reported(student_id: Int, school_id: Int) -> List<Text> {
  expect mandate(student_id, school_id, 60, "speech", "2026-09-07", "2026-09-07").status() == 201
  copy cells_of(admin().get("/shortfalls.csv?student_id={student_id}"))[1][2..4]
}

test "numbers that differ only in case are different students'" {
  with_server(() => {
    for number in ["a1", "A1"] {
      expect admin().post("/students", details(number)).status() == 201
    }

    expect conflict(admin().post("/students", details("a1"))) == "number_taken"
  })
}

test "a number that the report would change, or that hides a character, is refused" {
  with_server(() => {
    ann = admin().post("/students", details("2001")).int_at("id")
    for number in [
      "'007",
      "-A12",
      "=1+1",
      "12,34",
      "\u{feff}2001",
      "2001\u{200b}",
      "20\u{a0}01",
      "20\t01",
    ] {
      expect bad_field(admin().post("/students", details(number))) == "number"
      expect bad_field(admin().put("/students/{ann}", details(number))) == "number"
    }

    expect listed(admin().get("/students"), "number") == "2001"
  })
}

test "a number has 1 to 200 characters and is reported as entered, but a name's formula is marked" {
  with_server(() => {
    elm = open_school("Elm")
    numbers: List<Text> = ["007", "A-12", "2026/14.b_2", "12 345", "1E5", "9".repeat(200)]
    for number in numbers {
      id = admin().post("/students", details(number, "=1+1")).int_at("id")
      expect as_reported(id, elm) == [number, "'=1+1"]
    }

    for number in ["", "9".repeat(201)] {
      expect bad_field(admin().post("/students", details(number))) == "number"
    }
  })
}

// Text that's drawn freely is nearly always refused, so these are mostly of likely characters.
const likely: Str = "'-./_ =+@,AEez"

type LikelyAt = Int where 0 <= it < likely.size
type Digit = Int where 0 <= it <= 9
type Piece = digit(Digit) | likely(LikelyAt) | odd(Char)
type Pieces = List<Piece> where 1 <= it.size <= 5
type Numbers = List<Pieces> where 50 <= it.size <= 80

fn Piece.text(self) -> Text {
  match self {
    :likely(at) => "{Char(likely[at])}"
    :digit(digit) => "{digit}"
    :odd(odd) => "{odd}"
  }
}

// The row's other cells are formulas, in case a neighbor changes how a number is written.
test "any number that's accepted can be seen in full, and reaches the state as it was entered" (
  numbers: Numbers,
) {
  set_time_limit(5m)
  with_server(() => {
    elm = open_school("=Elm,")
    for pieces in numbers {
      number = pieces.map(piece => piece.text()).join("")
      reply = admin().post("/students", details(number, "-Ann"))
      if reply.status() == 201 {
        expect as_reported(reply.int_at("id"), elm)[0] == number
        expect number.trim() == number and number.bytes.all(byte => byte is ' '..='~')
      } else if reply.status() != 409 {
        expect bad_field(reply) == "number"
      }
    }
  })
}

const letters_and_digits: Str = "ABCDEFGHIJKLMNOPQRSTUVWXYZabcdefghijklmnopqrstuvwxyz0123456789"

test "each character is accepted just where a number may have it, and is then reported as it is" {
  set_time_limit(120s)
  with_server(() => {
    elm = open_school("Elm")
    ann = admin().post("/students", details("1001")).int_at("id")
    ascii = List.filled_by(128, byte => Char(u8(byte)))
    for char in ascii + "é٣１А\u{ad}\u{200d}\u{2010}\u{2060}\u{feff}".char_list() {
      for (number, others) in [("{char}1", ""), ("1{char}1", "-./_ "), ("1{char}", "-./_")] {
        reply = admin().put("/students/{ann}", details(number))
        if "{letters_and_digits}{others}".contains("{char}") {
          expect reply.status() == 200 and as_reported(ann, elm)[0] == number
        } else {
          expect bad_field(reply) == "number"
        }
      }
    }
  })
}
