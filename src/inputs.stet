// Inputs that several routes take.
import error
import smtp
import unicode
import server/account
import server/owned

pub type Name = Text
  where not it.is_blank() and it.char_count() <= 200,
    "must have 1 to 200 characters, and not be blank"

// A name that tells one record from another, where a stray space would make a second record.
pub type Identifier = Name where unicode.trim(it) == it, "can't begin or end with white space"

// It has nothing that can't be seen, and nothing that the CSV would mark as a formula. Stored
// numbers may be from before this rule, so they're read as Text.
pub type StudentNumber = Name
  where is_student_number(it),
    "must begin with an ASCII letter or digit, and have only those, - . / _ and inner spaces"

fn is_student_number(text: Str) -> Bool {
  text.get(0) is some('0'..='9' | 'A'..='Z' | 'a'..='z')
    and text.bytes.all(byte => byte.is_digit() or byte.is_letter() or "-./_ ".has(byte))
    and not text.ends_with(" ")
}

// It has one spelling, so that "Speech" and "speech" can't split a child's minutes between them.
pub type Service = Text
  where 1 <= it.size <= 60 and it.bytes.all(byte => byte is 'a'..='z' | '0'..='9' | '-'),
    "must be 1 to 60 lower-case letters, digits and hyphens"

// A list's `after` and `limit`, from the query string.
pub type Paging = owned.Wanted<200>

// Fails with 400, and names the field, unless `is_ok`.
pub fn check(field: Str, is_ok: Bool, take message: error.Sentence) {
  if not is_ok { fail error.with_field(error.bad_request(message), field) }
}

// Returns the address in lower case, which is how it's stored, and how its codes are checked.
pub fn email(given: Str) -> Text {
  // A code is only sent to an address that passes both. `parse` alone takes a domain with no dot.
  parsed = if account.is_email(given) { smtp.Address.parse(given) } else { none }
  error.check_field("email", parsed, "isn't an email address").as_str().lower_ascii()
}
