// A parent confirms their address with a mailed code, and gets a token for it.
import error
import json { Json }
import settings
import smtp
import server/auth
import server/db { Tx }
import server/email_codes
import server/http { Anyone, Request }
import server/jobs
import server/mail
import server/members_sql
import server/rate
import server/verbs { Verbs }
import ./access { SignedInParent }
import ./inputs

pub fn add_routes(edit router: http.Router<Text>) {
  router.write("POST /parents/code", request_code)
  router.change("POST /parents/token", confirm, key: :ignored)
  router.change("DELETE /parents/token", sign_out)
}

// The codes are in the library's own table, and none of its accounts are used.
const codes = members_sql.Accounts {}

const token_lifetime = 24h * 30

data CodeRequest is Json { email: Text }

// The reply is the same for every address, so that nobody can ask whose child gets therapy.
// `email_codes.request` limits the rate itself.
fn request_code(_: Anyone<http.NoLimit>, request: Request, given: CodeRequest) -> http.Response {
  email_codes.request(request, inputs.email(given.email), codes)
  http.empty(202)
}

pub fn mail_relay() -> mail.Relay {
  relay = mail.relay("SMTP")
  if settings.has("SMTP_LOGIN") { relay.with_login_from_env("SMTP_LOGIN") } else { relay }
}

// Runs until the server stops. An address that isn't on file for a child gets no mail.
pub fn mail_codes(relay: mail.Relay, sender: smtp.Address) {
  email_codes.send_codes(codes, (address, code) => {
    if db.one<Int>(access.parent_on_file(address.as_str())) is none { return }

    message = smtp.Mail {
      sender: smtp.Mailbox { name: "", address: sender },
      to: [smtp.Mailbox { name: "", address }],
      subject: "Your code to view your child's progress",
      text: "Your code is {code}\n\nIt works once, within an hour. Don't share it with anyone.\n",
    }

    jobs.require_sent(mail.try_send_smtp(relay, "", message))
  })
}

type Attempts {}
Attempts is http.Limit { rate = rate.Rate { name: "confirmations", n: 600, per: 1h } }

data Confirmation is Json { email: Text, code: Text }

fn confirm(_: Anyone<Attempts>, edit tx: Tx, given: Confirmation) -> http.Response {
  email = inputs.email(given.email)
  email_codes.use_up(edit tx, email, given.code, codes)
  issue_token(edit tx, email)
}

fn issue_token(edit tx: Tx, email: Str) -> http.Response {
  parent_id = tx.one<Int>(access.parent_on_file(email))
    else fail error.forbidden("that address isn't on file for any child", code: "not_on_file")

  tokens = access.all_parent_tokens()
  tx.execute("delete from {tokens} where parent_id = {parent_id} and expires_at <= now()")

  token = auth.new_token()
  tx.execute("""
    insert into {tokens} (hash, parent_id, expires_at)
    values ({token.hash}, {parent_id}, now() + {token_lifetime})
    """)
  http.json_with_token(201, "token", token)
}

// This ends the parent's tokens on all of their devices.
fn sign_out(parent: SignedInParent, edit tx: Tx) {
  tx.execute("delete from {access.all_parent_tokens()} where parent_id = {parent.id}")
}
