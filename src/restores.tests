// A restore ends every token, and nothing else does. The database as it stands is the backup, and
// test/school-year.py makes and restores a real one.
import keys { KeyChecks }
import sql
import server/scenarios { TestClient, kill, start }
import ./access { Role }
import ./database { commit }
import ./district {
  admin, confirmed_parent, enroll_with_mandate, fake_keys, figures, hire, mailed_code, send_code,
  with_server, with_token,
}
import ./upgrades { after_upgrade, before_over_mandate }

with scenarios, Keys, KeyChecks = fake_keys()

const mark_as_copy: Sql = "update st_origin set is_copy = true"

fn statuses(clients: [TestClient]) -> List<Int> {
  clients.map(client => client.get("/students").status())
}

test "the first start on a marked copy ends every token but the admin's, and no other start does" {
  with_server(() => {
    ann = enroll_with_mandate("ann")
    staff = Role.all.map(role => hire(role.name, role.name))
    holders = staff + [confirmed_parent(ann, "pat"), confirmed_parent(ann, "sam")]
    (report, unused_code) = (admin().get("/shortfalls.csv").body, mailed_code("pat@example.com"))
    kill()
    start([])
    expect statuses(holders).all(status => status == 200)

    kill()
    commit([mark_as_copy])
    start([])
    expect statuses(holders).all(status => status == 401)
    expect send_code("pat@example.com", unused_code).text_at("code") == "bad_code"
    expect admin().get("/shortfalls.csv").body == report

    renewed = [
      with_token("tess", admin().post("/accounts/2/token", "").text_at("token")),
      with_token(
        "pat",
        send_code("pat@example.com", mailed_code("pat@example.com")).text_at("token"),
      ),
    ]
    expect statuses(renewed) == [200, 200]
    kill()
    start([])
    expect statuses(renewed) == [200, 200] and statuses(holders).all(status => status == 401)
  })
}

// Each token is its holder's name.
const old_tokens: List<Sql> = [
  """
    insert into account (name, role, token_hash)
    values ('tess', 'therapist', sha256('tess')), ('cora', 'coordinator', sha256('cora'))
    """,
  "insert into parent values (1, 'pat@example.com')",
  "insert into guardian values (1, 1)",
  "insert into parent_token values (sha256('pat'), 1, now() + interval '30 days')",
]

fn old_holders() -> List<TestClient> { ["pat", "tess", "cora"].map(name => with_token(name, name)) }

test "an upgrade signs nobody out" {
  after_upgrade(before_over_mandate.and_then(old_tokens), () => {
    expect statuses(old_holders()) == [200, 200, 200]
  })
}

test "a marked copy of an older release's database loses its tokens too" {
  after_upgrade(before_over_mandate.and_then(old_tokens + [mark_as_copy]), () => {
    expect statuses(old_holders()) == [401, 401, 401]
    expect figures() == "60/60/0/0"
  })
}
