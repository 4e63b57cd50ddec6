import keys { KeyChecks }
import tasks
import server/scenarios { anonymous, checkpoint, consistently, day, kill, start, wait }
import ./district {
  admin, ask_for_code, confirmed_parent, enroll, fake_keys, link_parent, mailed_code, send_code,
  with_server,
}

with scenarios, Keys, KeyChecks = fake_keys()

test "a code only confirms the address that it was mailed to, and only once" {
  with_server(() => {
    _ = link_parent(enroll("ann"), "pat@example.com")
    _ = link_parent(enroll("bo"), "sam@example.com")
    code = mailed_code("Pat@Example.com")

    expect send_code("sam@example.com", code).text_at("code") == "bad_code"
    expect send_code("pat@example.com", "aaaa-bbbb-cccc").text_at("code") == "bad_code"
    expect tasks.map_index(2, _ => send_code("PAT@example.com", code).status()).sorted()
      == [201, 403]
  })
}

test "a code is no good after an hour, or once the address is off file" {
  with_server(() => {
    ann = enroll("ann")
    pat = link_parent(ann, "pat@example.com").int_at("id")
    stale = mailed_code("pat@example.com")
    wait(61m)
    expect send_code("pat@example.com", stale).text_at("code") == "bad_code"

    fresh = mailed_code("pat@example.com")
    _ = admin().delete("/students/{ann}/parents/{pat}")
    expect send_code("pat@example.com", fresh).text_at("code") == "not_on_file"
  })
}

test "a stranger's address gets the same replies as a parent's, and no mail" {
  with_server(() => {
    _ = link_parent(enroll("ann"), "pat@example.com")
    since = checkpoint()
    expect ask_for_code("eve@example.com").status() == 202
    _ = mailed_code("pat@example.com")
    expect consistently(20s, () => since.outgoing_calls("MAIL").size == 1)
    expect send_code("eve@example.com", "x").body == send_code("pat@example.com", "x").body
  })
}

test "signing out ends all of that parent's tokens, and nobody else's" {
  with_server(() => {
    ann = enroll("ann")
    (phone, laptop) = (confirmed_parent(ann, "pat"), confirmed_parent(ann, "pat"))
    sam = confirmed_parent(ann, "sam")
    expect phone.delete("/parents/token").status() == 204
    expect laptop.delete("/parents/token").status() == 401
    expect sam.delete("/parents/token").status() == 204
    expect admin().delete("/parents/token").status() == 403
  })
}

// Time passes quickest while the server is off.
test "a parent's token lasts for 30 days" {
  (days, status) = each((29, 204), (30, 401))
  with_server(() => {
    pat = confirmed_parent(enroll("ann"), "pat")
    kill()
    wait(day * days)
    start([])
    expect pat.delete("/parents/token").status() == status
  })
}
