#!/usr/bin/env python3
"""Runs a school year through the built program, on a real Postgres, with callers in parallel.

Then it restores a backup of that year.
"""
import contextlib
import csv
import datetime
import io
import json
import os
import re
import subprocess
import time
import urllib.error
import urllib.request
from concurrent.futures import ThreadPoolExecutor

STUDENTS = int(os.environ.get("STUDENTS", "200"))
WEEKS = 40
ADMIN = "the-admin-token-of-this-script"
FIRST_WEEK = datetime.date(2020, 8, 31)


def day(week, offset=0):
    return str(FIRST_WEEK + datetime.timedelta(weeks=week, days=offset))


def call(method, path, body=None, token=ADMIN):
    headers = {"content-type": "application/json"}
    if token:
        headers["authorization"] = f"Bearer {token}"
    data = None if body is None else json.dumps(body).encode()
    request = urllib.request.Request(os.environ["URL"] + path, data, headers, method=method)
    with urllib.request.urlopen(request, timeout=130) as reply:
        text = reply.read().decode("utf-8-sig")
        return json.loads(text) if reply.headers.get_content_subtype() == "json" else text


def eventually(attempt):
    deadline = time.monotonic() + 60
    while True:
        try:
            return attempt()
        except (OSError, LookupError):
            if time.monotonic() > deadline:
                raise
            time.sleep(0.1)


def timed(name, step):
    began = time.monotonic()
    result = step()
    print(f"{name}: {time.monotonic() - began:.2f} s", flush=True)
    return result


def in_parallel(step, items):
    with ThreadPoolExecutor(8) as pool:
        return list(pool.map(step, items))


def set_mandate(student, school, service, minutes, weeks):
    call("POST", f"/students/{student}/mandates", {
        "service": service, "school_id": school, "weekly_minutes": minutes,
        "first_week": day(0), "last_week": day(weeks - 1)})


def enroll(school, number):
    student = call("POST", "/students", {"number": f"{number:07}", "name": f"Child {number}"})["id"]
    set_mandate(student, school, "speech", 32, WEEKS)
    return student


def give_therapy(student):
    session = {"student_id": student, "service": "speech", "start": "09:00"}
    call("POST", "/sessions", session | {"date": day(0, 1), "minutes": 20})
    call("POST", "/sessions", session | {"date": day(2), "minutes": 45, "makeup_for": day(1)})


def miss_therapy(student):
    missed = {"student_id": student, "service": "speech", "start": "09:00", "minutes": 20}
    call("POST", "/missed-sessions", missed | {"date": day(4), "reason": "student_absent"})
    call("POST", "/missed-sessions", missed | {"date": day(5), "reason": "therapist_absent"})


def outcome(entry):
    try:
        call("POST", "/missed-sessions" if "reason" in entry else "/sessions", entry)
        return "logged"
    except urllib.error.HTTPError as refusal:
        return json.load(refusal).get("code")


def fill_a_day(student):
    """Logs the most sessions that a day can have. Each races with a makeup at the same minute."""
    for minute in range(24 * 60):
        session = {
            "student_id": student, "service": "occupational", "date": day(3),
            "start": f"{minute // 60:02}:{minute % 60:02}", "minutes": 1}
        outcomes = in_parallel(outcome, [session, session | {"makeup_for": day(2)}])
        assert sorted(outcomes) == ["already_logged", "logged"], outcomes


def race_with_absences(student):
    """Each minute of two hours is claimed at once by a makeup and a missed session."""
    for minute in range(120):
        entry = {
            "student_id": student, "service": "occupational", "date": day(7),
            "start": f"{minute // 60:02}:{minute % 60:02}", "minutes": 1}
        rivals = [entry | {"makeup_for": day(6)}, entry | {"reason": "student_absent"}]
        outcomes = in_parallel(outcome, rivals)
        assert sorted(outcomes) == ["already_logged", "logged"], outcomes


def groups(query, token=ADMIN):
    """Returns each listed session's student, and the others who were in it."""
    items = call("GET", f"/sessions?{query}", token=token)["items"]
    return [(item["student_id"], [mate["student_id"] for mate in item["grouped_with"]]) for item in items]


def owed(query):
    items, after = [], ""
    while after is not None:
        page = call("GET", f"/owed?{query}&after={after}")
        items += page["items"]
        after = page.get("next")
    assert all(item["owed"] == sum(week["owed"] for week in item["weeks"]) for item in items)
    return items


def report(query):
    text = timed(f"report of {query}", lambda: call("GET", f"/shortfalls.csv?{query}"))
    return list(csv.DictReader(io.StringIO(text)))


def mailed_codes():
    with open("server.log") as log:
        return re.findall(r"Your code is ([\w-]+)", log.read())


def parent_token(email):
    earlier = len(mailed_codes())
    call("POST", "/parents/code", {"email": email}, token=None)
    code = eventually(lambda: mailed_codes()[earlier])
    return call("POST", "/parents/token", {"email": email, "code": code}, token=None)["token"]


def staff_token(account):
    return call("POST", f"/accounts/{account}/token")["token"]


def status_for(token):
    try:
        call("GET", "/students", token=token)
        return 200
    except urllib.error.HTTPError as refusal:
        return refusal.code


def on_database(tool, *arguments):
    subprocess.run([tool, "-d", os.environ["DATABASE_URL"], *arguments], check=True)


@contextlib.contextmanager
def serving():
    settings = {"ADMIN_TOKEN": ADMIN, "SMTP": "log", "MAIL_FROM": "ledger@example.org"}
    with open("server.log", "a") as log:
        server = subprocess.Popen([os.environ["PROGRAM"]], env=os.environ | settings, stdout=log, stderr=log)
    try:
        eventually(lambda: call("GET", "/healthz"))
        yield
    finally:
        server.terminate()
        server.wait()


# The first week needs 26 minutes and got 20, the second was made up, and the rest got none.
SHORT_PER_CHILD = 6 + 32 * (WEEKS - 2)


def check_the_report_has_every_short_week(school, students):
    timed("sessions", lambda: in_parallel(give_therapy, students))
    timed("closure", lambda: call("PUT", f"/schools/{school}/closures/{day(0, 4)}"))
    rows = report("service=speech")
    assert len(rows) == STUDENTS * (WEEKS - 1), len(rows)
    assert sum(int(row["shortfall"]) for row in rows) == STUDENTS * SHORT_PER_CHILD


def check_reasons_lower_what_is_owed_but_not_the_report(students):
    before = report("service=speech")
    timed("missed sessions", lambda: in_parallel(miss_therapy, students))
    assert report("service=speech") == before

    # Of each child's minutes, 20 are now excused, and 20 more are explained.
    total = SHORT_PER_CHILD - 20
    rows = report("service=speech&reasons=true")
    assert sum(int(row["unexplained"]) for row in rows) == STUDENTS * (total - 20)
    for limit in [200, 70]:
        items = timed(f"what's owed, by {limit}", lambda: owed(f"limit={limit}"))
        assert [(item["student_id"], item["owed"]) for item in items] == [(id, total) for id in sorted(students)]


def check_the_longest_and_largest_mandate(school, student):
    timed("ten years", lambda: set_mandate(student, school, "occupational", 10_080, 522))
    assert [row["shortfall"] for row in report(f"service=occupational&to={day(1)}")] == ["8064", "10080"]


def check_each_minute_of_a_full_day_counts_once(student):
    timed("a full day", lambda: fill_a_day(student))
    rows = report(f"service=occupational&from={day(2)}&to={day(3)}")
    assert sum(int(row["shortfall"]) for row in rows) == 2 * 10_080 - 24 * 60


def check_a_minute_is_made_up_or_excused_but_not_both(student):
    timed("racing absences", lambda: race_with_absences(student))
    [item] = owed(f"service=occupational&from={day(6)}&to={day(7)}")
    assert item["owed"] == 2 * 10_080 - 120, item


def check_the_longest_missed_session(student):
    all_day = {"student_id": student, "date": day(8), "start": "00:00", "minutes": 1440, "reason": "student_absent"}
    assert [outcome(all_day | {"service": service}) for service in ["speech", "occupational"]] == ["over_mandate", "logged"]


def check_the_longest_student_number(student):
    number = "0-./_ Az" * 25
    call("PUT", f"/students/{student}", {"number": number, "name": "Ann"})
    assert {row["student_number"] for row in report(f"student_id={student}&to=9999-12-31")} == {number}


def check_a_group_of_everyone(students):
    """One account logged every child's speech at the same time, so they all look like one group."""
    listed = timed("a group of everyone", lambda: groups("service=speech&limit=100"))
    assert len(listed) == min(100, 2 * STUDENTS)
    assert all(others == sorted(set(students) - {student}) for student, others in listed)


def check_a_session_shared_with_a_full_day(school, busy_student, other):
    """The other child's one session shares a minute with each of the busy child's 1,440."""
    set_mandate(other, school, "occupational", 60, WEEKS)
    call("POST", "/sessions", {
        "student_id": other, "service": "occupational", "date": day(3), "start": "00:00", "minutes": 1440})
    assert groups(f"service=occupational&student_id={other}") == [(other, [busy_student])]
    assert groups(f"service=occupational&student_id={busy_student}&limit=200") == [(busy_student, [other])] * 200


def check_a_parent_sees_only_their_child(student):
    call("POST", f"/students/{student}/parents", {"email": "pat@example.com"})
    token = parent_token("pat@example.com")
    weeks = timed("a parent's weeks", lambda: call("GET", "/weeks", token=token))["items"]
    assert [week["student_id"] for week in weeks] == [student] * WEEKS
    assert groups("service=speech", token) == [(student, [])] * 2


def run_the_year():
    """Each check builds on what the earlier ones stored, so their order matters."""
    school = call("POST", "/schools", {"name": "Elm"})["id"]
    students = timed("mandates", lambda: in_parallel(lambda n: enroll(school, n), range(STUDENTS)))
    busy_student = students[0]

    check_the_report_has_every_short_week(school, students)
    check_reasons_lower_what_is_owed_but_not_the_report(students)
    check_the_longest_and_largest_mandate(school, busy_student)
    check_each_minute_of_a_full_day_counts_once(busy_student)
    check_a_minute_is_made_up_or_excused_but_not_both(busy_student)
    check_the_longest_missed_session(busy_student)
    check_the_longest_student_number(busy_student)
    check_a_group_of_everyone(students)
    check_a_session_shared_with_a_full_day(school, busy_student, students[1])
    check_a_parent_sees_only_their_child(students[-1])


def restore_the_year():
    with serving():
        therapist, coordinator = (
            call("POST", "/accounts", {"name": role, "role": role})["id"] for role in ["therapist", "coordinator"])
        tokens = [parent_token("pat@example.com"), staff_token(therapist), staff_token(coordinator)]
        assert [status_for(token) for token in tokens] == [200, 200, 200]

        # This leaves missed sessions that are longer than their mandate, which have to be restored too.
        set_mandate(1, 1, "speech", 10, WEEKS)
        rows = report("reasons=true")
        timed("backup", lambda: on_database("pg_dump", "-Fc", "-f", "ledger.dump"))
        call("DELETE", "/parents/token", token=tokens[0])
        call("DELETE", f"/accounts/{therapist}/token")

    timed("restore", lambda: on_database("pg_restore", "--clean", "--single-transaction", "ledger.dump"))
    on_database("psql", "-c", "update st_origin set is_copy = true")
    with serving():
        statuses = [status_for(token) for token in tokens]
        assert statuses == [401, 401, 401], statuses
        assert report("reasons=true") == rows
        renewed = [parent_token("pat@example.com"), staff_token(therapist)]
        assert [status_for(token) for token in renewed] == [200, 200]

    with serving():
        assert [status_for(token) for token in renewed + tokens] == [200, 200, 401, 401, 401]


with serving():
    run_the_year()
restore_the_year()
