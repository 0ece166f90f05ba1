#!/usr/bin/env python3
"""Fills the built server with a large survey, and checks the chart against a count of its own.
Then it sends the largest field sheets, and reads their notes back."""
import base64
import csv
import http.client
import json
import os
import random
import subprocess
import time
from concurrent.futures import ThreadPoolExecutor

VILLAGES, MEANINGS = 30, 300
ADMIN = {"email": "admin@example.com", "password": "a-long-test-password"}
WORD_OF = {"Anke": "Anke", "Ankä": "Anke", "Schmalz": "Schmalz", "Putter": "Butter", "Aahe": None}
headers = {"content-type": "application/json", "origin": os.environ["URL"].rstrip("/")}


def request(method, path, sent=None):
    connection = http.client.HTTPConnection("127.0.0.1", int(os.environ["PORT"]), timeout=60)
    connection.request(method, path, sent, headers)
    reply = connection.getresponse()
    body = reply.read()
    connection.close()
    assert reply.status == 200, (path, reply.status, body)
    return reply, body


def call(export, **arguments):
    reply, body = request("POST", f"/_calls/{export}", json.dumps(arguments))
    if export == "account/sign_in":
        headers["cookie"] = reply.getheader("set-cookie").split(";")[0]
    return json.loads(body)


def timed(export, **arguments):
    start = time.monotonic()
    result = call(export, **arguments)
    seconds = time.monotonic() - start
    print(f"{export}: {seconds * 1000:.0f} ms")
    assert seconds < 10
    return result


def sign_in_once_started():
    for _ in range(300):
        try:
            return call("account/sign_in", **ADMIN)
        except ConnectionRefusedError:
            time.sleep(0.1)
    raise TimeoutError("the server didn't start")


def survey_meaning(gloss, villages):
    """Records and groups one meaning's answers, and returns each village's spellings."""
    rng = random.Random(gloss)
    meaning_id = call("meanings/add", wording={"gloss": gloss})
    said = [rng.sample(list(WORD_OF), rng.randrange(3)) for _ in villages]
    for (name, village_id), spellings in zip(villages.items(), said):
        asked = {"village_id": village_id, "village": name, "meaning_id": meaning_id, "gloss": gloss}
        for spelling in spellings:
            call("answers/record", seen=asked, heard={"spelling": spelling})
        if rng.randrange(10) == 0:
            wrong = call("answers/record", seen=asked, heard={"spelling": "Anke"})
            call("asides/set_aside", id=wrong, reason="ä" * 200)
    grouping = {spelling: WORD_OF[spelling] for cell in said for spelling in cell if WORD_OF[spelling]}
    call("grouping/regroup", id=meaning_id, seen={}, next=grouping)
    return said


def differ(here, there):
    ours, theirs = ({WORD_OF[spelling] for spelling in cell} - {None} for cell in (here, there))
    return bool(ours and theirs and not ours & theirs)


def check_survey():
    villages = {f"V{n}": call("villages/add", name=f"V{n}") for n in range(VILLAGES)}
    with ThreadPoolExecutor(8) as pool:
        lines = list(pool.map(lambda n: survey_meaning(f"thing {n}", villages), range(MEANINGS)))

    expected = [sum(differ(line[n], line[n + 1]) for line in lines) for n in range(VILLAGES - 1)]
    assert [it["tally"]["different"] for it in timed("boundaries/valley")["boundaries"]] == expected
    cells = [cell for line in lines for cell in line]
    assert timed("fieldwork/agenda", village_id=None, page=1)["gap_count"] == cells.count([])
    assert len(timed("word_list/whole")["lines"]) == MEANINGS
    assert sum("set_aside" not in it for it in timed("answers/mine")) == sum(map(len, cells))

    for name, village_id in villages.items():
        call("villages/rename", id=village_id, change={"was": name, "now": f"Upper {name}"})
    earlier = timed("word_list/whole")["earlier"]["recorded_as"]
    assert earlier == {village_id: [name] for name, village_id in villages.items()}
    csv_rows = list(csv.DictReader(request("GET", "/word-list.csv")[1].decode("utf-8-sig").splitlines()))
    assert len(csv_rows) == sum(map(len, cells))
    assert all(it["Village"] == f"Upper {it['Recorded in']}" and it["Asked as"] == it["Meaning"] for it in csv_rows)


def send_sheet(lines):
    """Previews and records a sheet that's padded to the most bytes, and returns its id and its file."""
    body = "".join(f"{line}\n" for line in lines).encode()
    file = base64.b64encode(b"Village;Meaning;Spelling;Note".ljust(2_000_000 - len(body) - 1) + b"\n" + body).decode()
    seen = timed("field_sheets/preview", file=file)["rows"]
    assert [row["finding"] for row in seen] == ["new"] * len(lines)
    sheet_id = timed("field_sheets/record", file_name="large.csv", file=file, seen=seen)
    assert [row["finding"] for row in timed("field_sheets/preview", file=file)["rows"]] == ["repeat"] * len(lines)
    return sheet_id, file


def check_sheets():
    sheet_id, file = send_sheet([f"upper v{n % VILLAGES};thing {n % MEANINGS};Wort {n};{'ä' * 180}" for n in range(5000)])
    newest = timed("answers/mine")[:5000]
    assert [it["heard"]["spelling"] for it in reversed(newest)] == [f"Wort {n}" for n in range(5000)]
    noted = [(it["spelling"], it["note"]) for it in timed("word_list/notes", is_searching=True)]
    assert noted == [(f"Wort {n}", "ä" * 180) for n in range(5000)]
    for export, withdrawn in [("withdraw", 5000), ("restore", 0)]:
        timed(f"field_sheets/{export}", id=sheet_id)
        assert sum(it["is_withdrawn"] for it in call("answers/mine")) == withdrawn
        assert len(call("word_list/notes", is_searching=True)) == 5000 - withdrawn
        again = timed("field_sheets/preview", file=file)["rows"]
        assert sum(row["finding"] != "repeat" for row in again) == withdrawn

    # This makes the largest call, since a control character takes six bytes in JSON.
    control = "\x01"
    village_id = call("villages/add", name="V" + control * 59)
    call("meanings/add", wording={"gloss": "m" + control * 79})
    send_sheet([f"V;m;{n};{control * 389}" for n in range(5000)])
    assert [it["answer_count"] for it in timed("field_sheets/mine")] == [5000, 5000]
    assert len(timed("word_list/notes", is_searching=True)) == 10_000
    assert request("GET", f"/field-sheet/{village_id}")[1].count(b"\r\n") == 1 + MEANINGS + 1

    # A cell with no spelling may be of any length, and is sent back with the preview.
    file = base64.b64encode(f"Village;Meaning;Spelling\nV;m;b\nV;m;-{control * 1_999_000}".encode()).decode()
    seen = timed("field_sheets/preview", file=file)["rows"]
    assert [row["finding"] for row in seen] == ["new", "no_spelling"]
    timed("field_sheets/record", file_name="dashes.csv", file=file, seen=seen)

    # These have the most cells.
    for header, row in [(b";" * 1_999_000, b""), (b"", b";" * 1_999_000)]:
        file = base64.b64encode(b"Village;Meaning;Spelling" + header + b"\nV;m;a" + row).decode()
        assert len(timed("field_sheets/preview", file=file)["rows"]) == 1

    # These have the most columns that aren't kept, with headings and without.
    for header, count in [(b";x" * 499_000, 499_000), (b"", 999_000)]:
        file = base64.b64encode(b"Village;Meaning;Spelling" + header + b"\nV;m;a" + b";x" * count).decode()
        unkept = timed("field_sheets/preview", file=file)["unkept_columns"]
        assert [it["position"] for it in unkept] == list(range(4, 4 + count))


settings = {"ADMIN_EMAIL": ADMIN["email"], "ADMIN_PASSWORD": ADMIN["password"]}
with open("server.log", "w") as log:
    server = subprocess.Popen(os.environ["PROGRAM"], env=os.environ | settings, stdout=log, stderr=log)
    try:
        sign_in_once_started()
        check_survey()
        check_sheets()
    finally:
        server.terminate()
        server.wait()
