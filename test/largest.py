#!/usr/bin/env python3
"""Runs the built broker on real sockets, at the largest sizes that its limits allow.

The test runner sets PROGRAM and PORT, and starts this in an empty folder.
"""
import contextlib
import datetime
import json
import os
import socket
import subprocess
import time

PORT = int(os.environ["PORT"])
TEAMS = [f"team{i}" for i in range(200)]
WEEK = ["monday", "tuesday", "wednesday", "thursday", "friday", "saturday", "sunday"]


def token(name):
    return f"the-secret-token-of-{name}"


@contextlib.contextmanager
def broker():
    settings = {
        "DATA": "data",
        "CLERK_TOKENS": f"clerk:{token('clerk')}",
        "TEAM_TOKENS": ",".join(f"{team}:{token(team)}" for team in TEAMS),
    }
    command = [os.environ["PROGRAM"], "--listen", f"127.0.0.1:{PORT}"]
    process = subprocess.Popen(command, env=os.environ | settings, stdout=subprocess.PIPE)
    try:
        assert process.stdout.readline().startswith(b"listening")
        yield process
    finally:
        process.kill()
        process.wait()


@contextlib.contextmanager
def timed(label):
    began = time.monotonic()
    yield
    print(f"{label}: {time.monotonic() - began:.2f} s", flush=True)


class Client:
    def __init__(self, role, name):
        self.stream = socket.create_connection(("127.0.0.1", PORT), timeout=120).makefile("rwb")
        self.ask("sign_in", role=role, token=token(name))

    def read(self):
        return json.loads(self.stream.readline())

    def try_ask(self, op, **fields):
        self.stream.write(json.dumps({"op": op, **fields}).encode() + b"\n")
        self.stream.flush()
        return self.read()

    def ask(self, op, **fields):
        reply = self.try_ask(op, **fields)
        assert reply["type"] != "error", reply
        return reply

    def is_over_quota(self, op, **fields):
        return self.try_ask(op, **fields).get("code") == "over_quota"


def rule(name, anchor, days, unit, direction, cite="Rule 6"):
    period = {"days": days, "unit": unit, "direction": direction, "if_closed": "stay"}
    return {"name": name, "cite": cite, "owed_by": "everyone", "from": anchor, "period": period}


def long_name(number):
    return str(number).rjust(100, "x")


def largest_notice(clerk):
    """Counts 32 rules of 1,000 court days for 500 parties, where the court sits once a week."""
    first = datetime.date(2027, 1, 4)
    holidays = {str(first + datetime.timedelta(weeks=i)): long_name(i) for i in range(500)}
    calendar = {"from": "0000-01-01", "through": "9999-12-31", "weekend": WEEK[1:], "holidays": holidays}
    rules = [rule(long_name(i), "hearing", 1000, "court_days", "after", "c" * 1000) for i in range(32)]
    parties = {long_name(i): "defendant" for i in range(500)}
    refusal = clerk.try_ask("calendar", court="slow", calendar=calendar | {"from": "9999-01-01"})
    assert refusal["code"] == "bad_request" and str(first) in refusal["message"]
    assert clerk.ask("calendar", court="slow", calendar=calendar)["is_new"]
    clerk.ask("rules", court="slow", kind="order", rules=rules)
    clerk.ask("case", case="wide", court="slow", parties=parties)
    clerk.ask("hearing", case="wide", hearing="trial", date="2027-01-01")

    # Two teams follow every party, which is all the followers that a case can have.
    teams = [Client("team", name) for name in TEAMS[:3]]
    for team in teams[:2]:
        for party in parties:
            team.ask("follow", case="wide", party=party)
    assert teams[2].is_over_quota("follow", case="wide", party=long_name(0))

    with timed("publishing the largest notice"):
        reply = clerk.ask("publish", case="wide", id="1", kind="order", date="2027-01-01",
                          against=list(parties), hearing="trial", text="t" * 16384)
    assert {it["due"] for it in reply["deadlines"]} == {str(first + datetime.timedelta(weeks=1499))}

    with timed("moving its hearing"):
        clerk.ask("hearing", case="wide", hearing="trial", was="2027-01-01", date="2040-01-01")
    with timed("reading a revision of it"):
        assert teams[0].ask("listen", after=1999)["latest"] == 2000
        assert len(teams[0].read()["changes"]) == 32

    with timed("vacating its hearing"):
        clerk.ask("vacate", case="wide", hearing="trial", was="2040-01-01")
    assert teams[1].ask("listen", after=2999)["latest"] == 3000
    assert [it["now"]["flag"] for it in teams[1].read()["changes"]] == ["no_hearing_date"] * 32

    # Each `drop` is filled out with what isn't saved, until the line is nearly full.
    names = [it["name"] for it in rules]
    with timed("leaving out its rules, and dropping them"):
        refusal = clerk.try_ask("rules", court="slow", kind="order", rules=[])
        assert refusal["code"] == "conflict" and all(name in refusal["message"] for name in names)
        clerk.ask("rules", court="slow", kind="order", rules=[], drop=["x"] * 25_000 + names)
    assert [it.get("now") for it in teams[1].read()["changes"]] == [None] * 32

    bare = calendar | {"holidays": {}}
    with timed("leaving out its holidays, and dropping them"):
        refusal = clerk.try_ask("calendar", court="slow", calendar=bare)
        assert refusal["code"] == "conflict" and all(date in refusal["message"] for date in holidays)
        clerk.ask("calendar", court="slow", calendar=bare, drop=["2000-01-01"] * 8_800 + list(holidays))


def most_records(clerk):
    """Gives 100 of 500 parties an extension of their own, which 31 more rules count from."""
    calendar = {"from": "2027-01-01", "through": "2028-12-31", "weekend": [], "holidays": {}}
    clerk.ask("calendar", court="daily", calendar=calendar)
    anchors = ["hearing"] + [{"met": long_name(0)}] * 31
    rules = [rule(long_name(i), anchor, 30, "court_days", "after", "c" * 1000) for i, anchor in enumerate(anchors)]
    clerk.ask("rules", court="daily", kind="order", rules=rules[:1])
    parties = {long_name(i): "defendant" for i in range(500)}
    clerk.ask("case", case="split", court="daily", parties=parties)
    clerk.ask("hearing", case="split", hearing="trial", date="2027-01-01")
    clerk.ask("publish", case="split", id="1", kind="order", date="2027-01-01", hearing="trial")

    def duty(party):
        return {"case": "split", "id": "1", "deadline": long_name(0), "party": long_name(party)}

    def day(number):
        return str(datetime.date(2027, 3, 1) + datetime.timedelta(days=number))

    for i in range(100):
        clerk.ask("extend", **duty(i), due=day(i), authority="a" * 1000)
    assert clerk.is_over_quota("met", **duty(100), date=day(0))
    clerk.ask("rules", court="daily", kind="order", rules=rules)

    # Each of the two teams that followed the largest notice has 3,500 messages, and gets 1,000 more.
    teams = [Client("team", name) for name in TEAMS[:2]]
    for team in teams:
        for party in parties:
            team.ask("follow", case="split", party=party)
    assert teams[0].ask("listen", after=4500)["latest"] == 4500

    for op, fields, last_due in [
        ("extend", {"due": day(200), "authority": "b" * 1000}, day(230)),
        ("met", {"date": day(150)}, day(180)),
        ("undo", {"what": "met"}, day(230)),
    ]:
        with timed(f"{op}, among the most records"):
            clerk.ask(op, **duty(99), **fields)
        revision = teams[0].read()
        assert revision["party"] == long_name(99) and len(revision["changes"]) == 32
        assert revision["changes"][-1]["now"]["due"] == last_due

    with timed("showing them"):
        assert len(clerk.ask("show", case="split", id="1")["deadlines"]) == 32 * 101

    # An order for all 500 is too much, and one for the 100 who have records spares their own.
    order = {"case": "split", "id": "1", "for_all": True, "due": day(300), "authority": "c" * 1000}
    assert clerk.is_over_quota("extend", deadline=long_name(1), **order)
    for i in range(100, 500):
        parties[long_name(i)] = "plaintiff"
    clerk.ask("case", case="split", court="daily", parties=parties)
    clerk.ask("rules", court="daily", kind="order", rules=[it | {"owed_by": "defendants"} for it in rules])
    assert clerk.try_ask("extend", deadline=long_name(0), **order)["code"] == "conflict"
    clerk.ask("undo", **duty(0), what="extension")
    reply = clerk.ask("extend", deadline=long_name(0), **order)
    assert reply["parties"] == [long_name(0)]
    assert reply["left_out"] == sorted(long_name(party) for party in range(1, 100))

    with timed("extending the other 31 deadlines for all"):
        for i in range(1, 32):
            reply = clerk.ask("extend", deadline=long_name(i), **order)
            assert reply["parties"] == sorted(long_name(party) for party in range(100))
    assert len(clerk.ask("show", case="split", id="1")["deadlines"]) == 100 + 31


def longest_docket(clerk):
    """Fills a case with notices and hearings."""
    calendar = {"from": "2027-01-01", "through": "2028-12-31", "weekend": WEEK[5:], "holidays": {}}
    clerk.ask("calendar", court="district", calendar=calendar)
    clerk.ask("rules", court="district", kind="motion",
              rules=[rule("brief", "hearing", 14, "calendar_days", "before")])
    clerk.ask("case", case="long", court="district", parties={"acme": "plaintiff"})
    for i in range(1000):
        clerk.ask("hearing", case="long", hearing=str(i), date="2027-06-15")
    assert clerk.is_over_quota("hearing", case="long", hearing="extra", date="2027-06-15")

    motion = {"case": "long", "kind": "motion", "date": "2027-01-08", "hearing": "0"}
    with timed("publishing 10,000 notices"):
        for i in range(10_000):
            clerk.ask("publish", id=str(i), **motion)
    assert clerk.is_over_quota("publish", id="extra", **motion)

    with timed("following them"):
        Client("team", TEAMS[2]).ask("follow", case="long", party="acme")


def many_listeners(clerk):
    clerk.ask("case", case="busy", court="district", parties={"acme": "plaintiff"})
    teams = [Client("team", name) for name in TEAMS[3:]]
    for team in teams:
        team.ask("follow", case="busy", party="acme")
        team.ask("listen", after=0)

    with timed("sending 50 notices to 197 listeners"):
        for i in range(50):
            clerk.ask("publish", case="busy", id=str(i), kind="motion", date="2027-01-08")
        for team in teams:
            assert [team.read()["notice"]["id"] for _ in range(50)] == [str(i) for i in range(50)]


with broker():
    clerk = Client("clerk", "clerk")
    largest_notice(clerk)
    most_records(clerk)
    longest_docket(clerk)
    many_listeners(clerk)

    # The broker is killed as soon as it confirms this, with most of the recount still to do.
    clerk.ask("hearing", case="long", hearing="0", was="2027-06-15", date="2027-07-15")

with broker(), timed("finishing 10,000 revisions after a kill, and reading it all"):
    team = Client("team", TEAMS[2])
    team.ask("listen", after=0)
    messages = [team.read() for _ in range(21_001)]
    assert [it["seq"] for it in messages] == list(range(1, 21_002))
    revised = {it["id"]: it["changes"][0]["now"]["due"] for it in messages[11_001:]}
    assert revised == {str(i): "2027-07-01" for i in range(10_000)}

    # It's killed partway through this one too.
    Client("clerk", "clerk").ask("vacate", case="long", hearing="0", was="2027-07-15")

with broker(), timed("flagging 10,000 notices after a kill"):
    team = Client("team", TEAMS[2])
    team.ask("listen", after=21_001)
    assert "date" not in team.read()
    messages = [team.read() for _ in range(10_000)]
    flags = {it["id"]: it["changes"][0]["now"]["flag"] for it in messages}
    assert flags == {str(i): "no_hearing_date" for i in range(10_000)}

# A new follower is sent every hearing, even if they're all vacated.
with broker() as process:
    clerk = Client("clerk", "clerk")
    for i in range(1, 1000):
        clerk.ask("vacate", case="long", hearing=str(i), was="2027-06-15")
    team = Client("team", TEAMS[3])
    with timed("following 1,000 vacated hearings"):
        team.ask("follow", case="long", party="acme")
    assert team.ask("listen", after=50)["latest"] == 50 + 11_000
    hearings = [team.read() for _ in range(1000)]
    assert {it["hearing"] for it in hearings} == {str(i) for i in range(1000)}
    assert not any("date" in it or "was" in it for it in hearings)

    process.terminate()
    assert process.wait(30) == 0
