#!/usr/bin/env python3
"""Runs the built broker on real sockets, at the largest sizes that its limits allow.

The test runner sets PROGRAM and PORT, and starts this in an empty folder. Each stage has its own
broker process, court, case and teams, so any can run alone: give their names as arguments. They
share a data folder, so that each start also opens all that the stages before it saved.
"""
import contextlib
import datetime
import json
import os
import socket
import subprocess
import sys
import time

PORT = int(os.environ["PORT"])
WEEK = ["monday", "tuesday", "wednesday", "thursday", "friday", "saturday", "sunday"]

# The most that a case can have.
PARTIES = 500
HEARINGS = 1_000
NOTICES = 10_000


def token(name):
    return f"the-secret-token-of-{name}"


@contextlib.contextmanager
def broker(teams):
    """Runs the broker for these teams, and kills it at the end of the block."""
    settings = {
        "DATA": "data",
        "CLERK_TOKENS": f"clerk:{token('clerk')}",
        "TEAM_TOKENS": ",".join(f"{team}:{token(team)}" for team in teams),
    }
    command = [os.environ["PROGRAM"], "--listen", f"127.0.0.1:{PORT}"]
    process = subprocess.Popen(command, env=os.environ | settings, stdout=subprocess.PIPE)
    try:
        assert process.stdout.readline().startswith(b"listening")
        yield process
    finally:
        process.kill()
        process.wait()


@contextlib.contextmanager
def timed(label):
    began = time.monotonic()
    yield
    print(f"{label}: {time.monotonic() - began:.2f} s", flush=True)


class Client:
    def __init__(self, role, name):
        self.stream = socket.create_connection(("127.0.0.1", PORT), timeout=120).makefile("rwb")
        self.ask("sign_in", role=role, token=token(name))

    def read(self):
        return json.loads(self.stream.readline())

    def try_ask(self, op, **fields):
        self.stream.write(json.dumps({"op": op, **fields}).encode() + b"\n")
        self.stream.flush()
        return self.read()

    def ask(self, op, **fields):
        reply = self.try_ask(op, **fields)
        assert reply["type"] != "error", reply
        return reply

    def is_over_quota(self, op, **fields):
        return self.try_ask(op, **fields).get("code") == "over_quota"

    def listen_to_last(self, inbox_size, count=1):
        """Checks how many messages the team has, and is sent the last `count` of them."""
        assert self.ask("listen", after=inbox_size - count)["latest"] == inbox_size


def rule(name, anchor, days, unit, direction, cite="Rule 6"):
    period = {"days": days, "unit": unit, "direction": direction, "if_closed": "stay"}
    return {"name": name, "cite": cite, "owed_by": "everyone", "from": anchor, "period": period}


def long_name(number):
    return str(number).rjust(100, "x")


def largest_notice():
    """Counts 32 rules of 1,000 court days for 500 parties, where the court sits once a week."""
    team_names = ["wide1", "wide2", "wide3"]
    with broker(team_names):
        clerk = Client("clerk", "clerk")
        first = datetime.date(2027, 1, 4)
        holidays = {str(first + datetime.timedelta(weeks=i)): long_name(i) for i in range(500)}
        calendar = {"from": "0000-01-01", "through": "9999-12-31", "weekend": WEEK[1:], "holidays": holidays}
        rules = [rule(long_name(i), "hearing", 1000, "court_days", "after", "c" * 1000) for i in range(32)]
        parties = {long_name(i): "defendant" for i in range(PARTIES)}
        refusal = clerk.try_ask("calendar", court="slow", calendar=calendar | {"from": "9999-01-01"})
        assert refusal["code"] == "bad_request" and str(first) in refusal["message"]
        assert clerk.ask("calendar", court="slow", calendar=calendar)["is_new"]
        clerk.ask("rules", court="slow", kind="order", rules=rules)
        clerk.ask("case", case="wide", court="slow", parties=parties)
        clerk.ask("hearing", case="wide", hearing="trial", date="2027-01-01")

        # Two teams follow every party, which is all the followers that a case can have.
        teams = [Client("team", name) for name in team_names]
        for team in teams[:2]:
            for party in parties:
                team.ask("follow", case="wide", party=party)
        assert teams[2].is_over_quota("follow", case="wide", party=long_name(0))

        with timed("publishing the largest notice"):
            reply = clerk.ask("publish", case="wide", id="1", kind="order", date="2027-01-01",
                              against=list(parties), hearing="trial", text="t" * 16384)
        assert {it["due"] for it in reply["deadlines"]} == {str(first + datetime.timedelta(weeks=1499))}

        with timed("moving its hearing"):
            clerk.ask("hearing", case="wide", hearing="trial", was="2027-01-01", date="2040-01-01")

        # For each party, a team has the hearing, the notice, the move and its revision.
        with timed("reading a revision of it"):
            teams[0].listen_to_last(inbox_size=4 * PARTIES)
            assert len(teams[0].read()["changes"]) == 32

        with timed("vacating its hearing"):
            clerk.ask("vacate", case="wide", hearing="trial", was="2040-01-01")

        # That adds a message about the hearing, and a revision.
        teams[1].listen_to_last(inbox_size=6 * PARTIES)
        assert [it["now"]["flag"] for it in teams[1].read()["changes"]] == ["no_hearing_date"] * 32

        # Each `drop` is filled out with what isn't saved, until the line is nearly full.
        names = [it["name"] for it in rules]
        with timed("leaving out its rules, and dropping them"):
            refusal = clerk.try_ask("rules", court="slow", kind="order", rules=[])
            assert refusal["code"] == "conflict" and all(name in refusal["message"] for name in names)
            clerk.ask("rules", court="slow", kind="order", rules=[], drop=["x"] * 25_000 + names)
        assert [it.get("now") for it in teams[1].read()["changes"]] == [None] * 32

        bare = calendar | {"holidays": {}}
        with timed("leaving out its holidays, and dropping them"):
            refusal = clerk.try_ask("calendar", court="slow", calendar=bare)
            assert refusal["code"] == "conflict" and all(date in refusal["message"] for date in holidays)
            clerk.ask("calendar", court="slow", calendar=bare, drop=["2000-01-01"] * 8_800 + list(holidays))


def most_records():
    """Gives 100 of 500 parties an extension of their own, which 31 more rules count from."""
    team_names = ["split1", "split2"]
    with broker(team_names):
        clerk = Client("clerk", "clerk")
        calendar = {"from": "2027-01-01", "through": "2028-12-31", "weekend": [], "holidays": {}}
        clerk.ask("calendar", court="daily", calendar=calendar)
        anchors = ["hearing"] + [{"met": long_name(0)}] * 31
        rules = [rule(long_name(i), anchor, 30, "court_days", "after", "c" * 1000)
                 for i, anchor in enumerate(anchors)]
        clerk.ask("rules", court="daily", kind="order", rules=rules[:1])
        parties = {long_name(i): "defendant" for i in range(PARTIES)}
        clerk.ask("case", case="split", court="daily", parties=parties)
        clerk.ask("hearing", case="split", hearing="trial", date="2027-01-01")
        clerk.ask("publish", case="split", id="1", kind="order", date="2027-01-01", hearing="trial")

        def duty(party):
            return {"case": "split", "id": "1", "deadline": long_name(0), "party": long_name(party)}

        def day(number):
            return str(datetime.date(2027, 3, 1) + datetime.timedelta(days=number))

        for i in range(100):
            clerk.ask("extend", **duty(i), due=day(i), authority="a" * 1000)
        assert clerk.is_over_quota("met", **duty(100), date=day(0))
        clerk.ask("rules", court="daily", kind="order", rules=rules)

        # For each party, a team is sent the hearing and the notice.
        teams = [Client("team", name) for name in team_names]
        for team in teams:
            for party in parties:
                team.ask("follow", case="split", party=party)
        teams[0].listen_to_last(inbox_size=2 * PARTIES, count=0)

        for op, fields, last_due in [
            ("extend", {"due": day(200), "authority": "b" * 1000}, day(230)),
            ("met", {"date": day(150)}, day(180)),
            ("undo", {"what": "met"}, day(230)),
        ]:
            with timed(f"{op}, among the most records"):
                clerk.ask(op, **duty(99), **fields)
            revision = teams[0].read()
            assert revision["party"] == long_name(99) and len(revision["changes"]) == 32
            assert revision["changes"][-1]["now"]["due"] == last_due

        with timed("showing them"):
            assert len(clerk.ask("show", case="split", id="1")["deadlines"]) == 32 * 101

        # An order for all 500 is too much, and one for the 100 who have records spares their own.
        order = {"case": "split", "id": "1", "for_all": True, "due": day(300), "authority": "c" * 1000}
        assert clerk.is_over_quota("extend", deadline=long_name(1), **order)
        for i in range(100, PARTIES):
            parties[long_name(i)] = "plaintiff"
        clerk.ask("case", case="split", court="daily", parties=parties)
        clerk.ask("rules", court="daily", kind="order",
                  rules=[it | {"owed_by": "defendants"} for it in rules])
        assert clerk.try_ask("extend", deadline=long_name(0), **order)["code"] == "conflict"
        clerk.ask("undo", **duty(0), what="extension")
        reply = clerk.ask("extend", deadline=long_name(0), **order)
        assert reply["parties"] == [long_name(0)]
        assert reply["left_out"] == sorted(long_name(party) for party in range(1, 100))

        with timed("extending the other 31 deadlines for all"):
            for i in range(1, 32):
                reply = clerk.ask("extend", deadline=long_name(i), **order)
                assert reply["parties"] == sorted(long_name(party) for party in range(100))
        assert len(clerk.ask("show", case="split", id="1")["deadlines"]) == 100 + 31


def open_court(clerk, name):
    """Opens a case in a court of the same name, where a brief is due 14 days before a hearing."""
    calendar = {"from": "2027-01-01", "through": "2028-12-31", "weekend": WEEK[5:], "holidays": {}}
    clerk.ask("calendar", court=name, calendar=calendar)
    clerk.ask("rules", court=name, kind="motion",
              rules=[rule("brief", "hearing", 14, "calendar_days", "before")])
    clerk.ask("case", case=name, court=name, parties={"acme": "plaintiff"})


def many_listeners():
    """Sends each of 50 notices to 197 teams, as they listen."""
    team_names = [f"busy{i}" for i in range(197)]
    with broker(team_names):
        clerk = Client("clerk", "clerk")
        open_court(clerk, "busy")
        teams = [Client("team", name) for name in team_names]
        for team in teams:
            team.ask("follow", case="busy", party="acme")
            team.ask("listen", after=0)

        with timed("sending 50 notices to 197 listeners"):
            for i in range(50):
                clerk.ask("publish", case="busy", id=str(i), kind="motion", date="2027-01-08")
            for team in teams:
                assert [team.read()["notice"]["id"] for _ in range(50)] == [str(i) for i in range(50)]


def fill_docket(clerk, case):
    """Fills a new case with hearings on June 15, and with notices for hearing "0"."""
    open_court(clerk, case)
    for i in range(HEARINGS):
        clerk.ask("hearing", case=case, hearing=str(i), date="2027-06-15")
    assert clerk.is_over_quota("hearing", case=case, hearing="extra", date="2027-06-15")

    motion = {"case": case, "kind": "motion", "date": "2027-01-08", "hearing": "0"}
    with timed("publishing 10,000 notices"):
        for i in range(NOTICES):
            clerk.ask("publish", id=str(i), **motion)
    assert clerk.is_over_quota("publish", id="extra", **motion)


# A new follower of a full docket is sent this many messages.
FULL_DOCKET = HEARINGS + NOTICES


def killed_during_a_move():
    """Kills the broker as soon as it confirms a move, with most of a full docket still to recount."""
    with broker(["moved"]):
        clerk = Client("clerk", "clerk")
        fill_docket(clerk, "moved")
        with timed("following them"):
            Client("team", "moved").ask("follow", case="moved", party="acme")
        clerk.ask("hearing", case="moved", hearing="0", was="2027-06-15", date="2027-07-15")

    with broker(["moved"]), timed("finishing 10,000 revisions after a kill, and reading it all"):
        team = Client("team", "moved")
        team.ask("listen", after=0)
        docket = [team.read() for _ in range(FULL_DOCKET)]
        move = team.read()
        revisions = [team.read() for _ in range(NOTICES)]

        seqs = [it["seq"] for it in docket + [move] + revisions]
        assert seqs == list(range(1, len(seqs) + 1))
        revised = {it["id"]: it["changes"][0]["now"]["due"] for it in revisions}
        assert revised == {str(i): "2027-07-01" for i in range(NOTICES)}


def killed_during_a_vacate():
    """Kills the broker as soon as it confirms that a full docket's hearing is vacated."""
    with broker(["vacated"]):
        clerk = Client("clerk", "clerk")
        fill_docket(clerk, "vacated")
        Client("team", "vacated").ask("follow", case="vacated", party="acme")
        clerk.ask("vacate", case="vacated", hearing="0", was="2027-06-15")

    with broker(["vacated"]), timed("flagging 10,000 notices after a kill"):
        team = Client("team", "vacated")
        team.ask("listen", after=FULL_DOCKET)
        assert "date" not in team.read()
        revisions = [team.read() for _ in range(NOTICES)]
        flags = {it["id"]: it["changes"][0]["now"]["flag"] for it in revisions}
        assert flags == {str(i): "no_hearing_date" for i in range(NOTICES)}


def most_vacated_hearings():
    """Follows a full docket whose hearings are all vacated, and stops the broker as it's read."""
    with broker(["late"]) as process:
        clerk = Client("clerk", "clerk")
        fill_docket(clerk, "late")
        for i in range(HEARINGS):
            clerk.ask("vacate", case="late", hearing=str(i), was="2027-06-15")

        # Revisions from a recount that's still under way would add to the team's messages.
        while clerk.ask("flagged")["is_recounting"]:
            time.sleep(0.1)

        team = Client("team", "late")
        with timed("following 1,000 vacated hearings"):
            team.ask("follow", case="late", party="acme")
        team.listen_to_last(inbox_size=FULL_DOCKET, count=FULL_DOCKET)
        hearings = [team.read() for _ in range(HEARINGS)]
        assert {it["hearing"] for it in hearings} == {str(i) for i in range(HEARINGS)}
        assert not any("date" in it or "was" in it for it in hearings)

        process.terminate()
        assert process.wait(30) == 0


STAGES = {
    stage.__name__: stage
    for stage in [
        largest_notice,
        most_records,
        many_listeners,
        killed_during_a_move,
        killed_during_a_vacate,
        most_vacated_hearings,
    ]
}

for name in sys.argv[1:] or STAGES:
    print(f"# {name}", flush=True)
    STAGES[name]()
