#!/usr/bin/env python3
"""Runs the built server with the largest books that the quotas allow, then kills and restarts it.

To save time, it files reports only for every twelfth period, and only its first draft has 20
approvers. slow/largest.sh does it all in full, and holds each posting and filing to a second.
"""
import calendar
import json
import os
import time
from concurrent.futures import ThreadPoolExecutor

from service import running, send, sign_in, stop

ACCOUNTS, PERIODS, FIGURES, TERMS, REPORTS, PER_REPORT, LINES, PASSES = 2000, 360, 200, 10, 32, 32, 200, 6
PEOPLE, HAND_OVERS, APPROVERS = 200, 20, 20
ROLES = ["controller", "tax_officer", "director"]
FILE_EVERY = int(os.environ.get("FILE_EVERY", 12))
FILINGS = PERIODS // FILE_EVERY * REPORTS
slowest = {}


# Keeps the slowest call under each label, with the size of its reply.
def call(label, user, method, path, body=None, statuses=(200, 201), key=None):
    began = time.monotonic()
    status, text = send(user, method, path, body, key)
    slowest[label] = max(slowest.get(label, (0, 0)), (time.monotonic() - began, len(text)))
    assert status in statuses, (label, status, text[:300])
    return json.loads(text)


def period(at):
    year, month = 1996 + at // 12, at % 12 + 1
    name = f"{year}-{month:02}"
    return {"name": name, "first_day": name + "-01", "last_day": f"{name}-{calendar.monthrange(year, month)[1]}"}


# Replies repeat the names of figures and reports, so these are as long as they may be.
def code(letter, at):
    return f"{letter}{at:039}"


# Every figure reads the balance of an account that the draft debits, so every filing is disturbed.
def figure(at):
    terms = [{"kind": "balance", "of": f"a{(at + term) % 100}"} for term in range(TERMS - 1)]
    return {"name": code("f", at), "formula": {"terms": terms + [{"kind": "previous", "of": code("f", at), "times": 0.5}]}}


def entry(date, amount=1):
    debits = [{"account": f"a{at}", "side": "debit", "amount": amount} for at in range(LINES // 2)]
    credits = [{"account": f"a{ACCOUNTS - 1 - at}", "side": "credit", "amount": amount} for at in range(LINES // 2)]
    return {"date": date, "memo": "m" * 1000, "lines": debits + credits}


def set_up():
    call("accounts", ann, "POST", client + "/accounts",
         {"accounts": [{"code": f"a{at}", "name": "n" * 200} for at in range(ACCOUNTS)]})
    periods = [period(at) for at in range(PERIODS)]
    call("periods", ann, "POST", client + "/periods", {"periods": periods})
    call("figures", ann, "POST", client + "/figures", {"figures": [figure(at) for at in range(FIGURES)]})
    reports = {code("r", at): [code("f", (at * 6 + n) % FIGURES) for n in range(PER_REPORT)] for at in range(REPORTS)}
    for name, figures in reports.items():
        call("report", ann, "POST", client + "/reports",
             {"name": name, "figures": figures, "approvals": [{"role": role, "from": 1} for role in ROLES[1:]] * 4})

    for number, each in enumerate(periods, 1):
        path = f"{client}/periods/{each['name']}"
        call("entry", bo, "POST", client + "/entries", entry(each["first_day"]))
        call("close period", ann, "POST", path + "/close")
        if number % FILE_EVERY:
            continue
        values = call("values", ann, "GET", path + "/figures")["figures"]
        for name, figures in reports.items():
            call("file", ann, "POST", f"{path}/filings/{name}",
                 {"receipt": "r", "figures": {figure: values[figure] for figure in figures}})

    for rest in ["accounts", "periods", "figures", "reports"]:
        call("list " + rest, bo, "GET", f"{client}/{rest}")
    for rest in ["balances", "entries", "filings"]:
        call("list " + rest, bo, "GET", f"{path}/{rest}")
    assert call("amendments", bo, "GET", client + "/amendments")["to_amend"] == []


# Each approver approves in every role, and each approval records a shift for every filing.
def approved_draft():
    path = client + "/corrections/" + call("submit", bo, "POST", client + "/corrections", {"reason": "r", **draft})["id"]
    impact = call("impact", ann, "GET", path + "/impact")
    assert len(impact["reports"]) == FILINGS
    asked = approvers if FILE_EVERY == 1 or not passes else [ann]
    for approver in asked:
        approved = call("approve", approver, "POST", path + "/approve", {"stamp": impact["stamp"]})
        assert approved["waiting_for"] == []
    assert len(approved["approvals"]) == len(asked) * len(ROLES)
    return path


def timed(*arguments, **options):
    began = time.monotonic()
    call(*arguments, **options)
    return time.monotonic() - began


# The longest that a write for another client waits while these entries are submitted.
def neighbors_wait(entries, status, meanwhile):
    with ThreadPoolExecutor() as pool:
        submitted = pool.submit(call, "slow submit", bo, "POST", client + "/corrections",
                                {"reason": "r", "entries": entries}, [status])
        meanwhile()
        waits = [0]
        while not submitted.done():
            waits.append(timed("neighbor", ann, "POST", "/clients", {"name": "Small", "country": "mexico"}))
            time.sleep(0.01)
        submitted.result()
    return max(waits)


# Each is tried up to three times, since a busy machine can hold up a write too.
def check_neighbors():
    judging = timed("submit", bo, "POST", client + "/corrections", {"reason": "r", **draft})

    def change_books():
        time.sleep(judging / 3)
        call("revise", ann, "PUT", f"{client}/figures/{code('f', 0)}/formula", {"terms": [], "plus": time.monotonic_ns() % 10**9})

    # The second account overflows only in the last combination, which has all six passes.
    huge = {"date": "1996-01-15", "memo": "m", "lines": [
        {"account": account, "side": side, "amount": 9_999_999_999_993.5}
        for account, side in [("a1000", "debit"), (f"a{ACCOUNTS - 1}", "credit")]]}
    cases = {"is refused": ([huge], 422, lambda: None), "has to be judged again": (draft["entries"], 201, change_books)}
    stalls = [name for name, case in cases.items() if all(neighbors_wait(*case) > judging / 2 for _ in range(3))]
    assert not stalls, f"other clients wait for a draft that {' or '.join(stalls)}"


# The correction goes to a colleague and back, as often as it may.
def check_hand_overs(path):
    shown = call("show", bo, "GET", path)
    for to in [person, bo] * (HAND_OVERS // 2):
        handed = call("hand over pass", ann, "POST", path + "/hand-over", {"to": to["id"]})
    assert len(handed["hand_overs"]) == HAND_OVERS and {**handed, "hand_overs": []} == shown


# Three more corrections are posted, the last report is amended, and then all four are undone.
def check_trails():
    global draft
    for path in passes[2:4]:
        call("post", bo, "POST", path + "/entries", draft)
    half = ("post", bo, "POST", passes[4] + "/entries", {"entries": [entry("1996-01-15", 0.5)]})
    assert call(*half, key="half") == call(*half, key="half")
    check_hand_overs(passes[4])
    call(*half)
    ids = [path.rsplit("/", 1)[1] for path in passes[:1] + passes[2:5]]
    flagged = call("amendments", bo, "GET", client + "/amendments")["to_amend"]
    assert [it["corrections"] for it in flagged] == [ids] * FILINGS

    filing = f"{client}/periods/{flagged[-1]['period']}/filings/{flagged[-1]['report']}"
    figures = {it["figure"]: it["now"] for it in flagged[-1]["differences"]}
    assert call("file", ann, "POST", filing, {"receipt": "r", "figures": figures})["versions"][1]["settles"] == ids

    draft = {"entries": [entry("1996-01-15", len(ids))]}
    for line in draft["entries"][0]["lines"]:
        line["side"] = "debit" if line["side"] == "credit" else "credit"
    undo = approved_draft()
    call("issue", bo, "POST", undo + "/pass")
    assert len(call("post", bo, "POST", undo + "/entries", draft)["to_amend"]) == 1

    versions = call("trail", bo, "GET", filing + "/trail")["versions"]
    for version, count in zip(versions, [len(ids), 1], strict=True):
        for it in version["figures"]:
            amounts = [it["filed"], it["unexplained"]] + [part["change"] for part in it["parts"]]
            assert len(it["parts"]) == count and round(sum(amounts), 2) == it["books"]
    assert FILE_EVERY > 1 or max(slowest["post"][0], slowest["file"][0]) < 1


try:
    with running():
        ann, bo = (sign_in("/join", name) for name in ["ann", "bob"])
        client = "/clients/" + call("client", ann, "POST", "/clients", {"name": "Big", "country": "brazil"})["id"]
        call("roles", ann, "PUT", f"{client}/people/{ann['id']}", {"roles": ["owner"] + ROLES})
        call("roles", ann, "PUT", f"{client}/people/{bo['id']}", {"roles": ["bookkeeper"]})
        approvers = [ann]
        for number in range(PEOPLE - 2):
            person = sign_in("/join", f"person{number}")
            is_approver = len(approvers) < APPROVERS
            call("roles", ann, "PUT", f"{client}/people/{person['id']}", {"roles": ROLES if is_approver else ["bookkeeper"]})
            if is_approver:
                approvers.append(person)
        set_up()

        draft = {"entries": [entry("1996-01-15")]}
        passes = []
        for _ in range(PASSES):
            passes.append(approved_draft())
            call("issue", bo, "POST", passes[-1] + "/pass")
        seventh = approved_draft()  # This one is judged with every combination of the six.
        assert call("hand over draft", bo, "POST", seventh + "/hand-over", {"to": person["id"]})["waiting_for"] == []
        check_neighbors()

        done = call("post", bo, "POST", passes[0] + "/entries", draft)
        assert len(done["to_amend"]) == len(done["disturbed"]) == FILINGS
        assert all(len(it["changes"]) == PER_REPORT for it in done["disturbed"])
        call("close pass", bo, "POST", passes[1] + "/close")
        call("list corrections", bo, "GET", client + "/corrections")

    with running() as server:
        assert call("amendments", bo, "GET", client + "/amendments")["to_amend"] == done["to_amend"]
        assert call("show", bo, "GET", passes[2])["status"] == "open"
        check_trails()
        stop(server)
finally:
    for label, (seconds, size) in slowest.items():
        print(f"{label:18} {seconds:6.3f} s {size:>10} bytes")
