#!/usr/bin/env python3
"""Runs the built server on data that the last release without trails wrote.

before_trails/ has that data. To write it again, run `upgrade.py --write` in an empty folder, with
PROGRAM set to a build of that release and PORT to a free port, and keep the folder data/.
"""
import pathlib
import shutil
import sys

from service import call, running, sign_in, stop

JAN, FEB = "2026-01", "2026-02"


def get(path):
    return call(beto, "GET", client + path)


def entry(date, debit, credit, amount):
    return {"date": date, "memo": "IVA", "lines": [{"account": debit, "side": "debit", "amount": amount},
                                                   {"account": credit, "side": "credit", "amount": amount}]}


def sale(amount):
    return {"entries": [entry("2026-01-20", "cash", "iva", amount)]}


def file(month, due):
    return call(ana, "POST", f"{client}/periods/{month}/filings/iva", {"receipt": "r", "figures": {"due": due}})


def reopen(amount):
    id = call(beto, "POST", client + "/corrections", {"reason": "r", **sale(amount)})["id"]
    call(ana, "POST", f"{client}/corrections/{id}/approve", {"stamp": get(f"/corrections/{id}/impact")["stamp"]})
    call(beto, "POST", f"{client}/corrections/{id}/pass")
    return id


def correct(amount):
    return call(beto, "POST", f"{client}/corrections/{reopen(amount)}/entries", sale(amount))["id"]


# The books of README.md's example, a sale of 900, an amendment, and a pass that's closed unused.
def write():
    call(ana, "PUT", f"{client}/people/{ana['id']}", {"roles": ["owner", "controller", "tax_officer"]})
    call(ana, "PUT", f"{client}/people/{beto['id']}", {"roles": ["bookkeeper"]})
    figures = [{"name": name, "formula": {"never_negative": True, "terms": [
        {"kind": "movement", "of": "iva", "times": times}, {"kind": "previous", "of": "credit", "times": times}]}}
        for name, times in [("credit", 1), ("due", -1)]]
    for path, body in {
        "accounts": {"accounts": [{"code": code, "name": code} for code in ["cash", "iva"]]},
        "periods": {"periods": [{"name": name, "first_day": name + "-01", "last_day": f"{name}-{days}"}
                                for name, days in [(JAN, 31), (FEB, 28)]]},
        "figures": {"figures": figures},
        "reports": {"name": "iva", "figures": ["due"], "approvals": [{"role": "tax_officer", "from": 0}]},
    }.items():
        call(ana, "POST", f"{client}/{path}", body)
    call(beto, "POST", client + "/entries", entry("2026-01-10", "iva", "cash", 1000))
    call(beto, "POST", client + "/entries", entry("2026-02-10", "cash", "iva", 300))
    for month in [JAN, FEB]:
        call(ana, "POST", f"{client}/periods/{month}/close")
        file(month, 0)
    correct(900)
    file(FEB, 50)
    call(beto, "POST", f"{client}/corrections/{reopen(1)}/close")


def february():
    return [version["figures"] for version in get(f"/periods/{FEB}/filings/iva/trail")["versions"]]


def due(filed, unexplained, parts, books):
    return [{"figure": "due", "filed": filed, "unexplained": unexplained,
             "parts": [{"correction": id, "change": change} for id, change in parts], "books": books}]


def to_amend(id):
    return [(it["period"], it["corrections"]) for it in get(f"/corrections/{id}")["to_amend"]]


def check():
    unused, a = (it["id"] for it in get("/corrections")["corrections"])
    first = [{"figure": "due", "filed": 0}]
    assert february() == [first, due(50, 150, [], 200)]
    assert get(f"/corrections/{a}")["disturbed"] == [] and to_amend(a) == [(FEB, [])]
    assert to_amend(unused) == []
    assert [get(f"/corrections/{id}")["hand_overs"] for id in [unused, a]] == [[], []]

    b = correct(250)
    assert february() == [first, due(50, 150, [(b, 100)], 300)]
    assert to_amend(a) == [(JAN, [b]), (FEB, [b])]

    assert [version["settles"] for version in file(FEB, 300)["versions"]] == [[], [], [b]]
    assert february() == [first, due(50, 150, [(b, 100)], 300), due(300, 0, [], 300)]
    assert to_amend(a) == [(JAN, [b])]


is_writing = sys.argv[1:] == ["--write"]
if not is_writing:
    shutil.copytree(pathlib.Path(__file__).parent / "before_trails", "data")
with running() as server:
    ana, beto = (sign_in("/join" if is_writing else "/login", name) for name in ["ana", "beto"])
    if is_writing:
        client = "/clients/" + call(ana, "POST", "/clients", {"name": "Tacos SA", "country": "mexico"})["id"]
        write()
    else:
        client = "/clients/" + call(ana, "GET", "/clients")["clients"][0]["id"]
        check()
    stop(server)
