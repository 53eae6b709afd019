#!/usr/bin/env python3
"""Fills the built server's memory. An owner can still remove someone, even under a key."""
from service import call, running, send, sign_in

with running(STET_MEMORY="64M"):
    ana, beto = (sign_in("/join", name) for name in ["ana", "beto"])
    client = "/clients/" + call(ana, "POST", "/clients", {"name": "Tacos SA", "country": "mexico"})["id"]
    roles = f"{client}/people/{beto['id']}"
    call(ana, "PUT", roles, {"roles": ["bookkeeper"]})
    call(ana, "POST", client + "/accounts", {"accounts": [{"code": code, "name": code} for code in "ab"]})
    call(ana, "POST", client + "/periods", {"periods": [{"name": "jan", "first_day": "2026-01-01", "last_day": "2026-01-31"}]})

    lines = [{"account": "a", "side": "debit", "amount": 1}, {"account": "b", "side": "credit", "amount": 1}]
    entry = {"date": "2026-01-10", "memo": "m" * 1000, "lines": lines * 100}
    statuses = (send(beto, "POST", client + "/entries", entry)[0] for _ in range(20_000))
    assert next(status for status in statuses if status != 201) == 507

    assert len(call(ana, "PUT", roles, {"roles": []}, "remove")["people"]) == 1
