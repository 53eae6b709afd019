// Scenes about creating a client with the vendor's key, and about its people.
import server/scenarios {
  Checkpoint, TestClient, anonymous, count_writes_containing, run_command, start,
}
import /src/main
import ./office { create_and_leave, open_office, refusal, sign_up, tacos, vendor_key, with_server }

with scenarios

test "whoever creates a client owns it" {
  with_server(() => {
    expect anonymous().post("/clients", tacos).status() == 401
    expect anonymous().with_header("vendor-key", vendor_key).post("/clients", tacos).status() == 401

    created = sign_up("ann").as_vendor().post("/clients", tacos)
    expect created.status() == 201 and created.text_at("currency") == "MXN"
    expect created.json_at("people.0.roles") == `["owner"]`
  })
}

test "someone who has only signed up can't create a client" {
  with_server(() => {
    eva = sign_up("eva").api
    for api in [
      eva,
      eva.with_header("vendor-key", ""),
      eva.with_header("vendor-key", "a-long-vendor-secret-000"),
      eva.with_header("vendor-key", "{vendor_key}1"),
      eva.with_header("vendor-key", vendor_key.upper_ascii()),
      TestClient { ..eva, headers: eva.headers + [("vendor-key", "a"), ("vendor-key", "b")] },
    ] {
      for body in [tacos, "not JSON"] {
        expect refusal(api.post("/clients", body)) == "403 not_vendor"
      }
    }

    expect eva.get("/clients").int_at("clients.size") == 0
  })
}

const one_account = `{"accounts":[{"code":"cash","name":"Bancos"}]}`

test "the vendor hands a client over, and its key opens no books and is kept nowhere" {
  with_server(() => {
    (vera, ana) = (sign_up("vera"), sign_up("ana"))
    path = create_and_leave(vera, ana)
    expect vera.as_vendor().get(path).status() == 404
    expect vera.as_vendor().post("{path}/accounts", one_account).status() == 404
    expect ana.api.post("{path}/accounts", one_account).status() == 201

    // The key also goes with a write whose reply is stored, and with one that's refused.
    once = vera.with_key("second").as_vendor()
    for (body, status) in [("not JSON", 400), (tacos, 201)] {
      reply = once.post("/clients", body)
      expect reply.status() == status and not reply.contains(vendor_key)
    }

    expect count_writes_containing("Tacos SA") > 0 and count_writes_containing(vendor_key) == 0
    beginning = Checkpoint {}
    expect beginning.places_reached("POST /clients").has(:log)
    expect beginning.places_reached(vendor_key) == []
  })
}

test "with no key set, nobody creates a client, and those that exist work as before" {
  with_server(() => {
    (vera, ana) = (sign_up("vera"), sign_up("ana"))
    path = create_and_leave(vera, ana)
    start(["VENDOR_KEY="])
    expect ana.api.get(path).text_at("name") == "Tacos SA"
    expect ana.api.post("{path}/accounts", one_account).status() == 201
    for api in [vera.as_vendor(), vera.api.with_header("vendor-key", ""), vera.api] {
      expect refusal(api.post("/clients", tacos)) == "403 not_vendor"
    }
  })
}

test "a key that was never set is the same as an empty one" {
  scenarios.run(main.main, () => {
    vera = sign_up("vera")
    for api in [vera.as_vendor(), vera.api.with_header("vendor-key", ""), vera.api] {
      expect refusal(api.post("/clients", tacos)) == "403 not_vendor"
    }
  })
}

test "a key of under 16 bytes stops the service" {
  scenarios.run(main.main, autostart: false, () => {
    for key in ["~", "short", "fifteen-bytes-x"] {
      ended = run_command("VENDOR_KEY='{key}'")
      expect ended.exit_code == 2
      expect ended.stderr.contains("VENDOR_KEY") and not ended.stderr.contains(key)
    }

    // This has 16 bytes, in fewer characters.
    start(["VENDOR_KEY=contraseña-año"])
    api = sign_up("vera").api.with_header("vendor-key", "contraseña-año")
    expect api.post("/clients", tacos).status() == 201
  })
}

test "an owner gives and takes roles, and a client always has an owner" {
  with_server(() => {
    office = open_office("ann")
    bookkeeper = office.bookkeeper
    expect bookkeeper.api.get("/clients").text_at("clients.0.name") == "ann SA"

    promotion = bookkeeper.api.put("{office.path}/people/{bookkeeper.id}", `{"roles":["director"]}`)
    expect refusal(promotion) == "403 wrong_role"
    expect refusal(office.set_roles(office.owner, `["director"]`)) == "409 last_owner"

    expect office.set_roles(bookkeeper, "[]").int_at("people.size") == 4
    expect office.get("").status() == 404
    expect bookkeeper.api.get("/clients").int_at("clients.size") == 0
  })
}
