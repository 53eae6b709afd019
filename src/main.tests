// These tests run the real server on a simulated network, disk and clock.
import server/scenarios { TestClient, anonymous, as_user, kill, start }

fn with_server(scene: fn()) { scenarios.run(main, scene) }

fn sign_up(name: Str) -> TestClient {
  as_user(name).with_login(anonymous().post("/join", "name={name}&password={name}+password", :form))
}

test "whoever creates a client owns it" with scenarios {
  with_server(() => {
    body = `{"name":"Tacos SA","country":"mexico"}`
    expect anonymous().post("/clients", body).status() == 401

    created = sign_up("ann").post("/clients", body)
    expect created.status() == 201 and created.text_at("currency") == "MXN"
    expect created.json_at("people.0.roles") == `["owner"]`
  })
}
