import server/scenarios { anonymous }
import ./scenes { add_interpreter, admin, fake_keys, with_server }

with scenarios, Keys, KeyChecks = fake_keys()

test "only admins hand out tokens, and a new token ends the last one" {
  with_server(() => {
    ann = add_interpreter("Ann")
    expect ann.client.get("/languages").status() == 200
    expect anonymous().get("/languages").status() == 401
    expect ann.client.post("/accounts/{ann.id}/token", "").status() == 403
    expect admin().post("/accounts/{ann.id}/token", "").status() == 201
    expect ann.client.get("/languages").status() == 401
  })
}

test "a second admin can list the accounts, and isn't shown their tokens" {
  with_server(() => {
    ada = scenes.add_account("Ada", `{"name":"Ada","role":"admin"}`).client
    expect ada.get("/accounts").json_at("items.1") == `{"id":2,"name":"Ada","role":"admin"}`
    expect add_interpreter("Ann").client.get("/accounts").status() == 403
  })
}
