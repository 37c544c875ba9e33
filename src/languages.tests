import keys
import server/scenarios
import ./scenes { add_interpreter, admin, fake_keys, with_server }

with scenarios, Keys, keys.KeyChecks = fake_keys()

test "an admin adds a language once, under one spelling, and says whether it's signed" {
  with_server(() => {
    expect scenes.add_language("ase", is_signed: true).status() == 201
    expect scenes.add_language("ase").status() == 409
    expect scenes.add_language("ASE").status() == 400
    expect admin().post("/languages", `{"code":"bfi","name":"BSL"}`).status() == 400

    ann = add_interpreter("Ann").client
    expect ann.post("/languages", `{"code":"es","name":"Spanish","is_signed":false}`).status()
      == 403
    expect ann.get("/languages").json_at("items")
      == `[{"code":"ase","name":"ase","is_signed":true}]`
  })
}
