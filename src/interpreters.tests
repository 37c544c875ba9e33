import keys
import server/scenarios
import ./scenes { add_interpreter, admin, fake_keys, listing, on_march_2, with_court }

with scenarios, Keys, keys.KeyChecks = fake_keys()

test "a listing replaces the last one, and times that touch are joined" {
  with_court(_ => {
    ann = add_interpreter("Ann")
    expect ann.client.get(ann.path()).body == `{"has_video":false,"skills":[],"availability":[]}`
    expect ann.list("fr=en").status() == 204
    expect ann.list("es>en", [on_march_2(12, 17), on_march_2(9, 12)]).status() == 204
    expect ann.client.get(ann.path()).body == listing("es>en", [on_march_2(9, 17)])
  })
}

test "a listing that makes no sense is refused, and changes nothing" {
  with_court(_ => {
    (ann, good) = (add_interpreter("Ann"), listing("es>en", [on_march_2(9, 17)]))
    expect ann.client.put(ann.path(), good).status() == 204
    for (right, wrong) in [
      (`"es"`, `"xx"`),
      (`"es"`, `"en"`),
      ("T17", "T09"),
      ("certified", "keen"),
    ] {
      expect ann.client.put(ann.path(), good.replace(right, wrong)).status() == 400
    }

    expect ann.client.get(ann.path()).body == good
  })
}

test "times at the ends of the calendar, or very close together, are kept or refused" {
  with_court(_ => {
    ann = add_interpreter("Ann")
    for (start, end, status) in [
      ("0000-01-01T00:00:00Z", "9999-12-31T23:59:59Z", 204),
      ("2027-03-02T09:00:00.0000001Z", "2027-03-02T09:00:00.0000002Z", 400),
    ] {
      span = "\{\"starts_at\":\"{start}\",\"ends_at\":\"{end}\"}"
      body = `{"has_video":true,"skills":[],"availability":[` + span + "]}"
      expect ann.client.put(ann.path(), body).status() == status
      expect ann.client.get(ann.path()).status() == 200
    }
  })
}

test "only the interpreter and the admins reach a listing" {
  with_court(clerk => {
    (ann, bo) = (add_interpreter("Ann"), add_interpreter("Bo"))
    expect admin().put(ann.path(), listing("es=en")).status() == 204
    expect bo.client.put(ann.path(), listing("")).status() == 403
    expect clerk.client.get(ann.path()).status() == 403
    expect clerk.client.put(clerk.path(), listing("es=en")).status() == 404
  })
}

test "earlier work is private, and only an admin can remove it" {
  with_court(clerk => {
    (ann, bo) = (add_interpreter("Ann"), add_interpreter("Bo"))
    (work, id) = ("{ann.path()}/work", ann.declare("Acme, Inc.").int_at("id"))
    expect ann.client.get(work).text_at("items.0.party") == "Acme, Inc."
    expect clerk.client.get(work).status() == 403 and bo.client.get(work).status() == 403
    expect ann.client.delete("{work}/{id}").status() == 403
    expect admin().delete("{bo.path()}/work/{id}").status() == 404
    expect admin().delete("{work}/{id}").status() == 204
    expect ann.client.get(work).int_at("items.size") == 0
  })
}
