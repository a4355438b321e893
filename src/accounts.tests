import server/scenarios { start }
import ./access { Role }
import ./scenes { Person, column, hire, signed_in, sign_up, with_server }

with scenarios

test "a curator finds a member and makes them the printer" {
  with_server(() => {
    (curator, moussa) = (hire("kadi", "curator"), sign_up("moussa"))
    expect curator.set_role(moussa, "printer").text_at("role") == "printer"

    first = curator.client.get("/members?limit=2")
    rest = curator.client.get("/members?from={first.text_at("next")}")
    expect first.int_at("items.size") == 2 and rest.int_at("items.size") == 1
    expect rest.text_at("items.0.id") == moussa.id and rest.text_at("items.0.role") == "printer"
  })
}

test "nobody raises their own role, and only the director dismisses a curator" {
  with_server(() => {
    (kadi, sira, printer) =
      (hire("kadi", "curator"), hire("sira", "curator"), hire("mo", "printer"))
    expect printer.set_role(printer, "curator").status() == 403
    expect kadi.set_role(kadi, "director").status() == 403
    expect kadi.set_role(printer, "director").status() == 403
    expect kadi.set_role(sira, "photographer").status() == 403

    expect signed_in("director").set_role(sira, "photographer").status() == 200
    expect sira.add_roll("matte", 610, 1_000).status() == 403
  })
}

test "nobody can be given the role of director" {
  with_server(() => {
    (director, kadi, awa) = (signed_in("director"), sign_up("kadi"), sign_up("awa"))
    members = director.client.get("/members")
    expect column(members, "items", "role").sorted() == ["director", "photographer", "photographer"]
    expect director.set_role(kadi, "director").status() == 403
    expect director.client.get("/members").body == members.body

    expect director.set_role(kadi, "curator").status() == 200
    expect kadi.set_role(awa, "director").status() == 403
    expect director.set_role(kadi, "photographer").status() == 200
    expect director.client.get("/members").body == members.body
  })
}

fn with_role(name: Str, role: Role) -> Person {
  if role is :director { signed_in("director") } else { hire(name, role.name) }
}

test "any role that's given, whoever gives it, can be taken away again" {
  (givers, held, given) = (each(Role.all), each(Role.photographer, :curator), each(Role.all))
  with_server(() => {
    (giver, kadi) = (with_role("sira", givers), with_role("kadi", held))
    _ = giver.set_role(kadi, given.name)
    expect signed_in("director").set_role(kadi, "photographer").status() == 200
    expect kadi.client.get("/reserve").status() == 403
  })
}

test "new startup settings make another director, and the earlier one stays" {
  with_server(() => {
    start(["DIRECTOR_NAME=sira", "DIRECTOR_PASSWORD=sira password"])
    (earlier, sira) = (signed_in("director"), signed_in("sira"))
    expect sira.set_role(earlier, each(Role.all).name).status() == 403
    expect column(earlier.client.get("/members"), "items", "role") == ["director", "director"]
  })
}
