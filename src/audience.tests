import ./roles { Role }

fn member(id: Str, role: Role) -> Member {
  Member { id, name: "{id}@example.com", role: role.rank() }
}

fn mailed(on_duty: List<Text>, for_every_lead: Bool = false) -> Text {
  team = [
    member("admin", :admin),
    member("lena", :lead),
    member("piet", :pilot),
    member("pia", :pilot),
    member("olga", :observer),
    Member { ..member("left", :lead), disabled: true },
    Member { ..member("new", :lead), invited: true },
  ]

  of(team, on_duty, for_every_lead).map(it => copy it.id).join(" ")
}

test "an alert is for those on duty, and for every lead and admin if none of them is on" {
  expect mailed([]) == "admin lena"
  expect mailed(["piet"]) == "admin lena piet"
  expect mailed(["piet", "lena"]) == "lena piet"
  expect mailed(["admin"]) == "admin"
  expect mailed(["piet", "lena"], for_every_lead: true) == "admin lena piet"
}

test "someone who gets no alerts doesn't count as on duty, even if they're saved as that" {
  expect mailed(["olga", "left", "new"]) == "admin lena"
}
