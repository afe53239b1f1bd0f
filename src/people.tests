import calls { Edit }
import test_tabs { open_tab }
import unicode
import server/scenarios { TestClient, anonymous, checkpoint, start }
import ./account { mailed_code, signed_in }
import ./main { play }
import ./people
import ./reset
import ./roles { Role }

// Returns someone whom the admin has invited, and their account's id.
pub fn invited(name: Str, role: Role = :reporter) -> (TestClient, Text) {
  (admin, since) = (signed_in("admin"), checkpoint())
  admin.send(Server.people.invite(name, "{name}@example.com", role))
  anonymous().send(Server.reset.set_password(mailed_code(name, since), "a-password"))
  (signed_in(name), id_of(admin, name))
}

fn id_of(staff: TestClient, name: Str) -> Text {
  everyone = staff.send(Server.people.list())
  copy (everyone.first_where(it => it.email == "{name}@example.com") else panic("not listed")).id
}

test "an admin invites someone as an editor, demotes them, and disables them"
    with scenarios, test_tabs {
  play(() => {
    (office, since) = (signed_in("admin").open_tab("/account"), checkpoint())
    office.click("People")
    office.type("Their name", "ann")
    office.type("Their email", "ann@example.com")
    office.type("Their role", "editor")
    office.click("Invite")
    anonymous().send(Server.reset.set_password(mailed_code("ann", since), "a-password"))

    ann = signed_in("ann")
    expect ann.send(Server.people.list()).size == 2
    office.click("Make ann@example.com reporter")
    expect ann.send(Server.people.list()) fails e and e.kind is :forbidden
    office.click("Disable ann@example.com")
    expect ann.send(Server.people.list()) fails e and e.kind is :signed_out
  })
}

test "deleting an invitation frees its name" with scenarios, test_tabs {
  play(() => {
    ((eve, _), (ann, _)) = (invited("Eve", :editor), invited("Ann"))
    eve.send(Server.people.invite("Zed", "zed@example.com", :reporter))
    renaming = Server.account.rename(Edit.of("Ann", "Zed"))
    expect ann.send(renaming) fails e and e.message == "Someone else in the newsroom has that name."

    tab = eve.open_tab("/people")
    tab.click("Delete zed@example.com")
    expect not tab.screen().contains("Zed") and eve.send(Server.people.list()).size == 3
    expect ann.send(renaming) == "Zed"
  })
}

test "a disabled reporter can't sign in, and has their old password once they're enabled"
    with scenarios, test_tabs {
  play(() => {
    ((eve, _), _) = (invited("Eve", :editor), invited("Bo"))
    tab = eve.open_tab("/people")
    tab.click("Disable Bo@example.com")
    expect anonymous().send(Server.account.sign_in("Bo@example.com", "a-password")) fails _
    tab.click("Enable Bo@example.com")
    expect signed_in("Bo").send(Server.account.me()).name == "Bo"
  })
}

test "editors can't give a role, or change their equals or an admin" with scenarios {
  play(() => {
    ((ann, _), _) = (invited("ann", :editor), invited("bo", :editor))
    inviting = Server.people.invite("cy", "cy@example.com", :editor)
    expect ann.send(inviting) fails e and e.kind is :forbidden
    for person in ann.send(Server.people.list()) {
      expect ann.send(Server.people.set_disabled(person.id, true)) fails e and e.kind is :forbidden
    }
  })
}

test "an admin can disable another, even the first, but not themselves" with scenarios {
  play(() => {
    ((ann, ann_id), first) = (invited("ann", :admin), signed_in("admin"))
    ann.send(Server.people.set_disabled(id_of(ann, "admin"), true))
    expect first.send(Server.people.list()) fails e and e.kind is :signed_out
    expect ann.send(Server.people.set_disabled(ann_id, true)) fails e and e.kind is :forbidden
  })
}

test "nobody is invited under a colleague's name, which would let them sign the log with it"
    with scenarios {
  play(() => {
    ((eve, _), _) = (invited("Eve", :editor), invited("Ann"))
    expect eve.send(Server.people.invite(each("Ann", "ANN"), "bo@example.com", :reporter)) fails e
      and e.message == "Someone else in the newsroom has that name."
    expect eve.send(Server.people.list()).size == 3

    // An invitation can still be sent again.
    for _ in 0..2 {
      eve.send(Server.people.invite("Bo", "bo@example.com", :reporter))
    }

    expect eve.send(Server.people.list()).size == 4
  })
}

test "a reporter can't take an editor's name by adding an invisible character" with scenarios {
  play(() => {
    ((ann, _), _) = (invited("Ann"), invited("Eve", :editor))
    expect ann.send(Server.account.rename(Edit.of("Ann", "Eve\u{200B}"))) fails e
      and e.message == stray("200B")

    // This one counts as a letter.
    expect ann.send(Server.account.rename(Edit.of("Ann", "Eve\u{3164}"))) fails e
      and e.message == "Someone else in the newsroom has that name."
  })
}

fn stray(code: Str) -> Text {
  "A name can have only letters, accents, digits, spaces and punctuation, and this one has U+{code}."
}

test "a name that could pass for a colleague's is refused, as a change or in an invitation"
    with scenarios {
  play(() => {
    ((ann, _), (eve, _), _) = (invited("Ann"), invited("Eve", :editor), invited("Bo", :editor))
    (name, why) = each(
      ("Eve\u{2800}", stray("2800")),
      ("\u{202E}oB\u{202C}", stray("202E")),
      ("Eve\u{200D}", "Someone else in the newsroom has that name."),
      ("Zed\u{2800}", stray("2800")),
    )

    expect ann.send(Server.account.rename(Edit.of("Ann", name))) fails e and e.message == why
    expect eve.send(Server.people.invite(name, "cy@example.com", :reporter)) fails e
      and e.message == why
    expect eve.send(Server.people.list()).map(it => copy it.name).sorted()
      == ["Admin", "Ann", "Bo", "Eve"]
  })
}

test "a name in any script is saved, as a change or in an invitation" with scenarios {
  play(() => {
    ((ann, _), (eve, _)) = (invited("Ann"), invited("Eve", :editor))
    name = each("Zoë O’Neil-Díaz Jr.", "李明", "محمد علي", "अर्जुन", "علی\u{200C}رضا", "\u{415}ve")
    expect ann.send(Server.account.rename(Edit.of("Ann", name))) == name
    _ = ann.send(Server.account.rename(Edit.of(name, "Ann")))
    eve.send(Server.people.invite(name, "cy@example.com", :reporter))
    expect eve.send(Server.people.list()).any(it => it.name == name)
  })
}

// The first and last character of each of Unicode's categories, and those that steer text or join
// it.
fn assorted_characters() -> List<Char> {
  var codes = List.filled_by(48, i => 0x2000 + i) + List.filled_by(16, i => 0x2060 + i)
  for category in unicode.Category.all {
    ranges = unicode.category_ranges(category.label) else panic("it's a category")
    codes.extend([ranges[0], ranges[ranges.size - 1]])
  }

  codes.filter_map(code => Char.of(u32(code)))
}

test "a name is saved just when it's all letters, marks, digits, spaces, punctuation and joiners"
    with scenarios {
  play(() => {
    (ann, _) = invited("Ann")
    for i, character in assorted_characters() {
      kind = unicode.category(character).label
      is_fit = kind[0] is 'L' | 'M' | 'P'
        or kind is "Nd" | "Zs"
        or "\u{200C}\u{200D}".contains("{character}")
      name = ["{character}Ann {i}", "A{character}nn {i}", "Ann {i}{character}"][i % 3]
      was = ann.send(Server.account.me()).name
      reply = ann.post_call(Server.account.rename(Edit.of(was, name)))
      expect reply.status() == if is_fit { 200 } else { 400 }
      expect ann.send(Server.account.me()).name == if is_fit { name } else { was }
    }
  })
}

test "both forms say why a name is refused" with scenarios, test_tabs {
  play(() => {
    tab = signed_in("admin").open_tab("/account")
    tab.type("Your name, as readers see it", "Zed\u{2800}")
    tab.click("Save name")
    expect tab.is_visible(stray("2800"))
    tab.visit("/people")
    tab.type("Their name", "Zed+")
    tab.type("Their email", "zed@example.com")
    tab.click("Invite")
    expect tab.is_visible(stray("002B"))
  })
}

test "each admin that the settings add has a name of their own" with scenarios {
  play(() => {
    for name in ["second", "third"] { start(["ADMIN_EMAIL={name}@example.com"]) }
    everyone = signed_in("third").send(Server.people.list())
    expect everyone.map(person => copy person.name) == ["Admin", "Admin 2", "Admin 3"]
  })
}
