// Scenes get their users from `joined` and `signed_in`, and from people.tests.
//
// `Server.FILE.NAME(…)` makes the call that the page would. A client's `send` sends it and returns
// the result, or fails as it would on the page. `post_call` returns the whole reply.
import test_tabs { BrowserTab, css, open_tab }
import server/scenarios { Checkpoint, TestClient, anonymous, as_user, becomes_true, last_as_reply }
import ./main { play }
import ./people { invited }

// A reporter who has accepted an invitation.
pub fn joined(name: Str) -> TestClient { invited(name).0 }

// Returns the code in the newest mail to them, which starts with a link that ends in it.
pub fn mailed_code(name: Str, since: Checkpoint) -> Text {
  to_them: Text = "MAIL {name}@example.com"
  expect becomes_true(20s, () => not since.outgoing_calls(to_them).is_empty())
  line = copy last_as_reply(since.outgoing_calls(to_them)).body.lines()[0]
  Text(line.cut('#').1 else panic("the link has no code"))
}

// The settings in `play` add an admin, who is `signed_in("admin")`.
pub fn signed_in(name: Str) -> TestClient {
  signing_in = Server.account.sign_in("{name}@example.com", "a-password")
  as_user(name).with_login(anonymous().post_call(signing_in))
}

pub fn sign_in_by_form(tab: BrowserTab, name: Str, password: Str) {
  tab.type("Email", "{name}@example.com")
  tab.type("Password", password)
  tab.click("Sign in")
}

test "signing in takes the right password, which its owner can change" with scenarios, test_tabs {
  play(() => {
    (_, tab) = (joined("ann"), open_tab("/account"))
    sign_in_by_form(tab, "ann", "a-wrong-one")
    expect tab.is_visible("Those details don't match an account.")
    sign_in_by_form(tab, "ann", "a-password")
    tab.visit("/account")
    tab.type("Current password", "a-password")
    tab.type("New password", "another-password")
    tab.click("Change password")
    expect tab.is_visible("Your password has been changed.")
  })
}

test "a stranger is refused an account, and isn't offered one" with scenarios, test_tabs {
  play(() => {
    joining = Server.account.join("Zed", "zed@example.com", "a-password", each(none, "123456"))
    expect anonymous().send(joining) fails e
      and e.status == 403
      and e.message == "You need an invitation to join."
    expect anonymous().send(Server.account.sign_in("zed@example.com", "a-password")) fails _
    expect open_tab("/desk").texts(css("button, a"))
      == ["Sign in", "Forgot your password?", "Go to the front page"]
  })
}

test "someone changes their byline, but not to a colleague's" with scenarios, test_tabs {
  play(() => {
    ann = joined("ann")
    tab = ann.open_tab("/account")
    tab.type("Your name, as readers see it", "ADMIN")
    tab.click("Save name")
    expect tab.is_visible("Someone else in the newsroom has that name.")
    tab.type("Your name, as readers see it", "Ann Okafor")
    tab.click("Save name")
    expect ann.send(Server.account.me()).name == "Ann Okafor"
  })
}
