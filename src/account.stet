// Signing in, and a user's own account.
import calls { Edit }
import server/backend { Password, Session, Tx, User }
import ./access
import ./desk_log
import ./spelling
import ./state { database, State }

pub type UserName = state.UserName

pub fn name_of(db: State, user_id: Str) -> UserName { db.names.get(user_id) else "Someone" }

// The page goes by these to offer only what the server would allow.
pub data Me { name: UserName, is_editor: Bool, is_admin: Bool }

export query me(user: User, db: State) -> Me {
  Me {
    name: name_of(db, user.id),
    is_editor: access.is_editor(user),
    is_admin: access.is_admin(user),
  }
}

export mutation rename(user: User, edit db: State, edit tx: Tx, name: Edit<UserName>) -> UserName {
  old_name = name_of(db, user.id)
  new_name = name.over(old_name)
  if new_name == old_name { return new_name }

  check_new_name(db, user.id, new_name)
  db.names.put(user.id, new_name)
  desk_log.write(edit db, edit tx, "Changed their name from {old_name} to {new_name}")
  new_name
}

// A name is a byline, and signs the log, so nobody can take another's, or disguise it as a new one.
pub fn check_new_name(db: State, user_id: Str, name: Str) {
  if spelling.stray_character(name) is some(stray) {
    allowed = "letters, accents, digits, spaces and punctuation"
    code = Int(u32(stray)).hex(4).upper_ascii()  // It may be one that doesn't show.
    fail calls.invalid("A name can have only {allowed}, and this one has U+{code}.")
  }

  for row in db.names.all() {
    if row.key() != user_id and spelling.looks_same(row.value(), name) {
      fail calls.invalid("Someone else in the newsroom has that name.")
    }
  }
}

// Every account can read stories before their time, so an editor invites each person. The page
// never calls this, and it's here to tell anyone who does.
// allow(unread): they give a request to join its shape, which is checked before it's refused.
export mutation join(
  edit _: Session,
  name: UserName,
  email: Text,
  password: Password,
  code: Text?,
) by anyone {
  safe to repeat

  fail calls.forbidden("You need an invitation to join.")
}

export mutation sign_in(edit session: Session, email: Text, password: Password) by anyone {
  safe to repeat

  backend.sign_in(edit session, email, password, database)
}

export mutation change_password(
  edit session: Session,
  user: User,
  old_password: Password,
  new_password: Password,
) {
  backend.change_password(edit session, user, old_password, new_password, database, (_, _) => {})
}
