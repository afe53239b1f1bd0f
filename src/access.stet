// Who may see and do what. An export that's only for editors says so by taking `Staff`. Every other
// test of who is asking is in this file.
import server/backend { User }
import ./roles { Role }

pub fn is_editor(user: User) -> Bool { user.role >= Role.editor.rank() }
pub fn is_admin(user: User) -> Bool { user.role >= Role.admin.rank() }
