// Who may see and do what. An export that's only for editors says so by taking `Staff`. Every other
// test of who is asking is in this file.
import calls
import server/backend { Staff, User }
import server/private_rows { Private }
import ./roles { Role }
import ./state { State }
import ./story { Article, Story }
import ./time_locks { Locks }

// ## Readers

// This is what the claims go by. It doesn't use `Story.is_live`, so that a slip there is caught.
pub spec fn is_for_readers(db: State, id: Str, now: Moment) -> Bool {
  db.story(id) is some(saved)
    and saved.withdrawal is none
    and saved.appears_at <= now < saved.expires_at
}

pub spec fn words_of(db: State, id: Str) -> Article? {
  sealed = try db.articles.row(id)
  sealed.read(private_rows.read_as(sealed.owner))
}

// Returns a story and its words if readers may see it now.
pub fn published(db: State, id: Str, now: Moment) -> (Story, Article)? {
  claim if result is not none { is_for_readers(db, id, now) }
  claim if db.is_valid() and is_for_readers(db, id, now) { result is not none }
  claim if result is some((saved, words)) { saved == db.story(id) and words == words_of(db, id) }

  saved = try db.stories.get(id)
  if not saved.is_live(now) { return none }
  sealed = try db.articles.get(id)
  (saved, try sealed.read(private_rows.read_as(sealed.owner)))
}

// ## Staff
// Everyone who has an account works in the newsroom, so any `User` may read every story.

pub fn is_editor(user: User) -> Bool { user.role >= Role.editor.rank() }
pub fn is_admin(user: User) -> Bool { user.role >= Role.admin.rank() }

pub fn unseal<T>(_: User, sealed: Private<T>) -> read T {
  from sealed

  sealed.read(private_rows.read_as(sealed.owner)) else panic("it was read as its owner")
}

pub fn every_story(db: State, _: User) -> List<(Text, Story)> { db.stories.all().to_list() }
pub fn any_story(db: State, _: User, id: Str) -> Story { find_story(db, id) }
pub fn story_for_editor(db: State, _: Staff, id: Str) -> Story { find_story(db, id) }

fn find_story(db: State, id: Str) -> Story {
  db.stories.get(id) else fail calls.not_found("There's no such story.")
}

pub fn article(db: State, user: User, id: Str) -> Article {
  db.articles.read(id, sealed => copy unseal(user, sealed)) else panic("every story has its words")
}

// A list can use this without copying each story's body.
pub fn headline(db: State, user: User, id: Str) -> Text {
  db.articles.read(id, sealed => copy unseal(user, sealed).headline)
    else panic("every story has its words")
}

pub fn may_edit(user: User, saved: Story) -> Bool { is_editor(user) or saved.author_id == user.id }

pub fn story_to_edit(db: State, user: User, id: Str) -> Story {
  saved = any_story(db, user, id)
  if not may_edit(user, saved) {
    fail calls.forbidden("Only its writer or an editor can change this story.")
  }

  saved
}

pub fn locks_for(db: State, user: User, id: Str, now: Moment) -> Locks {
  saved = story_to_edit(db, user, id)
  if is_editor(user) { return Locks {} }
  time_locks.for_reporter(saved, db.layout.is_pinned(id, now), now)
}
