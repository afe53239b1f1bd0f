// Taking a story away from readers, and giving it back.
import calls { Seen }
import server/backend { Staff, Tx }
import ./access
import ./desk_log
import ./state { State }
import ./story { Story, Withdrawal }

pub type Grounds = Text
  where not it.is_blank() and it.char_count() <= 200, "Say why, in up to 200 characters."

// This changes whenever a story's words, topic or times do, and each time that it's withdrawn.
pub data Version {
  id: Text,
  topic_id: Text,
  appears_at: Moment,
  expires_at: Moment,
  revised_at: Moment?,
  withdrawn_at: Moment?,
}

pub fn Version.new(id: Str, saved: Story) -> Version {
  Story { topic_id, appears_at, expires_at, revised_at, withdrawal, .. } = saved
  Version { id, topic_id, appears_at, expires_at, revised_at, withdrawn_at: withdrawal?.at }
}

// This takes no `Seen`, since it may be urgent and can be undone. A writer who keeps saving edits
// mustn't be able to hold it up.
export mutation withdraw(editor: Staff, edit db: State, edit tx: Tx, id: Text, grounds: Grounds) {
  claim db.has_same_times_as(old db) and db.has_same_ticks_as(old db)
  claim succeeds == ((old db).story(id) is some(before) and before.withdrawal is none)
  claim if succeeds {
    every at: Moment { not access.is_for_readers(db, id, at) }
  }

  var saved = access.story_for_editor(db, editor, id)
  if saved.withdrawal is not none { fail calls.invalid("This story has already been withdrawn.") }

  saved.withdrawal = Withdrawal { editor_id: editor.id, at: tx.now }
  db.stories.put(id, saved)
  desk_log.write(edit db, edit tx, "Withdrew the story: {grounds}", id)
}

// An editor only restores the version that they've read.
export mutation restore(editor: Staff, edit db: State, edit tx: Tx, seen: Seen<Version>) {
  claim db.has_same_times_as(old db) and db.has_same_ticks_as(old db)

  // Whichever story the editor was shown, readers get that revision, with its topic and its times.
  claim if succeeds {
    every shown: Story {
      if Version(seen.value.id, shown) == seen.value {
        db.stories.row(seen.value.id) is some(restored)
          and restored == Story {
            ..shown,
            author_id: restored.author_id,
            is_retimed: restored.is_retimed,
            is_topic_only: restored.is_topic_only,
            withdrawal: none,
          }
      }
    }
  }

  id = seen.value.id
  var saved = access.story_for_editor(db, editor, id)
  if saved.withdrawal is none { fail calls.invalid("This story isn't withdrawn.") }
  seen.check_unchanged(Version(id, saved))

  saved.withdrawal = none
  db.stories.put(id, saved)
  desk_log.write(edit db, edit tx, "Restored the story", id)
}
