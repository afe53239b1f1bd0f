// The paper's name and motto.
import calls { Edit }
import server/backend { Staff, Tx, User }
import ./desk_log
import ./state { State }

pub type PaperName = Text
  where not it.is_blank() and it.char_count() <= 40, "Enter a name of up to 40 characters."

pub type Motto = Text where it.char_count() <= 80, "Keep the motto to 80 characters."

pub data Masthead { name: PaperName, motto: Motto }

pub fn Masthead.of(db: State) -> Masthead { Masthead { name: db.paper_name, motto: db.motto } }

export query get(_: User, db: State) -> Masthead { Masthead.of(db) }

export mutation change(_: Staff, edit db: State, edit tx: Tx, edited: Edit<Masthead>) -> Masthead {
  changed = edited.over(Masthead.of(db))
  if changed != Masthead.of(db) { desk_log.write(edit db, edit tx, "Changed the masthead") }
  (db.paper_name, db.motto) = (changed.name, changed.motto)
  changed
}
