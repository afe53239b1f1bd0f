// What a writer is shown when a colleague has changed the words that she's editing.
import test_tabs { BrowserTab, css }
import server/scenarios { wait }
import ./filing { Filing }
import ./main { play }
import ./newsroom { Newsroom, edit_form, filing_of }

with scenarios, test_tabs

// Also returns the id of Ann's one story, which is live.
fn newsroom_with(body: Str) -> (Newsroom, Text) {
  room = Newsroom()
  id = room.ann.send(Server.filing.add(Filing { ..filing_of("Audit", room.city), body }))
  (room, id)
}

// Has Eve save an edit, and gives Ann's open form time to hear of it.
fn eve_saves_first(room: Newsroom, id: Str, change: fn(edit Filing)) {
  room.revise(room.eve, id, change)
  wait(3s)
}

// The paragraphs that the form gives as only in the saved text, and those only in the writer's.
fn shown(tab: BrowserTab, part: Str) -> (List<Text>, List<Text>) {
  under = css("section[aria-label='In the saved {part}, and not in yours'] p")
  over = css("section[aria-label='In yours, and not in the saved {part}'] p")
  (tab.texts(under), tab.texts(over))
}

const accusation = "Smith stole the money."

fn audit(first: Str, second: Str, last: Str) -> Text {
  middle = List.filled_by(5, i => "Finding {i + 1} is that the accounts were kept in pencil.")
  "{first}\n\n{second}\n\n{middle.join("\n\n")}\n\n{last}"
}

test "before she chooses whose story to keep, a writer is shown each paragraph that differs" {
  play(() => {
    (room, id) = newsroom_with(audit("Teh audit is out.", "It took a year.", accusation))
    anns = audit("Teh audit is out.", "It took a month.", accusation)
    eves = audit("The audit is out.", "It took a year.", "The money is missing.")
    var tab = edit_form(room.ann, id)
    tab.type("Story", anns)
    is_restored = each(false, true)
    if is_restored { tab.close() }
    eve_saves_first(room, id, it => { it.body = copy eves })
    if is_restored { tab = edit_form(room.ann, id) }

    tab.click("Save")
    expect room.saved(id).body == eves
    expect shown(tab, "story")
      == (
        ["The audit is out.", "It took a year.", "The money is missing."],
        ["Teh audit is out.", "It took a month.", accusation],
      )

    keeps_hers = each(true, false)
    tab.click(if keeps_hers { "Keep mine" } else { "Use theirs" })
    expect shown(tab, "story") == ([], [])
    tab.click("Save")
    expect room.saved(id).body == if keeps_hers { anns } else { eves }
  })
}

test "a paragraph that a colleague deleted from the end of the longest story is shown" {
  play(() => {
    findings = List.filled_by(399, i => "Finding {i.zero_pad(3)}: {"word ".repeat(16)}ends.")
    rest = findings.join("\n\n")
    (room, id) = newsroom_with("{rest}\n\n{accusation}")
    expect room.saved(id).body.size > 39_900
    tab = edit_form(room.ann, id)
    tab.focus("Story")
    tab.paste("Story", "\nNew.\n")
    eve_saves_first(room, id, it => { it.body = copy rest })
    tab.click("Save")
    (only_saved, only_hers) = shown(tab, "story")
    expect only_saved == [] and only_hers.sorted() == ["New.", accusation]
  })
}

test "all of a colleague's summary is shown, though only its end was changed" {
  play(() => {
    (room, id) = newsroom_with("It's out.")
    start = "word ".repeat(59)
    eve_saves_first(room, id, it => { it.summary = "{start}true." })
    tab = edit_form(room.ann, id)
    tab.type("Summary", "Word {start[5..]}true.")
    eve_saves_first(room, id, it => { it.summary = "{start}lies." })
    tab.click("Save")
    expect shown(tab, "summary") == (["{start}lies."], ["Word {start[5..]}true."])
  })
}

test "if a colleague only moved a paragraph, the form says that no wording differs" {
  play(() => {
    (room, id) = newsroom_with("One.\nTwo.")
    tab = edit_form(room.ann, id)
    tab.type("Story", "One.\n\nTwo.")
    eve_saves_first(room, id, it => { it.body = "Two.\nOne." })
    tab.click("Save")
    expect tab.is_visible("Yours has the same paragraphs as the saved story, arranged differently.")
  })
}

test "nothing is compared if a colleague changed only the headline, and the writer the story" {
  play(() => {
    (room, id) = newsroom_with("It's out.")
    tab = edit_form(room.ann, id)
    tab.type("Story", "It's late.")
    eve_saves_first(room, id, it => { it.headline = "City audit" })
    tab.click("Save")
    expect shown(tab, "story") == ([], []) and shown(tab, "headline") == ([], [])
    tab.click("Save")
    expect (room.saved(id).headline, room.saved(id).body) == ("City audit", "It's late.")
  })
}

test "a writer keeps her own headline and a colleague's story, and each is compared until then" {
  play(() => {
    (room, id) = newsroom_with("It's out.")
    tab = edit_form(room.ann, id)
    tab.type("Headline", "Audit is late")
    tab.type("Story", "By Ann.")
    eve_saves_first(room, id, it => { (it.headline, it.body) = ("City audit", "By Eve.") })
    tab.click("Save")
    expect shown(tab, "headline") == (["City audit"], ["Audit is late"])
    expect shown(tab, "story") == (["By Eve."], ["By Ann."])

    tab.click(css(".words:has(input) button", text: "Keep mine"))
    expect shown(tab, "headline") == ([], []) and shown(tab, "story") == (["By Eve."], ["By Ann."])
    tab.click("Use theirs")
    tab.click("Save")
    expect (room.saved(id).headline, room.saved(id).body) == ("Audit is late", "By Eve.")
  })
}

// ## Any two edits

// What one person does to a paragraph. Both may make the same `:corrected`.
type Touch = kept | deleted | corrected | rewritten | repeated | moved_to_end
type Touches = List<(Touch, Touch)> where 1 <= it.size <= 4

// How the colleague's edit comes to meet the writer's.
type Meeting = while_typing | while_saving | while_closed | after_keeping_hers

table Part | label: Str | is_long: Bool {
  headline | "Headline" | false
  summary  | "Summary"  | false
  story    | "Story"    | true
}

fn Part.of(self, filing: Filing) -> Text {
  match self {
    :headline => filing.headline
    :summary => filing.summary
    :story => filing.body
  }
}

fn Part.set(self, edit filing: Filing, paragraphs: [Text]) {
  match self {
    :headline => filing.headline = @text(paragraphs)
    :summary => filing.summary = @text(paragraphs)
    :story => filing.body = @text(paragraphs)
  }
}

fn Part.text(self, paragraphs: [Text]) -> Text {
  paragraphs.join(if self is :headline { " " } else { "\n\n" })
}

// A story's paragraphs differ only at their ends, after more than a short quote would show.
fn Part.version(self, touches: [Touch], who: Str) -> List<Text> {
  var paragraphs: List<Text> = ["By {who}."], moved = List<Text>()
  for i, touch in touches {
    start = if @is_long { "{"word ".repeat(40)}{i}" } else { "{i}" }
    match touch {
      :kept => paragraphs.push("{start}.")
      :deleted => {}
      :corrected => paragraphs.push("{start}!")
      :rewritten => paragraphs.push("{start} <b>{who}.")
      :repeated => paragraphs.extend(["{start}.", "{start}."])
      :moved_to_end => moved.push("{start}.")
    }
  }

  paragraphs + moved
}

fn paragraphs_of(text: Str) -> List<Text> {
  text.lines().filter(line => not line.is_blank()).map(line => Text(line))
}

// Taking away what's shown as one side's, and adding the other's, has to give the other's text.
test "the paragraphs that are shown are all that keeping her own words would change" (
  part: Part,
  touches: Touches,
  meeting: Meeting,
) {
  set_time_limit(5m)
  play(() => {
    (room, id) = newsroom_with("It's out.")
    eve_saves_first(
      room,
      id,
      it => part.set(edit it, part.version(touches.map(_ => Touch.kept), "Bo")),
    )
    anns = part.text(part.version(touches.map(it => it.0), "Ann"))
    var tab = edit_form(room.ann, id)
    tab.type(part.label, "")
    tab.paste(part.label, anns)
    match meeting {
      :while_typing => {}
      :while_saving => {
        tab.set_network(:late_request(5s), only: "/_calls/filing/revise")
        tab.click("Save")
      }
      :while_closed => tab.close()
      :after_keeping_hers => {
        eve_saves_first(room, id, it => part.set(edit it, ["An earlier edit."]))
        tab.click("Save")
        tab.click("Keep mine")
      }
    }

    eve_saves_first(
      room,
      id,
      it => part.set(edit it, part.version(touches.map(both => both.1), "Eve")),
    )
    eves = part.of(room.saved(id))
    if meeting is :while_closed { tab = edit_form(room.ann, id) }
    if meeting is :while_saving { wait(10s) } else { tab.click("Save") }

    (only_saved, only_hers) = shown(tab, part.name)
    expect part.of(room.saved(id)) == eves
    expect (paragraphs_of(eves) + only_hers).sorted() == (paragraphs_of(anns) + only_saved).sorted()
    expect not only_saved.any(it => only_hers.has(it))

    tab.click("Keep mine")
    tab.click("Save")
    expect part.of(room.saved(id)) == anns
  })
}
