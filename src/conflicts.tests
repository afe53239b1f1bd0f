// What a writer is shown when a colleague has changed the words that she's editing.
import calls { Edit }
import test_tabs { BrowserTab, css }
import server/scenarios { wait }
import ./filing { Filing }
import ./main { play }
import ./newsroom { Newsroom, filing_of }

with scenarios, test_tabs

// A live story of Ann's.
data Shared { room: Newsroom, id: Text }

fn Shared.new(body: Str) -> Shared {
  room = Newsroom()
  id = room.ann.send(Server.filing.add(Filing { ..filing_of("Audit", room.city), body }))
  Shared { room, id }
}

fn Shared.saved(self) -> Filing { @room.eve.send(Server.filing.to_edit(@id)) }
fn Shared.anns_form(self) -> BrowserTab { @room.ann.open_tab("/desk/stories/{@id}/edit") }

fn Shared.eve_changes(self, change: fn(edit Filing)) {
  was = @saved()
  var typed = copy was
  change(edit typed)
  _ = @room.eve.send(Server.filing.revise(@id, Edit.of(was, typed)))
  wait(3s)
}

// The paragraphs that the form gives as only in the saved text, and those only in the writer's.
fn shown(tab: BrowserTab, part: Str) -> (List<Text>, List<Text>) {
  under = css("section[aria-label='In the saved {part}, and not in yours'] p")
  over = css("section[aria-label='In yours, and not in the saved {part}'] p")
  (tab.texts(under), tab.texts(over))
}

const accusation = "Smith stole the money."

fn audit(first: Str, second: Str, last: Str) -> Text {
  middle = List.filled_by(5, i => "Finding {i + 1} is that the accounts were kept in pencil.")
  "{first}\n\n{second}\n\n{middle.join("\n\n")}\n\n{last}"
}

test "before she chooses whose story to keep, a writer is shown each paragraph that differs" {
  play(() => {
    story = Shared(audit("Teh audit is out.", "It took a year.", accusation))
    anns = audit("Teh audit is out.", "It took a month.", accusation)
    eves = audit("The audit is out.", "It took a year.", "The money is missing.")
    var tab = story.anns_form()
    tab.type("Story", anns)
    is_restored = each(false, true)
    if is_restored { tab.close() }
    story.eve_changes(it => { it.body = copy eves })
    if is_restored { tab = story.anns_form() }

    tab.click("Save")
    expect story.saved().body == eves
    expect shown(tab, "story")
      == (
        ["The audit is out.", "It took a year.", "The money is missing."],
        ["Teh audit is out.", "It took a month.", accusation],
      )

    keeps_hers = each(true, false)
    tab.click(if keeps_hers { "Keep mine" } else { "Use theirs" })
    expect shown(tab, "story") == ([], [])
    tab.click("Save")
    expect story.saved().body == if keeps_hers { anns } else { eves }
  })
}

test "a paragraph that a colleague deleted from the end of the longest story is shown" {
  play(() => {
    findings = List.filled_by(399, i => "Finding {i.zero_pad(3)}: {"word ".repeat(16)}ends.")
    rest = findings.join("\n\n")
    story = Shared("{rest}\n\n{accusation}")
    expect story.saved().body.size > 39_900
    tab = story.anns_form()
    tab.focus("Story")
    tab.paste("Story", "\nNew.\n")
    story.eve_changes(it => { it.body = copy rest })
    tab.click("Save")
    (only_saved, only_hers) = shown(tab, "story")
    expect only_saved == [] and only_hers.sorted() == ["New.", accusation]
  })
}

test "all of a colleague's summary is shown, though only its end was changed" {
  play(() => {
    (story, start) = (Shared("It's out."), "word ".repeat(59))
    story.eve_changes(it => { it.summary = "{start}true." })
    tab = story.anns_form()
    tab.type("Summary", "Word {start[5..]}true.")
    story.eve_changes(it => { it.summary = "{start}lies." })
    tab.click("Save")
    expect shown(tab, "summary") == (["{start}lies."], ["Word {start[5..]}true."])
  })
}

test "if a colleague only moved a paragraph, the form says that no wording differs" {
  play(() => {
    story = Shared("One.\nTwo.")
    tab = story.anns_form()
    tab.type("Story", "One.\n\nTwo.")
    story.eve_changes(it => { it.body = "Two.\nOne." })
    tab.click("Save")
    expect tab.is_visible("Yours has the same paragraphs as the saved story, arranged differently.")
  })
}

test "nothing is compared if a colleague changed only the headline, and the writer the story" {
  play(() => {
    story = Shared("It's out.")
    tab = story.anns_form()
    tab.type("Story", "It's late.")
    story.eve_changes(it => { it.headline = "City audit" })
    tab.click("Save")
    expect shown(tab, "story") == ([], []) and shown(tab, "headline") == ([], [])
    tab.click("Save")
    expect (story.saved().headline, story.saved().body) == ("City audit", "It's late.")
  })
}

// ## Any two edits

// What one person does to a paragraph. Both may make the same `:corrected`.
type Touch = kept | deleted | corrected | rewritten | repeated | moved_to_end
type Touches = List<(Touch, Touch)> where 1 <= it.size <= 4

// How the colleague's edit comes to meet the writer's.
type Meeting = while_typing | while_saving | while_closed | after_keeping_hers

table Part | label: Str | is_long: Bool {
  headline | "Headline" | false
  summary  | "Summary"  | false
  story    | "Story"    | true
}

fn Part.of(self, filing: Filing) -> Text {
  match self {
    :headline => filing.headline
    :summary => filing.summary
    :story => filing.body
  }
}

fn Part.set(self, edit filing: Filing, paragraphs: [Text]) {
  match self {
    :headline => filing.headline = @text(paragraphs)
    :summary => filing.summary = @text(paragraphs)
    :story => filing.body = @text(paragraphs)
  }
}

fn Part.text(self, paragraphs: [Text]) -> Text {
  paragraphs.join(if self is :headline { " " } else { "\n\n" })
}

// A story's paragraphs differ only at their ends, after more than a short quote would show.
fn Part.version(self, touches: [Touch], who: Str) -> List<Text> {
  var paragraphs: List<Text> = ["By {who}."], moved = List<Text>()
  for i, touch in touches {
    start = if @is_long { "{"word ".repeat(40)}{i}" } else { "{i}" }
    match touch {
      :kept => paragraphs.push("{start}.")
      :deleted => {}
      :corrected => paragraphs.push("{start}!")
      :rewritten => paragraphs.push("{start} <b>{who}.")
      :repeated => paragraphs.extend(["{start}.", "{start}."])
      :moved_to_end => moved.push("{start}.")
    }
  }

  paragraphs + moved
}

fn paragraphs_of(text: Str) -> List<Text> {
  text.lines().filter(line => not line.is_blank()).map(line => Text(line))
}

// Taking away what's shown as one side's, and adding the other's, has to give the other's text.
test "the paragraphs that are shown are all that keeping her own words would change" (
  part: Part,
  touches: Touches,
  meeting: Meeting,
) {
  set_time_limit(5m)
  play(() => {
    story = Shared("It's out.")
    story.eve_changes(it => part.set(edit it, part.version(touches.map(_ => Touch.kept), "Bo")))
    anns = part.text(part.version(touches.map(it => it.0), "Ann"))
    var tab = story.anns_form()
    tab.type(part.label, "")
    tab.paste(part.label, anns)
    match meeting {
      :while_typing => {}
      :while_saving => {
        tab.set_network(:late_request(5s), only: "/_calls/filing/revise")
        tab.click("Save")
      }
      :while_closed => tab.close()
      :after_keeping_hers => {
        story.eve_changes(it => part.set(edit it, ["An earlier edit."]))
        tab.click("Save")
        tab.click("Keep mine")
      }
    }

    story.eve_changes(it => part.set(edit it, part.version(touches.map(both => both.1), "Eve")))
    eves = part.of(story.saved())
    if meeting is :while_closed { tab = story.anns_form() }
    if meeting is :while_saving { wait(10s) } else { tab.click("Save") }

    (only_saved, only_hers) = shown(tab, part.name)
    expect part.of(story.saved()) == eves
    expect (paragraphs_of(eves) + only_hers).sorted() == (paragraphs_of(anns) + only_saved).sorted()
    expect not only_saved.any(it => only_hers.has(it))

    tab.click("Keep mine")
    tab.click("Save")
    expect part.of(story.saved()) == anns
  })
}
