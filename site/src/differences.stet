// A field for a story's words, which shows how what a writer has typed differs from what's saved.

// If a colleague has changed the words too, Stet asks whose to keep, but quotes only how theirs
// begin. So the style sheet shows the differences above that question.
pub view Words(label: Str, saved: Str?, typed: Str, children: view()) {
  <div class="words">
    <label>{label} children()</label>
    if saved is some(text) and text != typed {
      <div class="differences">
        <Differences part={label.lower_ascii()} saved={text} typed={typed}/>
      </div>
    }
  </div>
}

// `part` is what the text is called, such as "summary".
view Differences(part: Str, saved: Str, typed: Str) {
  live (saved_lines, typed_lines) = (saved.lines(), typed.lines())
  live only_saved = left_over(@saved_lines, @typed_lines)
  live only_typed = left_over(@typed_lines, @saved_lines)

  <div class="columns">
    <Side title="In the saved {part}, and not in yours" paragraphs={@only_saved}/>
    <Side title="In yours, and not in the saved {part}" paragraphs={@only_typed}/>
    if @only_saved.is_empty() and @only_typed.is_empty() {
      <p class="muted">
        "Yours has the same paragraphs as the saved {part}, arranged differently."
      </p>
    }
  </div>
}

view Side(title: Str, paragraphs: [Text]) {
  if not paragraphs.is_empty() {
    <section class="card stack" aria-label={title}>
      <h2>{title}</h2>
      for i, paragraph in paragraphs key i { <p class="wording">{paragraph}</p> }
    </section>
  }
}

// Returns the paragraphs among `lines` that `others` doesn't have, or has fewer copies of.
fn left_over(lines: [Str], others: [Str]) -> List<Text> {
  claim every paragraph: Text {
    copies(result, paragraph) == surplus(lines, others, paragraph)
  }

  var unmatched = Map<Text, Int>(), found = List<Text>()
  for i, other in others {
    invariant every text: Text {
      (unmatched.get(text) else 0) == others[..i].count(it => it == text)
    }

    unmatched.get_or_insert(other, 0) += 1
  }

  for i, line in lines {
    invariant every text: Text {
      (unmatched.get(text) else 0)
          == others.count(it => it == text) - lines[..i].count(it => it == text)
        and copies(found, text) == surplus(lines[..i], others, text)
    }

    unmatched.get_or_insert(line, 0) -= 1
    if (unmatched.get(line) else 0) < 0 and not line.is_blank() { found.push(line) }
  }

  found
}

spec fn copies(paragraphs: [Text], text: Str) -> Int { paragraphs.count(it => it == text) }

// A blank line isn't a paragraph.
spec fn surplus(lines: [Str], others: [Str], text: Str) -> Int {
  if text.is_blank() { return 0 }
  max(0, lines.count(it => it == text) - others.count(it => it == text))
}
