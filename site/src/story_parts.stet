// Small pieces for showing a story.
import ../../src/stories { Brief }
import ../../src/story { Status }
import ./times

pub table status_label(status: Status) -> Str {
  :scheduled => "Scheduled"
  :live      => "Live"
  :expired   => "Expired"
  :withdrawn => "Withdrawn"
}

table status_tone(status: Status) -> Literal {
  :scheduled => "primary"
  :live      => "success"
  :expired   => "muted"
  :withdrawn => "danger"
}

pub view StatusBadge(status: Status) {
  <span class="badge {status_tone(status)}">{status_label(status)}</span>
}

// Each line of a story's body is a paragraph.
pub view Paragraphs(text: Str) {
  <div class="paragraphs">
    for i, line in text.lines() key i {
      if not line.is_blank() { <p>{line}</p> }
    }
  </div>
}

// A story in one of the newsroom's lists.
pub view StoryLink(story: Brief, at: Moment) {
  <a class="headline" href="/desk/stories/{story.id}">{story.headline}</a>
  <p class="byline">"{story.topic} · {story.author} · {times.when(story.appears_at, at)}"</p>
}
