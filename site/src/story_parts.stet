// Small pieces for showing a story.
import ../../src/story { Status }

pub table status_label(status: Status) -> Str {
  :scheduled => "Scheduled"
  :live      => "Live"
  :expired   => "Expired"
  :withdrawn => "Withdrawn"
}

table status_tone(status: Status) -> Literal {
  :scheduled => "primary"
  :live      => "success"
  :expired   => "muted"
  :withdrawn => "danger"
}

pub view StatusBadge(status: Status) {
  <span class="badge {status_tone(status)}">{status_label(status)}</span>
}

// Each line of a story's body is a paragraph.
pub view Paragraphs(text: Str) {
  <div class="paragraphs">
    for i, line in text.lines() key i {
      if not line.is_blank() { <p>{line}</p> }
    }
  </div>
}
