// Puts a story's verdict into words.
import locale
import ../../share/places { place_name }
import ../../src/desk { Explained }
import ../../src/verdict { Crowd, Verdict }
import ./times

table heading(verdict: Verdict) -> (Str, Literal) {
  :placed(_)      => ("On the page", "success")
  :withdrawn      => ("Withdrawn", "danger")
  :too_early      => ("Too early", "primary")
  :expired        => ("Expired", "muted")
  :topic_only     => ("Topic page only", "muted")
  :no_block       => ("No block", "warning")
  :crowded_out(_) => ("No room", "warning")
}

pub view Reason(explained: Explained, at: Moment) {
  (label, tone) = heading(explained.verdict)

  <p class="reason"><span class="badge {tone}">{label}</span>" {sentence(explained, at)}"</p>
}

fn sentence(explained: Explained, at: Moment) -> Text {
  story = explained.story
  match explained.verdict {
    :placed(placing) => {
      place = place_name(placing.block_title, placing.position)
      if placing.is_pinned { "Pinned to {place}." } else { "In {place}." }
    }
    :withdrawn => "It stays off until an editor restores it."
    :too_early => "It can't appear before {times.when(story.appears_at, at)}."
    :expired => "Its run ended at {times.when(story.expires_at, at)}."
    :topic_only => "Readers get it by its link, and under {story.topic}."
    :no_block => "No block takes {story.topic} stories."
    :crowded_out(crowd) => crowding(crowd)
  }
}

fn crowding(crowd: Crowd) -> Text {
  var rivals = List<Text>()
  if crowd.pinned > 0 {
    rivals.push(crowd.pinned.with_noun("pinned story", "pinned stories"))
  }

  if crowd.newer > 0 {
    rivals.push(crowd.newer.with_noun("newer story", "newer stories"))
  }

  verb = if crowd.block_titles.size == 1 { "is" } else { "are" }
  "{locale.list(crowd.block_titles)} {verb} full, with {locale.list(rivals)}."
}
