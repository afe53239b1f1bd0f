// Draws the front page's blocks, for readers and in a preview.
import ../../src/paper { Section, Teaser }
import ./times

// `at` is the time that the page is for. In a preview, a headline leads to the story's screen for
// staff, since readers may not have it yet.
pub view Sections(sections: [Section], at: Moment, is_preview: Bool = false) {
  if sections.is_empty() {
    <p class="empty">"There are no stories right now. Please come back soon."</p>
  }
  <div class="sections">
    for section in sections {
      <section class="section as-{section.style.name}" aria-label={section.title}>
        <h2>{section.title}</h2>
        <div class="places" class.alone={section.teasers.size == 1}>
          for position, placed in section.teasers key position {
            if placed is some(teaser) {
              <TeaserCard
                teaser={teaser}
                at={at}
                shows_topic={section.topic_id != teaser.topic.id}
                is_preview={is_preview}
              />
            } else {
              <div class="gap"></div>
            }
          }
        </div>
      </section>
    }
  </div>
}

pub view TeaserCard(
  teaser: Teaser,
  at: Moment,
  shows_topic: Bool = false,
  is_preview: Bool = false,
) {
  live link: Href = if is_preview { "/desk/stories/{teaser.id}" } else { "/stories/{teaser.id}" }

  <article class="teaser">
    if shows_topic { <p class="kicker">{teaser.topic.name}</p> }
    <h3><a href={@link}>{teaser.headline}</a></h3>
    if not teaser.summary.is_blank() { <p class="summary">{teaser.summary}</p> }
    <p class="byline">"{teaser.author} · {times.when(teaser.appears_at, at)}"</p>
  </article>
}
