// What readers see: the front page, a story, and a topic's stories.
import locale
import router
import ../../src/paper
import ./frame { Frame }
import ./sections { Sections, TeaserCard }
import ./story_parts { Paragraphs }

view Paper(children: view()) in Frame {
  live head = await Server.paper.head()

  // Back and Forward bring a screen's old results with them, which may have a story that has since
  // been withdrawn. So the screen is hidden, and the page is loaded afresh.
  live is_stale = router.arrival is :back_forward

  task live { await Server.follow_changes() }

  task load_afresh {
    run while @is_stale

    Nav.reload()
  }

  <title>{@head.masthead.name}</title>
  <div class="paper">
    <header>
      <div class="dateline">
        <span>{locale.moment_date(@head.now, :full)}</span>
        <a href="/desk">"Newsroom"</a>
      </div>
      <a class="nameplate" href="/">{@head.masthead.name}</a>
      <p class="motto">{@head.masthead.motto}</p>
      <nav aria-label="Topics">
        <a href="/" aria-current={if router.segments().is_empty() { "page" }}>
          "Front page"
        </a>
        for topic in @head.topics {
          <a href="/topics/{topic.id}" aria-current={if router.segments().has(topic.id) { "page" }}>
            {topic.name}
          </a>
        }
      </nav>
    </header>
    <main class.stale={@is_stale}>children()</main>
  </div>
}

view FrontPage() at "/" in Paper {
  live head = await Server.paper.head()
  live front = await Server.paper.front()

  <h1 class="sr-only">"Front page"</h1>
  <Sections sections={@front} at={@head.now}/>
}

view StoryPage(id: Text) at "/stories/{id}" in Paper {
  live story = await Server.paper.full_story(id)
  live teaser = @story.teaser

  <title>{@teaser.headline}</title>
  <article class="reading">
    <a class="kicker" href="/topics/{@teaser.topic.id}">{@teaser.topic.name}</a>
    <h1>{@teaser.headline}</h1>
    if not @teaser.summary.is_blank() { <p class="standfirst">{@teaser.summary}</p> }
    <p class="byline">
      "By {@teaser.author} · {locale.date_time(@teaser.appears_at)}"
      if @story.updated_at is some(at) { " · Updated {locale.date_time(at)}" }
    </p>
    <Paragraphs text={@story.body}/>
  </article>
}

view TopicPage(id: Text) at "/topics/{id}" in Paper {
  live head = await Server.paper.head()
  live topic = await Server.paper.topic_page(id)

  <title>{@topic.name}</title>
  <div class="reading topic-page">
    <h1>{@topic.name}</h1>
    for teaser in @topic.teasers { <TeaserCard teaser={teaser} at={@head.now}/> }
  </div>
}
