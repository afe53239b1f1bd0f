// One story, for staff.
import calls
import icons { Icon }
import locale
import ../../share/places { place_name }
import ../../src/account
import ../../src/desk
import ../../src/desk_log { Line }
import ../../src/outlook { Stay }
import ../../src/stories { Details }
import ../../src/withdrawals
import ./newsroom { Newsroom }
import ./reasons { Reason }
import ./story_parts { Paragraphs, StatusBadge }
import ./time_picker { TimeField }
import ./times
import ./withdrawing { WithdrawDialog }

view StoryScreen(id: Text, edit at: Moment? = none) at "/desk/stories/{id}" in Newsroom {
  live me = await Server.account.me()
  live details = await Server.stories.details(id)
  live answer = await Server.desk.why(id, @at)
  live history = await Server.desk_log.about_story(id)
  live story = @details.brief

  // The forecast is costly, so it isn't awaited. An editor may be here to withdraw the story.
  live stays = Server.outlook.stays(id)

  <title>{@story.headline}</title>
  <div class="with-sidebar">
    <article class="copy">
      <p class="kicker">{@story.topic}</p>
      <h1>{@story.headline}</h1>
      if not @details.summary.is_blank() { <p class="standfirst">{@details.summary}</p> }
      <p class="byline">"By {@story.author}"</p>
      <Paragraphs text={@details.body}/>
    </article>
    <aside class="stack">
      <div class="card stack">
        <dl class="facts">
          <dt>"Status"</dt><dd><StatusBadge status={@story.status}/></dd>
          <dt>"Appears"</dt><dd>{locale.date_time(@story.appears_at)}</dd>
          <dt>"Expires"</dt><dd>{locale.date_time(@story.expires_at)}</dd>
        </dl>
        if @details.may_edit {
          <StoryButtons details={@details} is_editor={@me.is_editor}/>
        }
      </div>
      <div class="card stack">
        <h2>"Is it on the front page?"</h2>
        <TimeField at={edit @at} shown={@answer.at}/>
        <Reason explained={@answer.explained} at={@answer.at}/>
      </div>
      <Stays forecast={@stays} now={@answer.now}/>
      <History lines={@history}/>
    </aside>
  </div>
}

view StoryButtons(details: Details, is_editor: Bool) {
  live story = details.brief
  live decision = calls.deciding_on(details.version)
  var is_withdrawing = false

  <div class="row">
    <a class="button" href="/desk/stories/{@story.id}/edit"><Icon name={icons.pencil}/>"Edit"</a>
    if is_editor and @story.status is :withdrawn {
      <button on.click={await Server.withdrawals.restore(@decision.seen)}>
        <Icon name={icons.undo_2}/>"Restore"
      </button>
    } else if is_editor {
      <button on.click={@is_withdrawing = true}><Icon name={icons.ban}/>"Withdraw"</button>
    }
  </div>
  if @is_withdrawing {
    <WithdrawDialog story={@story} on.close={@is_withdrawing = false}/>
  }
}

view Stays(forecast: List<Stay>?, now: Moment) {
  <div class="card stack">
    <h2>"The next 24 hours"</h2>
    match forecast {
      none => <p class="muted">"Working that out…"</p>
      some([]) => <p class="muted">"As things stand, it won't be on the front page."</p>
      some(stays) => <ul class="list stays">
        for i, stay in stays key i {
          place = place_name(stay.placing.block_title, stay.placing.position)
          <li>"{place}, {times.period(stay.from, stay.until, now)}"</li>
        }
      </ul>
    }
  </div>
}

view History(lines: [Line]) {
  <div class="card stack">
    <h2>"History"</h2>
    <ul class="list history">
      for line in lines {
        <li>
          <div>{times.log_text(line)}<small>"{line.who} · {locale.date_time(line.at)}"</small></div>
        </li>
      }
    </ul>
  </div>
}
