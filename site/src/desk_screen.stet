// The newsroom's main screen: the page at any hour, and why each other story isn't on it.
import icons { Icon }
import locale
import widgets/tabs
import ../../src/account
import ../../src/desk { Preview }
import ../../src/outlook
import ./board { Board }
import ./newsroom { Newsroom }
import ./pin_dialog { PinDialog, Plan }
import ./pinning { PinMenu }
import ./reasons { Reason }
import ./sample_offer { SampleOffer }
import ./sections { Sections }
import ./sightings { Lookout }
import ./story_parts { StoryLink }
import ./time_picker { HourStrip, TimeField }
import ./times

table Tab   | label: Str {
  positions | "Positions"
  readers   | "As readers see it"
}

view DeskScreen(edit at: Moment? = none, edit tab: Tab = :positions) at "/desk" in Newsroom {
  live me = await Server.account.me()
  live preview = await Server.desk.preview(@at)

  // The forecast is costly, so it isn't awaited. An editor may be here to withdraw a story.
  live forecast = Server.outlook.shortages()
  live shortages = @forecast else []

  // The dialog is drawn here, since the row that opened it may go while it's open.
  var plan: Plan? = none

  <title>"Desk"</title>
  <Lookout blocks={@preview.blocks}/>
  <header>
    <Heading preview={@preview}/>
    <TimeField at={edit @at} shown={@preview.at}/>
    <a class="button primary" href="/desk/stories/new">
      <Icon name={icons.pen_line}/>"File a story"
    </a>
  </header>
  <SampleOffer/>
  <div>
    <HourStrip at={edit @at} now={@preview.now} shortages={@shortages}/>
    <p class="byline next-gap">
      "Choose an hour to preview it."
      if @shortages.first() is some(first) {
        " {first.block_title} runs short {times.period(first.from, first.until, @preview.now)}. "
        <a href="/desk/outlook">"See the outlook"</a>
      } else if @forecast is none {
        " Looking for gaps…"
      }
    </p>
  </div>
  <div>
    <tabs.Tabs
      id="desk"
      aria-label="Views"
      items={Tab.all}
      selected={@tab}
      on.select={@tab = value}
    >
      view label(item) { {item.label} }
    </tabs.Tabs>
    <tabs.Panel id="desk" class="panel">
      match @tab {
        :positions => <div class="with-sidebar">
          <Board
            blocks={@preview.blocks}
            at={@preview.at}
            is_now={@preview.at == @preview.now}
            may_change={@me.is_editor}
            on.plan={@plan = value}
          />
          <LeftOff preview={@preview} may_change={@me.is_editor} on.plan={@plan = value}/>
        </div>
        :readers => <Sections sections={@preview.sections} at={@preview.at} is_preview={true}/>
      }
    </tabs.Panel>
  </div>
  if @plan is some(plan) {
    <PinDialog plan={plan} preview={@preview} on.close={@plan = none}/>
  }
}

view Heading(preview: Preview) {
  <hgroup>
    if preview.at == preview.now {
      <h1>"The page right now"</h1>
      <p class="status success">"This is what readers have."</p>
    } else {
      <h1>"The page on {locale.date_time(preview.at)}"</h1>
      <p class="status warning">
        if preview.at > preview.now {
          "A preview, if nothing changes. Withdrawals and pins with no From act at once."
        } else {
          "Today's stories and layout with the clock set back, and not a record."
        }
      </p>
    }
  </hgroup>
}

view LeftOff(preview: Preview, may_change: Bool, on.plan: Plan) {
  live at = preview.at
  live may_pin = may_change and not preview.blocks.is_empty()

  // An editor can do something about the live ones, so those come first.
  live ordered = preview.left_off.sorted_by(it => it.story.status is not :live)

  <aside class="stack left-off">
    <h2>"Left off " <span class="muted">"({@ordered.size})"</span></h2>
    if @ordered.is_empty() { <p class="empty">"No story has missed out."</p> }
    <ul class="list">
      for missing in @ordered key missing.story.id {
        <li>
          <div>
            <StoryLink story={missing.story} at={@at}/>
            <Reason explained={missing} at={@at}/>
          </div>
          if @may_pin and missing.story.status is :live | :scheduled {
            <PinMenu story={missing.story} blocks={preview.blocks} on.plan={on.plan(value)}/>
          }
        </li>
      }
    </ul>
  </aside>
}
