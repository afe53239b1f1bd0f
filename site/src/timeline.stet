// A chart with a lane for each position, and a bar for each story's time there.
import icons { Icon }
import ../../src/outlook { Bar, Outlook }
import ./time_picker { coming_hours, short_hour }
import ./times

pub view Timeline(day: Outlook) {
  // The story under the pointer, whose bars stand out so that it can be followed down the page.
  var followed: Text? = none

  <div class="card timeline">
    <div class="chart">
      <Axis day={day}/>
      for block in day.blocks {
        <section aria-label={block.title}>
          <h2>{block.title}</h2>
          for position, lane in block.lanes key position {
            <div class="lane">
              <span class="position">"{position + 1}"</span>
              for bar in lane key bar.from.ms() {
                <BarLink
                  bar={bar}
                  day={day}
                  is_followed={bar.story_id is not none and bar.story_id == @followed}
                  on.pointerenter={@followed = bar.story_id}
                  on.pointerleave={@followed = none}
                />
              }
            </div>
          }
        </section>
      }
      <Axis day={day}/>
    </div>
  </div>
}

view Axis(day: Outlook) {
  <div class="axis" aria-hidden="true">
    <span class="now">"Now"</span>
    for i, hour in coming_hours(day.from) if i % 2 == 1 and i < 23 key i {
      <span class="tick" style.inset-inline-start="{percent(hour - day.from, day)}%">
        {short_hour(hour)}
      </span>
    }
  </div>
}

view BarLink(bar: Bar, day: Outlook, is_followed: Bool, ...a) {
  live end: Moment? = if bar.until < day.until { bar.until } else { none }
  live label = "{bar.headline}, {times.period(bar.from, @end, day.from)}"

  <a
    class="bar"
    class.pinned={bar.is_pinned}
    class.vacant={bar.story_id is none}
    class.followed={is_followed}
    href="/desk?at={bar.from}"
    aria-label={@label}
    data-tip={@label}
    style.inset-inline-start="{percent(bar.from - day.from, day)}%"
    style.width="{percent(bar.until - bar.from, day)}%"
    ...
  >
    <span>
      if bar.is_pinned { <Icon name={icons.pin}/> }
      {bar.headline}
    </span>
  </a>
}

fn percent(length: Duration, day: Outlook) -> F64 {
  100.0 * length.float_seconds() / (day.until - day.from).float_seconds()
}
