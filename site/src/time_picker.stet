// Controls that choose the time to preview. None means now, and keeps up with the clock.
import locale
import ../../src/outlook { Shortage }

// `shown` is the time that the screen is showing.
pub view TimeField(edit at: Moment?, shown: Moment) {
  live chosen: Moment? = @at else shown

  <div class="row time-field">
    <input
      type="datetime-local"
      aria-label="Time to preview"
      value={@chosen}
      on.change={if value is not none { @at = value }}
    />
    <button disabled={@at is none} on.click={@at = none}>"Now"</button>
  </div>
}

// A button for each of the next 24 hours. Those at which the page has a gap are marked.
pub view HourStrip(edit at: Moment?, now: Moment, shortages: [Shortage]) {
  <div class="hours" role="group" aria-label="The next 24 hours">
    for hour in coming_hours(now) key hour.ms() {
      label = locale.moment_time(hour)
      short_blocks = blocks_with_gaps(shortages, hour)
      <button
        class="plain"
        class.short={not short_blocks.is_empty()}
        data-tip={if not short_blocks.is_empty() { "Gaps in {locale.list(short_blocks)}" }}
        aria-label="Preview {label}"
        aria-pressed={@at == hour}
        on.click={@at = hour}
      >
        {short_hour(hour)}
      </button>
    }
  </div>
}

fn blocks_with_gaps(shortages: [Shortage], at: Moment) -> List<Text> {
  ongoing = shortages.filter(it => it.from <= at and (it.until is not some(end) or at < end))
  ongoing.map(it => copy it.block_title)
}

// These are on the hour by the reader's clock, which may be half an hour off UTC's.
pub fn coming_hours(now: Moment) -> List<Moment> {
  offset = locale.utc_offset(now) else 0s
  this_hour = (now + offset).round_down(1h) - offset
  List.filled_by(24, i => this_hour + 1h * (i + 1))
}

pub fn short_hour(hour: Moment) -> Text { locale.moment_time(hour).replace(":00", "") }
