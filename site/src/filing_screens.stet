// Filing a story, and editing one. What's typed is kept on the device until it's saved.
import drafts
import editing { Draft }
import form_state
import locale
import router
import widgets/dialog
import widgets/toasts
import ../../share/dating
import ../../src/filing { Filing }
import ../../src/time_locks { Lock, Locks }
import ../../src/topics { Topic }
import ./differences { Words }
import ./frame { Field }
import ./moment_field { MomentField }
import ./newsroom { Newsroom }
import ./release_question { agrees_to_release }

const run_lengths: List<(Text, Duration)> = [
  ("6 hours", 6h),
  ("1 day", 24h),
  ("3 days", 72h),
  ("1 week", 168h),
]

view NewStory() at "/desk/stories/new" in Newsroom {
  live all_topics = await Server.topics.list()
  var opened_at = Clock.now().round_down(1m)
  var draft = Draft<Filing>.blank().preset((edit new) => {
    new.appears_at.set(@opened_at)
    new.expires_at.set(@opened_at + 24h)
  })

  // The form suggests an earliest time when it opens, and another if "Run for" finds that passed.
  var suggested = @opened_at
  live start = @draft.appears_at.value()
  live is_suggested = @start == @suggested

  fn suggest(later: Moment) {
    if not @is_suggested { return }
    @suggested = later
    @draft.appears_at.set(later)
  }

  // Discarding a restored draft brings the first one back.
  task start_over {
    run while not form_state.is_dirty("new-story")

    @suggested = @opened_at
  }

  <title>"File a story"</title>
  <h1>"File a story"</h1>
  if @all_topics.is_empty() {
    <p class="alert warning">"There are no topics yet. An editor can add them under Layout."</p>
  }
  <form
    id="new-story"
    edits={edit @draft}
    key={1}
    on.submit={
      id = await Server.filing.add(form, asks_first: not @is_suggested) catch e {
        if not await agrees_to_release(e, @draft) { return }
        await Server.filing.add(form)
      }

      form.reset()
      toasts.show("Your story has been filed.", kind: :success)
      router.push("/desk/stories/{id}")
    }
  >
    <drafts.Autosave name="new story"/>
    <StoryFields draft={edit @draft} topics={@all_topics} on.catch_up={suggest(value)}>
      <button class="primary">"File story"</button>
      <button
        type="button"
        on.click={
          if await dialog.confirm(
            "Discard this story?",
            accept: "Discard it",
            is_destructive: true,
          ) {
            form.reset()
            router.push("/desk/stories")
          }
        }
      >
        "Discard story"
      </button>
    </StoryFields>
  </form>
}

view EditStory(id: Text) at "/desk/stories/{id}/edit" in Newsroom {
  live all_topics = await Server.topics.list()
  live saved = await Server.filing.to_edit(id)
  live locks = await Server.filing.locks(id)
  var draft = Draft.of(@saved)

  <title>"Edit story"</title>
  <h1>"Edit story"</h1>
  <form
    id="edited-story"
    edits={edit @draft}
    key={id}
    on.submit={
      await Server.filing.revise(id, form, asks_first: true) catch e {
        if not await agrees_to_release(e, @draft) { return }
        await Server.filing.revise(id, form)
      }

      router.push("/desk/stories/{id}")
    }
  >
    <drafts.Autosave name="story"/>
    <StoryFields draft={edit @draft} topics={@all_topics} saved={@saved} locks={@locks}>
      <button class="primary">"Save"</button>
      <button
        type="button"
        on.click={
          if not form_state.is_dirty("edited-story")
              or await dialog.confirm(
                "Discard your changes?",
                accept: "Discard them",
                is_destructive: true,
              ) {
            form.reset()
            router.push("/desk/stories/{id}")
          }
        }
      >
        "Cancel"
      </button>
    </StoryFields>
  </form>
}

// `children` are the form's buttons. `saved` is the story that's being edited, if there is one.
// If "Run for" counts from later than the earliest time, `on.catch_up` is told from when.
view StoryFields(
  edit draft: Draft<Filing>,
  topics: [Topic],
  children: view(),
  saved: Filing? = none,
  locks: Locks = Locks {},
  on.catch_up: Moment,
) {
  <div class="with-sidebar">
    <div class="stack">
      <Words label="Headline" saved={saved?.headline} typed={@draft.headline.text()}>
        <input class="headline-field" value={edit @draft.headline} required/>
      </Words>
      <Words label="Summary" saved={saved?.summary} typed={@draft.summary.text()}>
        <textarea
          value={edit @draft.summary}
          placeholder="A sentence or two for the front page"
        ></textarea>
      </Words>
      <Words label="Story" saved={saved?.body} typed={@draft.body.text()}>
        <textarea class="body-field" value={edit @draft.body} required></textarea>
      </Words>
    </div>
    <div class="card stack">
      <div>
        <label>
          "Topic"
          <select value={edit @draft.topic_id} required>
            <option value="">"Choose a topic"</option>
            for topic in topics { <option value={topic.id}>{topic.name}</option> }
          </select>
        </label>
      </div>
      <div>
        <label>
          <input type="checkbox" checked={edit @draft.is_topic_only} aria-describedby="box-hint"/>
          "Topic page only"
        </label>
        <p id="box-hint" class="muted hint">
          "Keeps it off the front page, unless it's pinned there."
        </p>
      </div>
      <TimeFields draft={edit @draft} saved={saved} locks={locks} on.catch_up={on.catch_up(value)}/>
      <div class="row">children()</div>
    </div>
  </div>
}

view TimeFields(edit draft: Draft<Filing>, saved: Filing?, locks: Locks, on.catch_up: Moment) {
  var opened_at = Clock.now()
  var counted_at: Moment? = none
  live start = @draft.appears_at.value()
  live end = @draft.expires_at.value()

  // A run counts from when the story will be dated, which may be later than the time in the form.
  // One that was typed stays there, since it may be a slip that the writer has to be asked about.
  fn run_for(length: Duration, asked: Moment) {
    @counted_at = Clock.now()
    from = run_start(asked)
    if from != asked { on.catch_up(from) }
    @draft.expires_at.set(from + length)
  }

  fn run_start(asked: Moment) -> Moment {
    @counted_at.map(now => dating.without_backdating(asked, saved?.appears_at, now)) else asked
  }

  <StoryTime
    label="Earliest time to appear"
    hint_id="start-lock"
    time={edit @draft.appears_at}
    saved={saved?.appears_at}
    lock={locks.appears_at}
  />
  <StoryTime
    label="Expires"
    hint_id="end-lock"
    time={edit @draft.expires_at}
    saved={saved?.expires_at}
    lock={locks.expires_at}
  />
  if @start is some(start) {
    <div class="segmented" role="group" aria-label="Run for">
      for (label, length) in run_lengths key label {
        <button
          type="button"
          class="small"
          aria-pressed={@end == run_start(start) + length}
          disabled={locks.expires_at is not none}
          on.click={run_for(length, start)}
        >
          {label}
        </button>
      }
    </div>
    <p class="muted timing">
      if start > @opened_at {
        "It's kept from readers until {locale.date_time(start)}, your time."
      } else {
        "That time has come, so it isn't held back."
      }
    </p>
  }
}

view StoryTime(
  label: Str,
  hint_id: HtmlName,
  edit time: Draft<Moment>,
  saved: Moment?,
  lock: Lock?,
) {
  live is_fixed = lock?.may_postpone == false
  live is_draft_waiting = drafts.exists("story") and not form_state.is_dirty("edited-story")

  // If a time is locked after it was typed, it would stop the rest of the edit from being saved.
  task put_back {
    run while @is_fixed and @time.value() != saved

    await sleep(50ms)  // An editor's new time reaches `saved` just before it reaches the draft.
    (some(kept), some(why)) = (saved, lock?.why) else return
    typed = @time.value().map(at => locale.date_time(at)) else "Your new time"
    @time.set(kept)
    toasts.show("{typed} wasn't saved. {why}", kind: :warning, duration: 0s)
  }

  <div>
    // Autosave won't restore a draft that changes a disabled field, so a copy stands in until then.
    if @is_fixed and @is_draft_waiting {
      <Field label={label} type="datetime-local" value={saved} disabled/>
    } else {
      <MomentField
        label={label}
        moment={edit @time}
        required
        disabled={@is_fixed}
        aria-describedby={if lock is not none { hint_id }}
      />
    }
    if lock?.why is some(why) { <p id={hint_id} class="muted timing lock">{why}</p> }
  </div>
}
