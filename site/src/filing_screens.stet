// Filing a story, and editing one. What's typed is kept on the device until it's saved.
import drafts
import editing { Draft }
import form_state
import router
import widgets/dialog
import widgets/toasts
import ../../src/filing { Filing }
import ../../src/topics
import ./locked_times { LockedTimes }
import ./newsroom { Newsroom }
import ./release_question { agrees_to_release }
import ./story_fields { StoryFields }
import ./suggested_times { SuggestedTimes, Suggestion }

view NewStory() at "/desk/stories/new" in Newsroom {
  live all_topics = await Server.topics.list()
  var suggestion = Suggestion(Clock.now())
  var draft = Draft<Filing>.blank().preset((edit blank) => @suggestion.fill_in(edit blank))
  live is_dirty = form_state.is_dirty("new-story")

  <title>"File a story"</title>
  <h1>"File a story"</h1>
  if @all_topics.is_empty() {
    <p class="alert warning">"There are no topics yet. An editor can add them under Layout."</p>
  }
  <form
    id="new-story"
    edits={edit @draft}
    key={1}
    on.submit={
      id = await Server.filing.add(form, asks_first: @suggestion.is_typed_over(@draft)) catch e {
        if not await agrees_to_release(e, @draft) { return }
        await Server.filing.add(form)
      }

      form.reset()
      toasts.show("Your story has been filed.", kind: :success)
      router.push("/desk/stories/{id}")
    }
  >
    <drafts.Autosave name="new story"/>
    <StoryFields draft={edit @draft} topics={@all_topics}>
      <SuggestedTimes
        draft={edit @draft}
        suggestion={edit @suggestion}
        is_untouched={not @is_dirty}
      />
      <div class="row">
        <button class="primary">"File story"</button>
        <button
          type="button"
          on.click={
            if await dialog.confirm(
              "Discard this story?",
              accept: "Discard it",
              is_destructive: true,
            ) {
              form.reset()
              router.push("/desk/stories")
            }
          }
        >
          "Discard story"
        </button>
      </div>
    </StoryFields>
  </form>
}

view EditStory(id: Text) at "/desk/stories/{id}/edit" in Newsroom {
  live all_topics = await Server.topics.list()
  live saved = await Server.filing.to_edit(id)
  live locks = await Server.filing.locks(id)
  var draft = Draft.of(@saved)
  live is_dirty = form_state.is_dirty("edited-story")
  live is_draft_waiting = drafts.exists("story") and not @is_dirty

  <title>"Edit story"</title>
  <h1>"Edit story"</h1>
  <form
    id="edited-story"
    edits={edit @draft}
    key={id}
    on.submit={
      await Server.filing.revise(id, form, asks_first: true) catch e {
        if not await agrees_to_release(e, @draft) { return }
        await Server.filing.revise(id, form)
      }

      router.push("/desk/stories/{id}")
    }
  >
    <drafts.Autosave name="story"/>
    <StoryFields draft={edit @draft} topics={@all_topics} saved={@saved}>
      <LockedTimes
        draft={edit @draft}
        saved={@saved}
        locks={@locks}
        is_draft_waiting={@is_draft_waiting}
      />
      <div class="row">
        <button class="primary">"Save"</button>
        <button
          type="button"
          on.click={
            if not @is_dirty
                or await dialog.confirm(
                  "Discard your changes?",
                  accept: "Discard them",
                  is_destructive: true,
                ) {
              form.reset()
              router.push("/desk/stories/{id}")
            }
          }
        >
          "Cancel"
        </button>
      </div>
    </StoryFields>
  </form>
}
