// The fields that both story forms have.
import editing { Draft }
import ../../src/filing { Filing }
import ../../src/topics { Topic }
import ./differences { Words }

// `children` are the form's times and buttons. `saved` is the story that's being edited, if any.
pub view StoryFields(
  edit draft: Draft<Filing>,
  topics: [Topic],
  children: view(),
  saved: Filing? = none,
) {
  <div class="with-sidebar">
    <div class="stack">
      <Words label="Headline" saved={saved?.headline} typed={@draft.headline.text()}>
        <input class="headline-field" value={edit @draft.headline} required/>
      </Words>
      <Words label="Summary" saved={saved?.summary} typed={@draft.summary.text()}>
        <textarea
          value={edit @draft.summary}
          placeholder="A sentence or two for the front page"
        ></textarea>
      </Words>
      <Words label="Story" saved={saved?.body} typed={@draft.body.text()}>
        <textarea class="body-field" value={edit @draft.body} required></textarea>
      </Words>
    </div>
    <div class="card stack">
      <div>
        <label>
          "Topic"
          <select value={edit @draft.topic_id} required>
            <option value="">"Choose a topic"</option>
            for topic in topics { <option value={topic.id}>{topic.name}</option> }
          </select>
        </label>
      </div>
      <div>
        <label>
          <input type="checkbox" checked={edit @draft.is_topic_only} aria-describedby="box-hint"/>
          "Topic page only"
        </label>
        <p id="box-hint" class="muted hint">
          "Keeps it off the front page, unless it's pinned there."
        </p>
      </div>
      children()
    </div>
  </div>
}
