// The topics, on the layout screen.
import calls
import editing { Draft }
import icons { Icon }
import ../../src/topics { Topic }

pub view TopicList(topics: [Topic], may_change: Bool) {
  <div class="card stack">
    <h2>"Topics"</h2>
    if topics.is_empty() {
      <p class="empty">"Reporters need a topic to file a story under."</p>
    }
    <ul class="list">
      for topic in topics { <TopicRow topic={topic} may_change={may_change}/> }
    </ul>
    if may_change { <NewTopicForm/> }
  </div>
}

view TopicRow(topic: Topic, may_change: Bool) {
  live decision = calls.deciding_on(topic)
  var is_renaming = false

  <li tabindex="-1">
    if @is_renaming {
      <RenameForm topic={topic} on.close={@is_renaming = false}/>
    } else {
      <div class="topic-name">{topic.name}</div>
      if may_change {
        <button
          class="ghost icon small"
          aria-label="Rename the topic {topic.name}"
          data-tip="Rename"
          on.click={@is_renaming = true}
        >
          <Icon name={icons.pencil}/>
        </button>
        <button
          class="ghost icon small"
          aria-label="Remove the topic {topic.name}"
          data-tip="Remove"
          on.click={await Server.topics.remove(@decision.seen)}
        >
          <Icon name={icons.trash_2}/>
        </button>
      }
    }
  </li>
}

view RenameForm(topic: Topic, on.close) {
  var draft = Draft.of(topic.name)

  <form
    class="row"
    edits={edit @draft}
    key={topic.id}
    on.submit={
      await Server.topics.rename(topic.id, form)
      on.close()
    }
  >
    <div><input aria-label="Name of the topic" value={edit @draft} required autofocus/></div>
    <button>"Rename"</button>
    <button type="button" class="ghost" on.click={on.close()}>"Cancel"</button>
  </form>
}

view NewTopicForm() {
  <form
    class="row"
    on.submit={
      _ = await Server.topics.add(form)
      form.reset()
    }
  >
    <div><input name="name" aria-label="New topic" placeholder="New topic" required/></div>
    <button>"Add topic"</button>
  </form>
}
