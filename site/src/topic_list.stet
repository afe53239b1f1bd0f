// The topics, on the layout screen.
import ../../src/topics { Topic }

pub view TopicList(topics: [Topic], may_change: Bool) {
  <section>
    <h2>"Topics"</h2>
    if topics.is_empty() {
      <p class="empty">"Reporters need a topic to file a story under."</p>
    }
    <ul class="list">
      for topic in topics { <li><div class="topic-name">{topic.name}</div></li> }
    </ul>
    if may_change { <NewTopicForm/> }
  </section>
}

view NewTopicForm() {
  <form
    class="row"
    on.submit={
      _ = await Server.topics.add(form)
      form.reset()
    }
  >
    <div><input name="name" aria-label="New topic" placeholder="New topic" required/></div>
    <button>"Add topic"</button>
  </form>
}
