// Where editors set the page up. Reporters can look.
import ../../src/account
import ../../src/topics
import ./newsroom { Newsroom }
import ./topic_list { TopicList }

view LayoutScreen() at "/desk/layout" in Newsroom {
  live me = await Server.account.me()
  live all_topics = await Server.topics.list()

  <title>"Layout"</title>
  <h1>"Layout"</h1>
  <TopicList topics={@all_topics} may_change={@me.is_editor}/>
}
