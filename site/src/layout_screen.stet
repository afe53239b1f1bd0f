// Where editors set the page up. Reporters can look.
import ../../src/account
import ../../src/blocks
import ../../src/topics
import ./block_list { BlockList }
import ./newsroom { Newsroom }
import ./topic_list { TopicList }

view LayoutScreen() at "/desk/layout" in Newsroom {
  live me = await Server.account.me()
  live all_blocks = await Server.blocks.list()
  live all_topics = await Server.topics.list()

  <title>"Layout"</title>
  <h1>"Layout"</h1>
  <div class="with-sidebar">
    <BlockList saved={@all_blocks} topics={@all_topics} may_change={@me.is_editor}/>
    <TopicList topics={@all_topics} may_change={@me.is_editor}/>
  </div>
}
