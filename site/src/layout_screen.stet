// Where editors set the page up. Reporters can look.
import editing { Draft }
import widgets/toasts
import ../../src/account
import ../../src/blocks
import ../../src/masthead { Masthead }
import ../../src/topics
import ./block_list { BlockList }
import ./frame { Field }
import ./newsroom { Newsroom }
import ./sample_offer { SampleOffer }
import ./topic_list { TopicList }

view LayoutScreen() at "/desk/layout" in Newsroom {
  live me = await Server.account.me()
  live all_blocks = await Server.blocks.list()
  live all_topics = await Server.topics.list()
  live saved_masthead = await Server.masthead.get()

  <title>"Layout"</title>
  <h1>"Layout"</h1>
  <SampleOffer/>
  <div class="with-sidebar">
    <BlockList saved={@all_blocks} topics={@all_topics} may_change={@me.is_editor}/>
    <aside class="stack">
      <TopicList topics={@all_topics} may_change={@me.is_editor}/>
      if @me.is_editor { <MastheadForm saved={@saved_masthead}/> }
    </aside>
  </div>
}

view MastheadForm(saved: Masthead) {
  var draft = Draft.of(saved)

  <form
    class="card"
    edits={edit @draft}
    key={1}
    on.submit={
      await Server.masthead.change(form)
      toasts.show("The masthead has been saved.", kind: :success)
    }
  >
    <h2>"Masthead"</h2>
    <Field label="Name of the paper" value={edit @draft.name} required/>
    <Field label="Motto" value={edit @draft.motto}/>
    <button>"Save masthead"</button>
  </form>
}
