// The dialogs that add a block and change one.
import editing { Draft }
import widgets/dialog
import ../../src/blocks { ListedBlock }
import ../../src/layout { Settings, Style }
import ../../src/topics { Topic }
import ./frame { Field }

pub table style_name(style: Style) -> Str {
  :lead      => "Lead"
  :columns   => "Columns"
  :headlines => "Headlines"
}

table style_hint(style: Style) -> Str {
  :lead      => "the first story is large"
  :columns   => "side by side, with summaries"
  :headlines => "a short list that can share a row"
}

pub view NewBlockDialog(topics: [Topic], on.close) {
  var draft = Draft<Settings>.blank()

  <dialog.Dialog aria-label="New block" on.close={on.close()}>
    <form
      edits={edit @draft}
      key={1}
      on.submit={
        _ = await Server.blocks.add(form)
        on.close()
      }
    >
      <h2>"New block"</h2>
      <BlockFields draft={edit @draft} topics={topics} on.cancel={on.close()}/>
    </form>
  </dialog.Dialog>
}

pub view EditBlockDialog(block: ListedBlock, topics: [Topic], on.close) {
  var draft = Draft.of(block.settings)

  <dialog.Dialog aria-label="Edit block" on.close={on.close()}>
    <form
      edits={edit @draft}
      key={block.id}
      on.submit={
        await Server.blocks.change(block.id, form)
        on.close()
      }
    >
      <h2>"Edit block"</h2>
      <BlockFields draft={edit @draft} topics={topics} on.cancel={on.close()}/>
    </form>
  </dialog.Dialog>
}

view BlockFields(edit draft: Draft<Settings>, topics: [Topic], on.cancel) {
  <Field label="Title" value={edit @draft.title} required autofocus/>
  <div>
    <label>
      "Topic"
      <select value={edit @draft.topic_id}>
        <option value="">"Any topic"</option>
        for topic in topics { <option value={topic.id}>{topic.name}</option> }
      </select>
    </label>
  </div>
  <Field label="Number of stories" type="number" value={edit @draft.size} required/>
  <label>
    "Look"
    <select value={edit @draft.style}>
      for style in Style.all {
        <option value={style.name}>"{style_name(style)}: {style_hint(style)}"</option>
      }
    </select>
  </label>
  <footer>
    <button type="button" on.click={on.cancel()}>"Cancel"</button>
    <button class="primary">"Save block"</button>
  </footer>
}
