// The blocks, on the layout screen. An editor drags them into order.
import calls
import icons { Icon }
import extra/sortable { Sortable }
import widgets/dialog
import ../../src/blocks { ListedBlock }
import ../../src/topics { Topic }
import ./block_dialog { EditBlockDialog, NewBlockDialog, style_name }

pub view BlockList(saved: List<ListedBlock>, topics: [Topic], may_change: Bool) {
  var is_adding = false
  var editing_id: Text? = none
  live moves = Server.blocks.move.pending.map(call => (call.args.id, call.args.above))
  live shown = with_moves(saved, @moves)

  <section class="stack">
    <header class="row">
      <hgroup>
        <h2>"Blocks"</h2>
        <p>"A higher block is higher on the page, and chooses its stories first."</p>
      </hgroup>
      if may_change {
        <button class="primary end" on.click={@is_adding = true}>
          <Icon name={icons.plus}/>"Add block"
        </button>
      }
    </header>
    if saved.is_empty() {
      <p class="empty">"The front page is blank until it has a block."</p>
    } else if may_change {
      <Sortable
        class="blocks"
        items={@shown}
        id={block => block.id}
        name={block => block.settings.title}
        label="Blocks"
        on.move={Server.blocks.move(value.id, value.before)}
      >
        view row(block) {
          <BlockSummary block={block}/>
          <BlockButtons block={block} on.open={@editing_id = block.id}/>
        }
      </Sortable>
    } else {
      <ul class="list">
        for block in saved { <li><BlockSummary block={block}/></li> }
      </ul>
    }
  </section>
  if @is_adding {
    <NewBlockDialog topics={topics} on.close={@is_adding = false}/>
  }
  if saved.first_where(it => it.id == @editing_id) is some(block) {
    <EditBlockDialog block={block} topics={topics} on.close={@editing_id = none}/>
  }
}

// A block stays where it was dropped while the move is being saved.
fn with_moves(saved: List<ListedBlock>, moves: [(Text, Text?)]) -> List<ListedBlock> {
  var moved = copy saved
  for (id, above) in moves {
    block = moved.remove(moved.find_where(it => it.id == id) else continue)
    moved.insert(moved.find_where(it => it.id == above) else moved.size, block)
  }

  moved
}

view BlockSummary(block: ListedBlock) {
  live settings = block.settings
  live pin_count = block.pins.sum(pins => pins.size)

  <span class="sketch sketch-{@settings.style.name}" aria-hidden="true">
    for _ in 0..@settings.size { <i></i> }
  </span>
  <div class="block-summary">
    <strong>{@settings.title}</strong>
    <small class="muted">
      "{block.topic else "Any topic"} · {@settings.size.with_noun("story", "stories")} · "
      {style_name(@settings.style)}
      if @pin_count > 0 { " · {@pin_count} pinned" }
    </small>
  </div>
}

view BlockButtons(block: ListedBlock, on.open) {
  live title = block.settings.title
  live decision = calls.deciding_on(block)

  <button class="ghost icon" aria-label="Edit {@title}" data-tip="Edit" on.click={on.open()}>
    <Icon name={icons.pencil}/>
  </button>
  <button
    class="ghost icon"
    aria-label="Remove {@title}"
    data-tip="Remove"
    on.click={
      detail = "Any pins in it go too. Its stories stay, and other blocks may take them."
      if await dialog.confirm(
        "Remove {@title}?",
        detail: detail,
        accept: "Remove",
        is_destructive: true,
      ) {
        await Server.blocks.remove(@decision.seen)
      }
    }
  >
    <Icon name={icons.trash_2}/>
  </button>
}
