// The dialog in which an editor withdraws a story.
import widgets/dialog
import ../../src/stories { Brief }
import ../../src/withdrawals
import ./frame { Field }

pub view WithdrawDialog(story: Brief, on.close) {
  <dialog.Dialog aria-label="Withdraw this story?" on.close={on.close()}>
    <form
      key={story.id}
      on.submit={
        await Server.withdrawals.withdraw(story.id, form)
        on.close()
      }
    >
      <h2>"Withdraw “{story.headline}”?"</h2>
      <p class="muted">"Readers lose it at once, even if it's pinned. An editor can restore it."</p>
      <Field label="Reason, for the log" name="grounds" required autofocus autocomplete="off"/>
      <footer>
        <button type="button" on.click={on.close()}>"Cancel"</button>
        <button class="danger">"Withdraw story"</button>
      </footer>
    </form>
  </dialog.Dialog>
}
