// Offers the admin of an empty paper something to try the app with.
import widgets/dialog
import ../../src/samples

pub view SampleOffer() {
  live may_load = Server.samples.may_load()

  if @may_load == true {
    <div class="card row">
      <p>"Just trying it out? Begin with a day's news from a made-up harbor town."</p>
      <button
        class="end"
        on.click={
          detail =
            "Readers will see its stories. They expire within three days, but can't be deleted."
          if await dialog.confirm("Load the sample?", detail: detail, accept: "Load it") {
            await Server.samples.load()
          }
        }
      >
        "Load a sample paper"
      </button>
    </div>
  }
}
