// What's shown until the depot has been set up.
import widgets/dialog
import ../../src/account
import ../../src/sample

pub view FirstSteps() {
  live me = Server.account.me()

  <div class="empty">
    <h2>"The depot isn't set up yet"</h2>
    if @me?.duties.has(:manage) == true {
      <p>"List your shipping lines and lay out your stacks, or look around a made-up depot."</p>
      <div class="row">
        <a class="button primary" href="/setup">"Set up the depot"</a>
        <button
          on.click={
            warning = "Its stacks can't be deleted afterwards, so only do this on a server that's for trying the app."
            if await dialog.confirm("Load a sample yard?", warning, accept: "Load it") {
              await Server.sample.load()
            }
          }
        >
          "Load a sample yard"
        </button>
      </div>
    } else {
      <p>"A manager has to list its shipping lines and lay out its stacks."</p>
    }
  </div>
}
