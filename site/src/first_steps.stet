// What's shown until the depot has been set up.
import widgets/dialog
import ../../src/account
import ../../src/sample

pub view FirstSteps() {
  live me = Server.account.me()

  <div class="empty">
    <h2>"The depot isn't set up yet"</h2>
    if @me?.duties.has(:manage) == true {
      <ManagerSteps/>
    } else {
      <p>"A manager has to list its shipping lines and lay out its stacks."</p>
    }
  </div>
}

view ManagerSteps() {
  live has_sample = Server.sample.is_offered()

  <p>
    "List your shipping lines and lay out your stacks"
    if @has_sample == true { ", or look around a made-up depot." } else { "." }
  </p>
  <div class="row">
    <a class="button primary" href="/setup">"Set up the depot"</a>
    if @has_sample == true {
      <button
        on.click={
          warning = "Its stacks can't be deleted afterwards, so only do this on a server that's for trying the app."
          if await dialog.confirm("Load a sample yard?", warning, accept: "Load it") {
            await Server.sample.load()
          }
        }
      >
        "Load a sample yard"
      </button>
    }
  </div>
}
