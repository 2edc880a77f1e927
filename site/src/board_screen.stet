// The gate's board.
import ../../src/account
import ../../src/lines
import ./layout { Layout }

view BoardScreen() at "/" in Layout {
  live shipping_lines = await Server.lines.list()

  <header>
    <h1>"Gate board"</h1>
    <button on.click={Server.sign_out("/")}>"Sign out"</button>
  </header>
  if @shipping_lines.is_empty() { <p class="empty">"There are no shipping lines yet."</p> }
  <ul class="list">
    for line in @shipping_lines { <li>{line.name}</li> }
  </ul>
}
