// The frame around the screens that need an account.
import avatar { Avatar }
import icons { Icon }
import router
import widgets/dialog
import widgets/toasts
import ../../src/account
import ./layout { Brand, Layout }

pub view Shell(children: view()) in Layout {
  live me = await Server.account.me()

  task live { await Server.follow_changes() }

  <div class="shell">
    <header class="dark">
      <Brand/>
      <nav>
        <NavLink href="/"><Icon name={icons.layout_grid}/>"Board"</NavLink>
        <NavLink href="/trucks"><Icon name={icons.truck}/>"Trucks"</NavLink>
        if @me.duties.has(:read_orders) {
          <NavLink href="/orders"><Icon name={icons.ticket}/>"Orders"</NavLink>
        }
        <NavLink href="/yard"><Icon name={icons.container}/>"Yard"</NavLink>
        <NavLink href="/inspect"><Icon name={icons.clipboard_check}/>"Inspect"</NavLink>
        if @me.duties.has(:read_history) {
          <NavLink href="/history"><Icon name={icons.history}/>"History"</NavLink>
        }
        if @me.duties.has(:manage) {
          <NavLink href="/setup"><Icon name={icons.settings}/>"Setup"</NavLink>
          <NavLink href="/people"><Icon name={icons.users}/>"People"</NavLink>
        }
      </nav>
      <div class="row">
        <a class="me" href="/account" aria-label="Your account">
          <Avatar name={@me.name}/>
          <span class="wide-only">{@me.name} <small>{@me.role.label}</small></span>
        </a>
        <button
          class="ghost icon"
          aria-label="Sign out"
          title="Sign out"
          on.click={Server.sign_out("/")}
        >
          <Icon name={icons.log_out}/>
        </button>
      </div>
    </header>
    <main class="flow">children()</main>
  </div>
  <dialog.ConfirmDialog/>
  <toasts.ToastList/>
}

view NavLink(href: Href, children: view()) {
  live section: Text = "/{router.segments().first() else ""}"

  <a href={href} aria-current={if @section == "{href}" { "page" }}>
    children()
  </a>
}
