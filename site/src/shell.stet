// The bar that goes above every screen that needs an account.
import avatar { Avatar }
import icons { Icon }
import router
import widgets/dialog
import widgets/menus
import widgets/toasts
import ../../src/account
import ../../src/review
import ./layout { Layout }

pub view Shell(children: view()) in Layout {
  live name = await Server.account.my_name()
  live is_forester = await Server.account.is_forester()
  live waiting = await Server.review.waiting_count()

  // Shows what other members have done meanwhile.
  task live { await Server.follow_changes() }

  <div class="shell">
    <header>
      <a class="brand" href="/"><Icon name={icons.tree_pine}/>"Growers' Volume Table"</a>
      <nav>
        <a href="/" aria-current={current("")}><Icon name={icons.grid_3x3}/>"Table"</a>
        <a href="/suspicious" aria-current={current("suspicious")}>
          <Icon name={icons.flag}/>"Suspicious"
        </a>
        <a href="/to-measure" aria-current={current("to-measure")}>
          <Icon name={icons.ruler}/>"To measure"
        </a>
        <a href="/trees" aria-current={current("trees")}><Icon name={icons.trees}/>"My trees"</a>
        <a href="/lots" aria-current={current("lots")}><Icon name={icons.calculator}/>"My lots"</a>
        if @is_forester {
          <a href="/review" aria-current={current("review")}>
            <Icon name={icons.clipboard_check}/>
            if @waiting > 0 { "Review ({@waiting})" } else { "Review" }
          </a>
        }
      </nav>
      <div class="row"><AccountMenu name={@name} is_forester={@is_forester}/></div>
    </header>
    children()
  </div>
  <dialog.ConfirmDialog/>
  <toasts.ToastList/>
}

fn current(section: Str) -> Literal? {
  if (router.segments().first() else "") == section { "page" } else { none }
}

view AccountMenu(name: Str, is_forester: Bool) {
  <menus.Menu class="ghost" aria-label="Account: {name}">
    view label() {
      <Avatar name={name}/><span class="wide-only account-name">{name}</span>
    }
    <menus.MenuLink href="/account">"Your account"</menus.MenuLink>
    if is_forester { <menus.MenuLink href="/people">"People"</menus.MenuLink> }
    <menus.MenuItem on.click={Server.sign_out("/")}>"Sign out"</menus.MenuItem>
  </menus.Menu>
}
