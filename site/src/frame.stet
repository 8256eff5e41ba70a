// What goes around the screens.
import avatar { Avatar }
import icons { Icon }
import router
import widgets/dialog
import widgets/menus
import widgets/toasts
import ../../src/account
import ../../src/counter
import ../../src/orders
import ../../src/residents
import ./controls { LanguageLink }
import ./correction_notice { is_undecided }
import ./sign_in { SignInAgain }
import ./words { is_chinese, say }

// Goes around every screen.
pub view Frame(children: view()) {
  <title>{say(:app_name)}</title>
  if Server.session_ended { <SignInAgain/> }

  // An invisible screen keeps its typing and its scroll position.
  <div class.signed-out={Server.session_ended}>
    children()
    <dialog.ConfirmDialog/>
    <toasts.ToastList/>
  </div>

  // The last title wins, and the screen's may be private.
  if Server.session_ended { <title>{say(:sign_in_again)}</title> }
}

// Goes around the screens that a visitor may open.
pub view Lobby(children: view()) in Frame {
  <main class="flow narrow">children()</main>
}

// Goes around the screens that need an account.
pub view Shell(children: view()) in Frame {
  live me = await Server.account.me()

  task live { await Server.follow_changes() }

  <div class="shell" class.side={@me.is_staff}>
    <header>
      <a class="brand" href="/"><Icon name={icons.building_2}/>{say(:app_name)}</a>
      <nav>
        if @me.is_staff { <OfficeLinks/> } else { <ResidentLinks/> }
      </nav>
      <div class="row">
        // The office's own screens are only in English.
        if not @me.is_staff or is_chinese() { <LanguageLink/> }
        <AccountMenu me={@me}/>
      </div>
    </header>
    <main class="flow">children()</main>
  </div>
}

view ResidentLinks() {
  live mine = Server.orders.mine()
  live waiting = @mine?.count(order => order.ticket.stage == :ready or is_undecided(order)) else 0

  <NavLink section="" icon={icons.house}>{say(:my_flat)}</NavLink>
  <NavLink section="orders" icon={icons.receipt_text} count={@waiting}>{say(:my_orders)}</NavLink>
}

view OfficeLinks() {
  live counts = Server.counter.counts()
  live waiting = Server.residents.waiting_count()

  <NavLink section="counter" icon={icons.concierge_bell} count={@counts?.to_fill else 0}>
    "Counter"
  </NavLink>
  <NavLink section="blocks" icon={icons.building}>"Flats"</NavLink>
  <NavLink section="residents" icon={icons.users} count={@waiting else 0}>"Residents"</NavLink>
  <NavLink section="layouts" icon={icons.layout_dashboard}>"Layouts"</NavLink>
  <NavLink section="fittings" icon={icons.door_open}>"Fittings"</NavLink>
  <NavLink section="parts" icon={icons.package}>"Parts"</NavLink>
}

view NavLink(section: Str, icon: icons.Drawing, count: Int = 0, children: view()) {
  live is_current = (router.segments().first() else "") == section

  <a href="/{section}" aria-current={if @is_current { "page" }}>
    <Icon name={icon}/>
    children()
    if count > 0 {
      <span class="badge primary" aria-hidden="true">"{count}"</span>
    }
  </a>
}

view AccountMenu(me: account.Me) {
  <menus.Menu class="ghost" aria-label={say(:account_menu)}>
    view label() {
      <Avatar name={me.name}/><span class="wide-only">{me.name}</span>
    }
    <menus.MenuLink href="/account">{say(:your_account)}</menus.MenuLink>
    if me.is_staff { <menus.MenuLink href="/people">"People"</menus.MenuLink> }
    <menus.MenuItem on.click={Server.sign_out("/")}>{say(:sign_out)}</menus.MenuItem>
  </menus.Menu>
}
