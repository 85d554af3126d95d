// What the screens share.
import avatar { Avatar }
import icons { Icon }
import router
import widgets/dialog
import widgets/toasts
import widgets/tooltips
import ../../src/account
import ../../src/orders
import ./new_numbers
import ./sign_in { SignInAgain }

// Goes around every screen.
pub view Layout(children: view()) {
  <title>"Back Through the Wash"</title>
  if Server.session_ended { <SignInAgain/> }

  // An invisible screen keeps its typing and its scroll position.
  <div class.signed-out={Server.session_ended}>children()</div>
  <dialog.ConfirmDialog/>
  <toasts.ToastList/>
  <tooltips.Tooltips/>

  // The last title wins, and the screen's may be private.
  if Server.session_ended { <title>"Sign in again"</title> }
}

// The frame for someone who isn't in yet.
pub view Doorway(children: view()) {
  <div class="doorway">
    <aside class="denim">
      <Icon name={icons.washing_machine}/>
      <p class="doorway-title">"Back Through the Wash"</p>
      <p>"Every pair accounted for: passed, rewashed or spoiled."</p>
    </aside>
    <main class="stack">children()</main>
  </div>
}

// Goes around the screens that need an account.
pub view Shell(children: view()) in Layout {
  live me = await Server.account.me()

  task live { await Server.follow_changes() }

  <div class="shell">
    <header class="dark denim">
      <a class="brand" href="/"><Icon name={icons.washing_machine}/>"Back Through the Wash"</a>
      if @me.role != :newcomer { <Navigation may_manage_people={@me.may_manage_people}/> }
      <div class="row">
        <a class="me" href="/account" aria-label="Your account">
          <Avatar name={@me.name}/>
          <span class="my-name">{@me.name} <small>{@me.role.label}</small></span>
        </a>
        <button
          class="ghost icon"
          aria-label="Sign out"
          data-tip="Sign out"
          on.click={Server.sign_out("/")}
        >
          <Icon name={icons.log_out}/>
        </button>
      </div>
    </header>
    <new_numbers.Main class="flow">children()</new_numbers.Main>
  </div>
}

// The count of short orders is here so that people are warned on whichever screen they're working.
view Navigation(may_manage_people: Bool) {
  live short_count = Server.orders.short_count()

  <nav>
    <a href="/" aria-current={current_if("")}>
      <Icon name={icons.gauge}/>
      <span>
        "Board"
        if @short_count is some(count) and count > 0 {
          <span
            class="short-count"
            data-tip="{count.with_noun("order", "orders")} can no longer be filled"
          >
            "{count} short"
          </span>
        }
      </span>
    </a>
    <a href="/floor" aria-current={current_if("floor")}><Icon name={icons.columns_3}/>"Floor"</a>
    <a href="/orders" aria-current={current_if("orders")}>
      <Icon name={icons.book_open}/>"All orders"
    </a>
    if may_manage_people {
      <a href="/people" aria-current={current_if("people")}><Icon name={icons.users}/>"People"</a>
    }
  </nav>
}

fn current_if(section: Str) -> Literal? {
  if (router.segments().first() else "") == section { "page" } else { none }
}

// An input and its label. If what's typed is refused, Stet puts the reason after the label, inside
// the div.
pub view Field(label: Str, ...input) {<div><label>{label} <input .../></label></div>}
