// The page. Each screen is a view with an address. To add one, write it in a file of its own and
// import that file here.
import calls { CallError }
import site
import ./layout { Doorway, Layout }
import ./account_screen
import ./batch_screen
import ./board_screen
import ./floor_screen
import ./new_order_screen
import ./order_book_screen
import ./order_screen
import ./people_screen
import ./reset_screens
import ./sign_in { SignInForm }

// The page's settings, which an ordinary app leaves as they are.
const config = site.Config {}

// This takes a screen's place if there's no such address, or if a query that the screen awaits is
// refused.
view ErrorPage(error: CallError) at else in Layout {
  <Doorway>
    // If a session has just ended, the layout is already offering a sign-in.
    if error.kind is :signed_out and not Server.session_ended {
      <SignInForm/>
    } else {
      <div class="card stack">
        <h1 class="refusal">{error.message}</h1>
        <div class="row">
          <a class="button" href="/">"Go to the board"</a>
          <button class="ghost" on.click={Server.sign_out("/")}>"Sign out"</button>
        </div>
      </div>
    }
  </Doorway>
}
