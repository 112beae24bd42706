// The page. Each screen is a view with an address, in one of the files that's imported here.
import calls { CallError }
import drafts
import site
import ./account_screen
import ./game_screen
import ./glassware { Tube }
import ./home_screen
import ./layout { Layout }
import ./welcome { Welcome }

const config = site.Config {}

// This takes a screen's place if there's no such address, or if a query that the screen awaits is
// refused.
view ErrorPage(error: CallError) at else in Layout {
  // If a session has just ended, the layout is already offering a sign-in.
  if error.kind is :signed_out and not Server.session_ended {
    <Welcome/>
  } else {
    <main class="flow narrow">
      <div class="empty">
        <Tube color={none}/>
        <h1>{error.message}</h1>
        <a class="button" href="/">"Back to your games"</a>
      </div>
      <drafts.UnsavedDrafts/>  // what was half typed in a game that's been called off
    </main>
  }
}
