// The page. Each screen is a view with an address, in one of the files that are imported here.
import calls { CallError }
import site
import ./layout { Empty, Layout, Lobby }
import ./account_screen
import ./areas_screen
import ./backups_screen
import ./ended_screen
import ./home_screen
import ./my_requests_screen
import ./people_screen
import ./queue_screen
import ./request_forms
import ./request_screen
import ./reset_screens
import ./sign_in { SignInForm }

const config = site.Config {}

// This takes a screen's place if there's no such address, or if a query that the screen awaits is
// refused.
view ErrorPage(error: CallError) at else in Layout {
  // If a session has just ended, the layout is already offering a sign-in.
  if error.kind is :signed_out and not Server.session_ended {
    <Lobby><SignInForm/></Lobby>
  } else {
    <Empty title={error.message}><a href="/">"Back to the desk"</a></Empty>
  }
}
