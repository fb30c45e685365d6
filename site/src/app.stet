// The page. Each screen is a view with an address.
import calls { CallError }
import site
import ./layout { Layout }
import ./account_screen
import ./home_screen
import ./manage_screen
import ./new_race_screen
import ./people_screen
import ./prediction_screen
import ./race_screen
import ./reset_screens
import ./runner_screen
import ./starts_screen
import ./timing_screens
import ./welcome { Welcome }
import ./sending
import ./stamps
import ./turn
import ./unsaved_list

// A time is only discarded once the server has accepted it, or from the list of unsaved times.
claim before sending.discard_saved(stamp) { sending.record(stamp) returned _ }
claim never uses stamps.discard except [sending.discard_saved, unsaved_list.UnsavedStamps]

// No try begins for a time that has been refused or discarded, or without the other tabs being
// told.
claim before sending.record(stamp) { stamps.is_still_waiting(stamp.id) returned true }
claim before sending.record(stamp) { turn.begin_try(stamp.id) returned _ }

// The page's settings, which an ordinary app leaves as they are.
const config = site.Config {}

// This takes a screen's place if there's no such address, or if a query that the screen awaits is
// refused.
view ErrorPage(error: CallError) at else in Layout {
  // If a session has just ended, the layout is already offering a sign-in.
  if error.kind is :signed_out and not Server.session_ended {
    <Welcome/>
  } else {
    <main class="flow narrow">
      <h1>{error.message}</h1>
      <a href="/">"See all races"</a>
    </main>
  }
}
