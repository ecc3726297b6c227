// Carries out a signed-in trader's requests, and returns the replies. Nothing here waits.
import ./protocol { Query }
import ./state { State }
import ./views

pub fn look(state: State, now: Moment, query: Query) -> Text {
  match query {
    :help => protocol.help()
    :market => views.market(state, now)
  }
}
