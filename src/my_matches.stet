// The lists of matches on someone's first screen.
import server/backend { User }
import ./access
import ./account { name_of }
import ./matches { Progress }
import ./saved_match { Match }
import ./state { State }

pub data ListedMatch { key code: Text, members: List<Text>, progress: Progress }

// Those where it's the user's turn as clerk come first.
export query current(user: User, db: State) -> List<ListedMatch> {
  access.current_matches(db, user.id)
    .sorted_by(((_, series)) => not series.waits_for(user.id))
    .map(((code, series)) => listed(db, user, code, series))
}

export query past(user: User, db: State) -> List<ListedMatch> {
  access.past_matches(db, user.id).map(((code, series)) => listed(db, user, code, series))
}

pub fn listed(db: State, user: User, code: Str, series: Match) -> ListedMatch {
  claim matches.shows_the_phase(result.progress, db, series)

  ListedMatch {
    code,
    members: series.remaining().map(id => name_of(db, id)),
    progress: matches.progress(db, user, series),
  }
}
