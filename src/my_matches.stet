// The lists of matches on someone's first screen.
import server/backend { User }
import ./account { name_of }
import ./matches { Progress }
import ./saved_match { Match }
import ./state { State }

pub data ListedMatch { key code: Text, members: List<Text>, progress: Progress }

const max_past_matches = 20

// The unfinished matches that someone is still in, with their codes.
pub fn unfinished(db: State, user_id: Str) -> List<(Text, Match)> {
  db.matches.all_with_key(it => it.current, user_id).to_list()
}

// The one that ended last is first.
pub fn last_ended(db: State, user_id: Str) -> List<(Text, Match)> {
  db.matches.all_by(it => it.past).under(user_id).reversed().limit(max_past_matches).to_list()
}

// Those where it's the user's turn as clerk come first.
export query current(user: User, db: State) -> List<ListedMatch> {
  unfinished(db, user.id)
    .sorted_by(((_, series)) => not series.waits_for(user.id))
    .map(((code, series)) => listed(db, user, code, series))
}

export query past(user: User, db: State) -> List<ListedMatch> {
  last_ended(db, user.id).map(((code, series)) => listed(db, user, code, series))
}

pub fn listed(db: State, user: User, code: Str, series: Match) -> ListedMatch {
  claim matches.shows_the_phase(result.progress, db, series)

  ListedMatch {
    code,
    members: series.remaining().map(id => name_of(db, id)),
    progress: matches.progress(db, user, series),
  }
}
