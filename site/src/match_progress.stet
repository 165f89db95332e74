// Where a match has got to, as each screen says it.
import ../../src/matches { MatchSummary, Progress }

pub fn headline(progress: Progress) -> Text {
  match progress {
    :playing(_, clerk) => "{clerk}'s game is under way"
    :waiting(next) if next.is_me => "It's your turn as clerk"
    :waiting(next) => "It's {next.name}'s turn as clerk"
    :over(winners, _) if winners.is_empty() => "The match is over, with no winner"
    :over(winners, _) => "{winners.join(" & ")} won the match"
  }
}

pub fn is_my_turn(progress: Progress) -> Bool { progress is :waiting(next) and next.is_me }

pub view GoToGame(progress: Progress) {
  if progress is :playing(code, clerk) {
    <a class="button primary" href="/games/{code}">"Go to {clerk}'s game"</a>
  }
}

pub view MatchLink(series: MatchSummary) {
  if is_my_turn(series.progress) {
    <a class="button primary" href="/matches/{series.code}">"Build your rule"</a>
  } else {
    <a class="button" href="/matches/{series.code}">"See the match"</a>
  }
}

// For a game that's over.
pub view WhatComesNext(series: MatchSummary) {
  <p>"{headline(series.progress)}."</p>
  <div class="row"><GoToGame progress={series.progress}/><MatchLink series={series}/></div>
}
