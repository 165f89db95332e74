// A match's screen, where its members follow it and take their turns.
import router
import ../../share/codes
import ../../share/match_rows
import ../../share/menu { Rule }
import ../../share/terms
import ../../src/match_turns
import ../../src/matches { MatchView, Member }
import ./board { Board }
import ./layout { Shell }
import ./match_buttons { LeaveButton, SkipButton }
import ./match_progress { GoToGame }
import ./match_scores { MatchScores, ScoreLines }
import ./people { BoldName, PersonRow }
import ./rule_builder { RuleBuilder }
import ./unsent_rules

view MatchScreen(code: Text) at "/matches/{code}" in Shell {
  live series = await Server.matches.visit(codes.tidy(code))
  live is_my_turn = match_progress.is_my_turn(@series.progress)
  live is_over = @series.progress is :over(_, _)

  task tidy_up {
    run while not @is_my_turn

    unsent_rules.forget(kept_as(@series.code))
  }

  <title>"Match {@series.code} · Now Serving Whom"</title>
  <h1 class="sr-only">"The match"</h1>
  <Board caption="Match {@series.code}" text={match_progress.headline(@series.progress)}>
    if @is_over and match_rows.count_who_played(@series.table) == 1 {
      <p>"Only one member got to play."</p>
    }
    <GoToGame progress={@series.progress}/>
    if @series.progress is :waiting(next) {
      <SkipButton key={next.id} series={@series} next={next}/>
    }
  </Board>
  <div class="desk side-first">
    if @is_over { <ScoreLines series={@series}/> }
    <Turns series={@series}/>
    <div class="stack work">
      if @is_my_turn { <MyTurn series={@series}/> }
      <MatchScores series={@series}/>
      if not @is_over { <ScoreLines series={@series}/> }
    </div>
    if not @is_over {
      <div class="stack"><LeaveButton code={@series.code}/></div>
    }
  </div>
}

// The match's code is its first game's too, whose results erase what's kept under that.
fn kept_as(code: Str) -> Text { "match {code}" }

view MyTurn(series: MatchView) {
  players = series.members.filter(it => not it.is_me and not it.has_left).map(it => it.name)
  walk_ins = terms.walk_ins_for(players.size, series.walk_ins, series.began_with_three_tickets)

  <RuleBuilder
    kept_as={kept_as(series.code)}
    player_count={players.size}
    fixed_walk_ins={series.walk_ins}
    on.start={await start(series.code, value.rule)}
  >
    <p class="line">
      "In line: {players.join(", ")}"
      if walk_ins > 0 { ", and {walk_ins.with_noun("walk-in", "walk-ins")}" }
    </p>
  </RuleBuilder>
}

fn start(code: Text, rule: Rule) {
  game_code = await Server.match_turns.start(code, rule)
  unsent_rules.forget(kept_as(code))
  router.push("/games/{game_code}")
}

view Turns(series: MatchView) {
  <section class="card stack">
    <h2>"Turns as clerk"</h2>
    <ol class="list people">
      for member in series.members {
        <PersonRow name={member.name}>
          view label() {
            <BoldName name={member.name} is_me={member.is_me}/>
            <small class="turn">{describe_turn(series, member)}</small>
          }
          if member.turn is :played(code, _, _) {
            <a
              class="button ghost small"
              href="/games/{code}"
              aria-label="Open {member.name}'s game"
            >
              "Open"
            </a>
          }
        </PersonRow>
      }
    </ol>
  </section>
}

fn describe_turn(series: MatchView, member: Member) -> Text {
  match member.turn {
    :played(_, stage, round) => stage.describe(round)
    :passed => "Passed"
    :skipped(by_name) => "Skipped by {by_name}"
    :unused if series.progress is :waiting(next) and next.id == member.id => "Choosing a rule"
    :unused if member.has_left => "Left"
    :unused if series.progress is :over(_, _) => "Not played"
    :unused => "Still to come"
  }
}
