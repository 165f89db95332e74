// What a clerk is shown of the rules that they've had lately.
import ../../src/recent_rules { RecentRule }

pub view RecentList(recent: List<RecentRule>) {
  <section class="recent-rules">
    <h3>"Recent rules"</h3>
    <ol>
      for line in recent {
        <li>
          <a href="/games/{line.code}">
            "{line.clerk}'s game"
            if line.is_mine { " (yours)" }
          </a>
          <span>{line.rule.describe()}</span>
        </li>
      }
    </ol>
  </section>
}
