// The clerk's menu, on which a player crosses out the tests that they've ruled out. The marks stay
// in their browser until the game is over.
import json { Json }
import storage
import widgets/tabs
import ../../share/menu { Measure, Test }

table Step | label: Str {
  first    | "As first test"
  second   | "As second test"
}

// A test is kept by its name, so that a mark outlasts a change to the menu.
data Mark { code: Text, step: Step, test_name: Text }
data Notes { marks: List<Mark> = [] }

Step is Json
Mark is Json
Notes is Json

// A game can outlast a session, so its marks are kept through a sign-out. They start as whatever an
// early release left in the ordinary area.
live early_notes = storage.slot("notebook", Notes {})
live notes = storage.slot("marks", @early_notes.value, area: :unsent)

pub fn forget(code: Str) {
  @notes.change(it => it.marks.retain(mark => mark.code != code))
}

fn Notes.toggle(edit self, mark: Mark) {
  if @marks.has(mark) { return @marks.retain(other => other != mark) }
  @marks.push(mark)
}

pub view Notebook(code: Str) {
  var step = Step.first

  <section class="card stack">
    <hgroup>
      <h2>"The clerk's menu"</h2>
      <p>"Cross out what you've ruled out."</p>
    </hgroup>
    <tabs.Tabs
      id="notebook"
      aria-label="Your notes"
      items={Step.all}
      selected={@step}
      on.select={@step = value}
    >
      view label(tab) { {tab.label} }
    </tabs.Tabs>
    <tabs.Panel id="notebook">
      for measure in Measure.all key measure {
        <MenuRow code={code} step={@step} measure={measure}/>
      }
    </tabs.Panel>
  </section>
}

view MenuRow(code: Str, step: Step, measure: Measure) {
  <div class="menu-row">
    <div>{measure.label} <small class="muted">{measure.hint}</small></div>
    for choice in Test.all.filter(it => it.measure == measure) key choice {
      mark = Mark { code, step, test_name: choice.name }
      <button
        class="small"
        aria-label="Cross out {choice.label}"
        aria-pressed={@notes.value.marks.has(mark)}
        on.click={@notes.change(it => it.toggle(mark))}
      >
        {choice.short_label}
      </button>
    }
  </div>
}
