// Choosing a rule from the menu, and showing one.
import ../../share/menu { Rule, Test }

pub view RulePicker(edit rule: Rule) {
  live seconds = Test.all.filter(choice => choice.measure != @rule.first.measure)

  // unsent_rules keeps the rule whole. Stet would put back one list at a time, and each can change
  // the other.
  <div class="columns picker" data-never-store="">
    <TestField
      label="First test"
      choices={Test.all}
      chosen={@rule.first}
      on.choose={@rule = @rule.with_first(value)}
    />
    <TestField
      label="Second test, for ties"
      choices={@seconds}
      chosen={@rule.second}
      on.choose={@rule = @rule.with_second(value)}
    />
  </div>
}

view TestField(label: Str, choices: [Test], chosen: Test, on.choose: Test) {
  <label>
    {label}
    <select aria-label={label} value={chosen} on.change={on.choose(value)}>
      for choice in choices key choice { <option value={choice}>{choice.label}</option> }
    </select>
    <small>{chosen.measure.hint}</small>
  </label>
}

pub view RuleSteps(rule: Rule) {
  <ol class="rule-steps">
    <li>{rule.first.label}</li>
    <li>{rule.second.label}</li>
    <li class="muted">"The alphabet"</li>
  </ol>
}
