// How a student's standing with a speech is shown, wherever it appears.
import ../../src/progress { Standing }

pub fn describe(standing: Standing) -> Text {
  match standing {
    :unstarted => "Not started"
    :reset => "Changed"
    :learning(prompt) => "Step {Int(prompt) + 1} of 5"
    :learned => "Learned"
  }
}

// style.css has a color for each of these classes.
pub table tone(standing: Standing) -> Literal {
  :unstarted   => "is-unstarted"
  :reset       => "is-reset"
  :learning(_) => "is-learning"
  :learned     => "is-learned"
}

pub view StandingBadge(standing: Standing, name: Str? = none) {
  <span class="badge standing {tone(standing)}">
    if name is some(student) { "{student}: " }
    {describe(standing)}
  </span>
}

pub view RustyBadge() { <span class="badge warning rusty">"Rusty"</span> }
