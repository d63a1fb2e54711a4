// Each mark has an icon and a word as well as a color, so that it reads on a gray printout too.
import icons { Icon }
import ../../share/marks { Mark, Outcome }

pub view MarkIcon(mark: Mark) {
  match mark {
    :passed => <Icon name={icons.check}/>
    :failed => <Icon name={icons.x}/>
    :disputed => <Icon name={icons.triangle_alert}/>
    :untested => <Icon name={icons.circle_dashed}/>
  }
}

pub view MarkBadge(mark: Mark) {
  <span class="badge toned {mark.name}"><MarkIcon mark={mark}/>{mark.label}</span>
}

pub view OutcomeBadge(outcome: Outcome, is_retired: Bool) {
  live mark = if outcome == :pass { Mark.passed } else { Mark.failed }

  if is_retired {
    <span class="badge">"Retired {outcome.name}"</span>
  } else {
    <span class="badge toned {@mark.name}">
      <MarkIcon mark={@mark}/>
      if outcome == :pass { "Pass" } else { "Failure" }
    </span>
  }
}

// What a square says of its tests, as in "1 failure, 2 passes".
pub fn tests_behind(passes: Int, failures: Int) -> Text {
  var parts = List<Text>()
  if failures > 0 { parts.push(failures.with_noun("failure", "failures")) }
  if passes > 0 { parts.push(passes.with_noun("pass", "passes")) }
  parts.join(", ")
}
