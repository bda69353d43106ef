// What the pages that get handed to a crew have in common.
import icons { Icon }
import ../panel { Group }
import ../project

pub view TakeAway(on.download) {
  <Group title="Take it with you">
    <div class="fields">
      <button on.click={Window.print()}><Icon name={icons.printer}/>"Print"</button>
      <button on.click={on.download()}><Icon name={icons.download}/>"Table (CSV)"</button>
    </div>
  </Group>
}

// Nobody should tape out or order a wall that doesn't fit without knowing it.
pub view Warning() {
  if project.problems.first() is some(first) {
    <p class="alert danger" role="alert">
      <span>
        "This wall fails its checks. {first.check.label}: {first.text}"
        if project.problems.size > 1 { " The plan lists {project.problems.size - 1} more." }
      </span>
    </p>
  }
}
