// Lists each check, and what's wrong if it fails.
import icons { Icon }
import ../panel { Group }
import ../project
import ../rules/clearance { Check }

pub view Checks() {
  <Group title="Checks">
    <ul class="checks">
      for check in Check.all {
        found = project.problems.filter(problem => problem.check == check)
        <li class.failed={not found.is_empty()}>
          <Icon name={if found.is_empty() { icons.circle_check } else { icons.triangle_alert }}/>
          <div>
            {check.label}
            if found.is_empty() { <span class="sr-only">": passes"</span> }
            for i, problem in found key i { <small>{problem.text}</small> }
          </div>
        </li>
      }
    </ul>
  </Group>
}
