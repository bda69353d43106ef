// The pieces that the side panels are made of.

// A label and a unit round an `<input>`. The type of the input's value says what it accepts, and
// the page explains anything that it turns down.
pub view Field(label: Str, unit: Str = "", children: view()) {
  <label>
    {label}
    <span class="input">
      children()
      if not unit.is_empty() { <span class="muted">" {unit}"</span> }
    </span>
  </label>
}

pub view Group(title: Str, children: view()) {
  <section class="group">
    <h2>{title}</h2>
    children()
  </section>
}

// A group that stays folded until it's wanted. `gist` sums up what's in it.
pub view Folded(title: Str, gist: Str, children: view()) {
  <details class="group">
    <summary><h2>{title}</h2><small>{gist}</small></summary>
    <div class="contents">children()</div>
  </details>
}
