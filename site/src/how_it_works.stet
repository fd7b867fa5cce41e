// The four steps, for someone who hasn't voted this way before.
pub view HowItWorks() {
  <ol>
    <li>
      <b>"Read the draft"</b>
      "The treasurer sets out every line, and marks the gifts that are restricted."
    </li>
    <li><b>"Propose a change"</b> "Any member may ask to move a sum from one line to another."</li>
    <li>
      <b>"Vote from home"</b> "Say yes or no to every amendment. Nobody else sees your ballot."
    </li>
    <li>
      <b>"See what stands"</b>
      "Those that pass are applied in order of support, while the money lasts. One that's applied shuts out its alternatives."
    </li>
  </ol>
}
