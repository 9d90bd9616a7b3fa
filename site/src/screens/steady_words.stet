// Words that change beside a picture. They always take the room that the largest of their choices
// needs, in whatever font the device has, so the picture holds still.
pub view SteadyWords(words: Str, choices: [Text]) {
  <span class="steady">
    <span>{words}</span>
    for i, choice in choices key i { <span class="spacer" data-words={choice}></span> }
  </span>
}
