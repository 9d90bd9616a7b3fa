.steady { display: grid; align-items: center }
.steady > span { grid-area: 1 / 1 }
.spacer { visibility: hidden }
.spacer::before { content: attr(data-words) }
