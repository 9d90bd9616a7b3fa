.crib { display: grid; grid-template-columns: repeat(auto-fit, minmax(6.5rem, 1fr)); gap: 1rem 0.75rem; margin: 0; padding: 0; list-style: none; line-height: 1.3 }
li { margin: 0 }
svg { display: block; width: 100%; margin-bottom: 0.4rem; border-radius: 0.5rem; background: repeating-linear-gradient(90deg, #86552f 0 19%, #57341a 19% 20%) }
b, span { display: block }
b::first-letter { text-transform: uppercase }
span { color: var(--faded); font-size: 0.85rem }
.answer { color: var(--chalk-yellow) }

.compact { grid-template-columns: auto; gap: 0.6vh }
.compact li { display: flex; gap: 0.6rem; align-items: center }
.compact svg { width: 7.8vh; margin: 0 }
