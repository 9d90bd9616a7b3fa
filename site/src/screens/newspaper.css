.newspaper { padding: 0.9rem 1.1rem; rotate: 0.7deg; background: #f1e7d0; color: #2c1219; font: 1rem / 1.3 var(--font-heading) }
p { margin: 0 }
.masthead { border-bottom: 3px double; font-weight: bold; font-variant: small-caps; letter-spacing: 0.06em; text-align: center }
h2 { margin: 0.5rem 0 0; color: inherit; font-size: 1.6rem; line-height: 1.05; text-align: center }
.verdict { font-size: 1.7rem; text-align: center }
.retake { margin-bottom: 0.4rem; color: #8c1410; font-size: 0.9rem; font-style: italic; text-align: center }
.stars { color: #b0202a; letter-spacing: 0.08em }
ul { margin: 0.6rem 0 0; padding: 0.5rem 0 0; border-top: 1px solid; list-style: none }
li { margin: 0; color: #6d5c52 }
li.earned { color: #8c1410; font-weight: bold }
