# The Back Half

A game in a web page. You are the rear of a pantomime horse, and Gerald, the front, is improvising.
You see floorboards, chalk marks and his shoes. Afterward you watch the whole performance from the
audience's seats, beside what you saw at the time, and read the review.

It's HTML and SVG, written in Stet, whose pages are experimental. It has only been tried in Chromium.

    stet run --watch    # serves it at http://127.0.0.1:8080, and needs Node 22.15 or later
    stet test           # some of the tests need Chromium
    stet prove
    stet release        # writes the site to site/dist

## How to play

- Hold the **arrow keys** or **WASD** to move the hind legs, and **Space** to kick. On a touch screen,
  hold the buttons. **P** or **Escape** pauses, and **M** turns the sound off or on.
- Each of his nine routines begins with its own opening step. Read it, and stay behind him when he goes.
- Yellow chalk points to the next mark. Pink chalk means a prop, or the edge of the stage.
- To **tug**, pull away until the cloth is taut, and hold it for a moment. A tug against a turn or a
  sidestep sends him straight on. Otherwise he wheels your way, or reverses if you pulled back. Once
  he's dancing, it takes a pull that sets off the strain warning. Being dragged doesn't count as a pull.
- If you stay in the warning, the seam's ten stitches go one by one, and then the costume splits.

A show ends with a bow after the last mark, when its time is up, or soon after a split. There are three
shows, and the first has a prompter. Each can earn five stars, and your browser keeps your best.

## The rules that it keeps

These are proved for every performance, whatever keys are held. The first three are stated in
[promises.stet](site/src/rules/promises.stet), and the last in
[performance.stet](site/src/rules/performance.stet) and [replay.stet](site/src/rules/replay.stet).
Times are the game's own, at 60 ticks a second.

1. **He shows a routine's opening step before committing to it.** It's proved that he spends at least a
   second in that routine's opening step first, even after a tug, and that he doesn't travel or turn
   during one. That the steps are drawn, and look different from each other, is only tested.
2. **He changes his mind only under enough pull.** It's proved that he never drops a routine unless he
   has just felt a pull of at least 32 cm for a fifth of a second. Working out that pull from the cloth
   and the keys is only tested.
3. **The costume splits only after the strain warning has appeared.** It's proved that the costume starts
   whole, and that no stitch goes unless the warning has been on for the last three quarters of a second.
   Measuring the strain, and getting the warning onto the screen, even at one frame a second, are only
   tested.
4. **The replay uses exactly the recorded positions.** It's proved that each tick adds one frame to the
   recording and changes no other, and that a replay holds those same frames and gives one back
   untouched, wherever you seek. That the horse is drawn where its frame says is only tested.

Everything else is tested and not proved: movement, marks, crashes, the review, the prompter's advice,
pausing, touch, saved stars, and that each show can earn five stars. The tests play the sound in
Chromium, but nobody has listened to it.

## The code

All of it is in site/src.

- rules/ has the game itself, with no vars or views. Start at frame.stet, which plays one tick.
- inside/ draws a frame from within the costume, and house/ draws the same frame from the seats.
- screens/ has the foyer, the stage and the replay, and sound/ has the band.
- game.stet, screening.stet, controls.stet and scrapbook.stet hold the state.

It uses Stet's look, icons, dialog and shortcuts. The held keys don't go through shortcuts, which
doesn't report a key being let go. The captions aren't toasts, since they belong to a tick of the
recording, and have to pause and rewind with it.
