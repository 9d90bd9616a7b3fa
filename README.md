# The Back Half

The Back Half is a game in a web page. You play the rear of a pantomime horse, and Gerald, the front, is
improvising. All you can see is floorboards, chalk marks and his shoes. You follow him from mark to mark, and
afterward you watch the whole performance from the audience's seats.

## Start it

You need Stet, and Node 22.15 or later. Run this in the project's folder, and open http://127.0.0.1:8080.

    stet run --watch

## Play a first show

Gerald begins each of his nine routines with a telltale opening step. You read it from his shoes, and stay behind
him when he goes. Hold the arrow keys to move your legs, and Space to kick. Yellow chalk points to the next mark,
and pink chalk means a prop or the edge of the stage. If he's about to go the wrong way, you can tug him out of it
by pulling away until the cloth is taut. Pull too hard for too long, and the costume splits. P pauses the game.

This takes you to the replay in about fifteen seconds:

1. Click **Dress Rehearsal**. In this show, a prompter calls each step.
2. As soon as the curtain is up, hold **↑**. Gerald shows a trot, and then sets off with you behind him.
3. When the stage says "Applause for the trot!", let go.
4. Hold **←**, and ignore the warning, until the costume splits and the curtain falls.

The replay now plays beside what you saw at the time, with a review and the director's notes. The first note says:

    0:00 Trot Danced, 82% in step

You lost the rest by crowding him as he set off. Click **Take it from here** beside that note to try the step
again, or **Go on again** for a fresh show. Do as the prompter says, and you'll usually get as far as the bow.

## What's proved, and what's only tested

The game records each tick of a performance, at 60 ticks a second. These are proved of that recording, for every
show and retake, whatever you press, with the distances and times that the next section gives. Most are stated in
[promises.stet](site/src/rules/promises.stet).

- **He shows a routine's opening step before he dances it.** He stands on the spot for at least a second, and from
  the step's eighth tick his feet are in that routine's pose and no other's.
- **He changes his mind only under enough pull,** and only once for one tug. A pull's exact size and direction, and
  that a fresh tug does sway him, are only tested.
- **The costume splits only after the strain warning,** and no stitch goes early. Until then, the warning is on
  just when the cloth is overstretched, give or take 0.1 mm. That assumes that you stay within 20 m of him, which
  is only tested.
- **The replay gives back exactly what was recorded,** and a recorded tick never changes.
- **A retake never changes the past,** and repeats the original for as long as you press the same keys at the
  same ticks.
- **A performance that's marked as a retake never has its stars saved.** That retakes get the mark is only tested.
- **The notes and the review have the same totals** of routines danced, routines finished and changes of mind.
  That the totals and each note are right is only tested.
- **Only the Go key or button makes him dance early.** The dance keeps its length, and on the tick of the press your
  pull and your legs' speed are unchanged. That Go changes nothing else is only tested.

The proofs assume that playing a tick, or working out the notes and the review, doesn't panic. None rests on a
check at run time.

Everything else is only tested. That includes that your keys reach the game, that the screen shows the right
recording, and that you can see his shoes and the warning. It also includes how the horse moves, how far you are
from your place, marks, crashes, stars, the prompter, the count-in, pausing, touch and the layout.

## The exact rules

### Keys and buttons

| Key | What it does |
|-|-|
| The arrows, or WASD | They move the hind legs while they're held. |
| Space | It kicks while it's held. |
| G | It says Go. |
| P or Escape | They pause a show, and Escape also ends the pause. |
| M | It turns the sound off or on, on any screen. |
| R | It starts a retake again, on its stage or its pause screen, and does nothing anywhere else. |

- The stage has buttons for the legs, the kick and Go, which you can hold on a touch screen.
- WASD and G are places on the keyboard, while P, M and R go by their letters. In a layout that has its R on one
  of the WASD keys, as Colemak does, that key moves the legs, so use the pause screen's **Take it again**.
- A direction key, Space or G does nothing if it's pressed with Ctrl, Alt or Command, and Command lets go of
  whatever is held.
- A direction key or Space that's down as a pause or a count-in ends counts from the next tick, whenever it went
  down. So if you keep the same keys down, a pause changes nothing.
- The one exception is that a fresh show begins with nothing held. A key that's down from before it counts only
  once it repeats or is pressed again, even after a pause.
- A pause lets go of the touch buttons. Leaving the window pauses the game, and lets go of everything.
- The buttons on the stage and the pause screen take a tap whatever other fingers are down, and so does the
  replay's sound button. The foyer's buttons, and the replay's others, need a lone finger.

### Tugs and the seam

- You pull while the costume is whole and you hold a key that takes you further from your place. Being dragged
  isn't a pull, but once you hold such a key, the stretch from being dragged counts too. A pull is never more than
  the cloth's stretch.
- A tug is a pull of 32 cm for a fifth of a second. Once he's dancing, it has to be enough to set off the warning.
- A tug against a turn or a sidestep sends him straight on. Otherwise he wheels your way, or reverses if you pulled
  back.
- A tug is over when you stop pulling, or when you've let go of every direction key that was down as he gave in.
  So you can roll from ↓ to → for a second tug, but letting go of half of a diagonal isn't enough. Each key and
  each touch button counts by itself, so ↓ and S are two keys.
- The strain warning is on while the cloth is stretched by 58 cm or more. After three quarters of a second of it,
  the seam's ten stitches go one by one, and the costume splits with the last.

### Go

Go tells Gerald that you've read his opening step, whatever the routine. He dances his usual 120 ticks, and the
time saved stays on your clock. It isn't a pull or a direction key, and it costs no stars.

- He starts at once, or as soon as he has shown the step for a second.
- A press is for the step that's on the screen as you make it, and keeping Go down hurries no other. If you tug him
  out of that step, even on the same tick, the new one has its full wait.
- A press counts as the curtain rises and in a count-in, even if you then pause. Starting again forgets it.
- A press does nothing while he's dancing, even on his last tick, and isn't kept for later. The same goes for one
  after a split, in a pause or off the stage.

### The end of a show

- A show ends with a bow after the last mark, when its time is up, or after a split.
- Once the last mark is hit, the clock allows extra time for the bow: 9 seconds in the Dress Rehearsal, 7.5 in the
  Matinée and 6.5 in the Gala Night.
- After a split he dances on for three and a half seconds, and his crashes count.
- Only the two actors knock props over, and not the cloth between them.
- Each show can earn five stars, for the things that its review lists, and your browser keeps your best.

### The prompter

Only the Dress Rehearsal has a prompter. He never advises a tug if holding that key, from where you stand until
Gerald gives in, would knock a prop over. He advises the best of the other tugs if it's worth making, and otherwise
just names the step. His call holds only while it's on the screen. He looks only one routine ahead and doesn't warn
of crashes, so about one obedient rehearsal in five has one.

### The director's notes

There's a note for each opening step that he began before the tick of any split, with its time, its routine and
how it went.

- **Danced** means that you were in step for at least 80 of its ticks. It gives the percentage, rounded down.
- **Fumbled** adds the cause, and the keys to hold. A tick that's over 30 cm from your place is "too far behind",
  "too close", "too far left" or "too far right", by the larger distance, and lengthwise on a tie. Any other that's
  out of step is "no kick" or "stray kick". The note gives the commonest cause, and on a tie the one that came first.
- **Talked out of** says what he changed to, and **Cut short** says whether by the split or the clock.

Choosing a note plays the replay from its first tick, and scrolls to the picture if that's out of sight. The note
for the moment on screen is marked, and the last one stays marked after a split. If no routine was finished, the
review says so in words.

### Retakes

**Take it from here** puts you back at the first tick of a note's opening step, with everything as it was, and the
show goes on to its end.

- The game first stands still for a count-in of two seconds, with the curtain up and any warning showing. A pause
  starts the count again.
- The stage and the review say that it's a retake, and its stars are shown but not saved. **Start over** and
  **Go on again** begin a fresh show, whose stars count.
- **Back to the notes**, on the pause screen, returns to the performance that the retake came from, with its replay
  stopped where you left it.
- A finished retake's replay, review and notes cover the old part and then the new, and take the place of the ones
  that it came from. The replay opens where the retake began, and any of its notes can be retaken in turn.

### The screen

- Until a split, his shoes stay in the picture with you up to 1.6 m to one side and 3 m behind him. They're drawn
  over your own legs, and no cloth, curtain, gauge, caption or button covers an opening step.
- On a very slow machine the game and the count-in slow down, so that you still see each step and the warning.
- In a small window, everything on the stage shrinks to fit. While the window keeps its size, the pictures on stage
  and in the replay keep their size and place, whatever the words beside them say.
- The notes scroll in a box of their own, which in a narrow window comes after the review.
- **Choose a show** goes back to the foyer with all three shows in sight.
- If the browser is set to reduce motion, the foyer's horse stands still and no curtain is drawn.

## Limits

- Stet's pages are experimental, and the game has been tried only in Chromium, with touch emulated.
- Sound that's turned on in another tab may stay silent in this one until the next show.
- [band.py](test/band.py) counts the band's notes, but nobody has listened to them.
- The layout is tested in 37 sizes of window, from 320 by 240 up. Stet's test tabs see no colors, opacity or CSS
  timing, so two tests read screens/stage.css, and [in_sight.py](test/in_sight.py) looks at the pixels of his shoes
  and the warning at a few moments, in a laptop's window. Look for yourself if you restyle anything else.

## The code

The page is HTML and SVG, written in Stet.

    stet test --scripts  # some of the tests need Chromium, and the scripts need Python 3.10 too
    stet prove
    stet release         # writes the site to site/dist

All of it is in site/src.

- rules/ has the game itself, with no vars or views. Start at frame.stet, which plays one tick.
- inside/ draws a tick from within the costume, and house/ draws it from the seats. footwork.stet poses the feet for
  both, and telltales.stet says what each pose has to look like.
- screens/ has the foyer, the stage, and the replay with its notes, and sound/ has the band.
- game.stet, screening.stet, controls.stet and scrapbook.stet hold the state, and keyboard.stet hears every key.
- Tests are beside what they test, and retakes.tests and go.tests play those two features on the page. The scripts
  in test/ check the built page, with the browser and server in test/support.

It uses Stet's look, icons, dialog and shortcuts. The held keys and G don't go through shortcuts, which doesn't
report a key being let go. The captions aren't toasts, since they belong to a tick of the recording, and have to
pause and rewind with it. The notes aren't a data_table, since they're sentences in one fixed order, with nothing
to sort or filter. They don't use list_keys either: each is two plain buttons that Tab reaches, last on the page,
and the arrows are left to scroll their box.
