# The Back Half

A game in a web page. You are the rear of a pantomime horse, and Gerald, the front, is improvising.
You see floorboards, chalk marks and his shoes. Afterward you watch the whole performance from the
audience's seats, beside what you saw at the time, and read the review and the director's notes. You
can take it again from any step.

It's HTML and SVG, written in Stet, whose pages are experimental. It has only been tried in Chromium.

    stet run --watch     # serves it at http://127.0.0.1:8080, and needs Node 22.15 or later
    stet test --scripts  # some of the tests need Chromium, and the script needs Python 3.10 too
    stet prove
    stet release         # writes the site to site/dist

## How to play

- Hold the **arrow keys** or **WASD** to move the hind legs, and **Space** to kick. On a touch screen,
  hold the buttons. **P** or **Escape** pauses, and **M** turns the sound off or on.
- Each of his nine routines begins with its own opening step. Read it, and stay behind him when he goes.
- Once you've read it, tap **G**, or the **Go** button, and he stops waiting and dances. See [Go](#go).
- Yellow chalk points to the next mark. Pink chalk means a prop, or the edge of the stage.
- To **tug**, pull away until the cloth is taut, and hold it for a moment. A tug against a turn or a
  sidestep sends him straight on. Otherwise he wheels your way, or reverses if you pulled back. Once
  he's dancing, it takes a pull that sets off the strain warning. Being dragged doesn't count as a pull.
- One tug changes his mind once. It's over when you stop pulling, or when you've let go of every
  direction key that was down as he gave in, even if you're holding another by then. So you can roll
  from ↓ to →, but letting go of half of a diagonal isn't enough. Each key and each touch button counts
  by itself, so ↓ and S are two keys. The next tug needs the same pull, for the same time.
- If you stay in the warning, the seam's ten stitches go one by one, and then the costume splits. He
  dances on for three and a half seconds, and his crashes count.
- Inside the costume, his shoes are drawn over your hooves and legs wherever they overlap.

A show ends with a bow after the last mark, when its time is up, or after a split. There are three
shows. Each can earn five stars, and your browser keeps your best, apart from retakes. In a small window,
everything on the stage's screen shrinks to fit.

The first show has a **prompter**. He never advises a tug if holding that key, from where you stand until
Gerald gives in, would knock a prop over. He advises the best of the other tugs if it's worth making,
and otherwise just names the step. He looks only one routine ahead, and a crash can still happen: about
one obedient rehearsal in five has one.

## Go

Go tells Gerald that you're ready. It works for every routine, the bow included, in every show and in
retakes. The dance is the usual one, the time saved stays on your clock, and the stars count as usual.

- He dances from the tick at which the press counts, but **never before he has shown the step for a second**,
  which is rule 1 below. After an earlier tap he dances as soon as that second is up.
- A press is for the step that's on the screen as you make it. If you tug him out of that step, even on the
  same tick, the new one has its full wait. Keeping Go down hurries nothing more.
- A press while he's dancing, up to and including his last tick, does nothing and isn't kept for later. The same
  goes for one after a split, in a pause or off the stage.
- As the curtain rises, and in a retake's count-in, he's already in an opening step, so a press hurries it,
  even if you then pause. Starting again forgets the press.
- Go isn't a pull or a direction key, and doesn't move your legs. Like WASD, G is a place on the keyboard.

## The director's notes

The replay's screen has a note for each opening step that he began before any split, with its time, its
routine and how it went. A step that begins on the very tick of the split gets none.

- **Danced** gives the percentage of its 120 ticks that you were in step, rounded down. It takes 80 ticks.
- **Fumbled** adds the cause, and the crib's keys. A tick that's over 30 cm from your place is "too far
  behind", "too close", "too far left" or "too far right", by the larger distance, and lengthwise on a tie.
  Any other that's out of step is "no kick" or "stray kick". The note gives the commonest cause, and on a
  tie the one that came first.
- **Talked out of** says what he changed to, and **cut short** says whether by the split or the clock.

Choosing a note plays the replay from its first tick, and scrolls to the picture if that's out of sight.
The note for the moment on screen is marked, and the last one stays marked after a split. The notes
scroll in a box of their own, which in a narrow window comes after the review. If no routine was finished,
the review says so in words.

## Retakes

**Take it from here** puts you back at the first tick of a note's opening step, with everything as it was.

- The game stands still for a count-in of two seconds, with the curtain up. Keys that are held by its end
  count from the next tick, even if they went down before it began, though Go needs a fresh press. A pause
  starts the count again, and lets go of the touch buttons. On a very slow machine the count slows down, as
  the game does.
- The show then goes on to its end. Given the same keys and taps of Go, Gerald has the same ideas.
- The stage and the review say that it's a retake. Its stars are shown, but never saved.
- **R** starts the same retake again, on its stage or its pause screen, and does nothing anywhere else. The
  pause screen has a button for that, and **Back to the notes**, which returns to the performance that the
  retake came from, with its replay stopped where you left it. In a keyboard layout that has its R on one
  of the WASD keys, as Colemak does, that key moves the legs, so use the button.
- A finished retake has its own replay, review and notes, for the old part and then the new. They take the
  place of the ones that it came from. That replay opens where the retake began, and any of its notes can
  be retaken in turn.
- **Start over** and **Go on again** begin a fresh show, whose stars count.

## The rules that it keeps

The proofs cover every performance, retakes included, whatever keys are held or tapped. They assume that
playing a tick doesn't panic. Most are stated in [promises.stet](site/src/rules/promises.stet). Times are the game's
own, at 60 ticks a second. No proof says what reaches the screen, so each rule also says where its tests
take over.

1. **He shows a routine's opening step before committing to it.**
   - Proved: he spends at least a second in that routine's opening step first, even after a tug or a Go, and
     doesn't travel or turn during one. From the step's eighth tick, his feet are in that routine's pose
     and no other's, as [telltales.stet](site/src/telltales.stet) describes them.
   - Only tested: the shoes are drawn in that pose in every show, and at one frame a second. They stay
     in the picture and clear of the cloth, with the player up to 1.6 m to one side and 3 m behind him,
     and no gauge, caption or button covers them in 37 sizes of window, from 320 by 240 up. No hoof or
     hind leg is drawn over them, and the curtain is clear of them by the first tick. He then moves as
     the routine's name says.
     A retake starts at an opening step's first tick, with no curtain, so all of the step is seen.
   - After a split he carries on alone, and the player can no longer count on seeing his feet.
2. **He changes his mind only under enough pull.**
   - Proved: he never drops a routine unless he has just felt a pull of at least 32 cm for a fifth of a
     second. For as much of that time as he was dancing, the pull was at least 58 cm and the strain
     warning was on. A pull needs an unsplit costume, is never more than the strain, and needs a held
     key that takes the player further from their place. So just being dragged is never one, but once
     such a key is held, the stretch from being dragged counts too.
   - Proved: once he has given in, he doesn't again for as long as the player keeps pulling, and holds
     any one of the direction keys that were down at the time.
   - Only tested: working out which way the player is from their place, a pull's exact size and
     direction, that a tug is over once its keys are up, that a fresh one that's held long enough does
     sway him, and that the keys and buttons reach the game.
3. **The costume splits only after the strain warning has appeared.**
   - Proved: the costume starts whole, and no stitch goes unless the warning has been on for the last
     three quarters of a second. From the first tick until a split, the warning is on just when the
     recorded positions stretch the cloth by 58 cm, give or take 0.1 mm. That proof starts from where the
     player is as Gerald would see it, and assumes that it's within 20 m.
   - Only tested: working out that view from their places on the stage, since the prover can't follow a
     sine, and the 20 m. So is the banner: it's up while the warning is on, in every show, even at one
     frame a second, it fits those same windows, and its words can be made out.
   - A retake can begin with most of those three quarters of a second already gone. Its count-in is longer
     than that. That it stands still, and shows the warning throughout, is only tested.
4. **The replay uses exactly the recorded positions.**
   - Proved, partly in [performance.stet](site/src/rules/performance.stet) and
     [replay.stet](site/src/rules/replay.stet): each tick adds one frame to the recording, in its place,
     and no frame ever changes. A replay holds those same frames and gives one back untouched, wherever
     you seek.
   - Only tested: the page replays the performance that was just given, and draws the frame that's asked
     for, with its two places, its heading, the steps that the player saw, and its split.
5. **A retake never changes the past.**
   - Proved: up to its start, a retake's frames are exactly the original's, however it's played on. So are
     the rest, for as long as the same keys are held and Go is tapped at the same ticks. If that goes on to
     the end, it ends on the same tick.
   - Only tested: the page retakes the note that was chosen, from the performance that was on screen, and
     that performance is still there to go back to.
6. **No retake changes your saved stars.**
   - Proved, in [app.stet](site/src/app.stet) and [scrapbook.stet](site/src/scrapbook.stet): one function
     saves stars, and it's never given a retake. A retake stays one however it's played on, and a fresh
     show isn't one.
   - Only tested: that a fresh show's stars are saved.
7. **The notes agree with the review.**
   - Proved, in [notes.stet](site/src/rules/notes.stet): as many notes say danced, danced or fumbled, and
     talked out of, as the review counts routines in step, routines, and changes of mind.
   - Only tested, against a plain reading of the recording: that each opening step has one note, and its
     time, routine, outcome, percentage and cause. So is the wording of the notes and the review.
8. **Go only shortens the wait.**
   - Proved: he's dancing just when the show's usual wait is over, or when he has shown the step for a second
     and Go has been pressed since its first tick, before any split. So without Go every step has its usual
     length, and no press is kept from one routine for another.
   - Proved: unless he gives in to a tug, as in rule 2, or the show ends, he then dances the routine that he
     was showing for exactly 120 ticks. On its own tick, a press makes no difference to the pull, the hind
     legs' speed or his choice of routine. While he's dancing, or after a split, it leaves his timing alone too.
   - Only tested: that the key and the button give one press, at the next tick, and none if they're kept down
     or pressed in a pause, and that neither counts as a direction key. So is a hurried dance's score, and that
     a show without Go plays and scores as it used to, which sixty shows are checked for, tick by tick.

Everything else is tested and not proved: movement, marks, crashes, the review, the prompter's advice,
pausing, touch, saved stars, and that each show can earn five stars. None of the eight rules rests on a
check at run time.

Stet's test tabs see no colors, opacity or CSS timing. So two tests read screens/stage.css, for a faded
banner or a slow curtain, and [in_sight.py](test/in_sight.py) looks at the built page's pixels, in one
size of window: his shoes at the gala's first tick, and the banner for the 45 ticks before the matinée's
first stitch goes, and both at four moments of a count-in. Look for yourself if you restyle anything else.
The tests play the sound in Chromium, but nobody has listened to it.

## The code

All of it is in site/src.

- rules/ has the game itself, with no vars or views. Start at frame.stet, which plays one tick.
- footwork.stet poses the feet for both pictures.
- inside/ draws a frame from within the costume, and house/ draws the same frame from the seats.
- screens/ has the foyer, the stage, and the replay with its notes, and sound/ has the band.
- game.stet, screening.stet, controls.stet and scrapbook.stet hold the state.

It uses Stet's look, icons, dialog and shortcuts. The held keys don't go through shortcuts, which
doesn't report a key being let go. Nor does G, since its button stays lit while it's down.
The captions aren't toasts, since they belong to a tick of the
recording, and have to pause and rewind with it. The notes aren't a data_table, since they're a list of sentences
in one fixed order, with nothing to sort or filter. They don't use list_keys either: each is two plain
buttons that Tab reaches, last on the page, and the arrows are left to scroll their box.
