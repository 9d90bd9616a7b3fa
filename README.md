# The Back Half

A game in a web page. You are the rear of a pantomime horse, and Gerald, the front, is improvising.
You see floorboards, chalk marks and his shoes. Afterward you watch the whole performance from the
audience's seats, beside what you saw at the time, and read the review and the director's notes. You
can take it again from any step.

It's HTML and SVG, written in Stet, whose pages are experimental. It has only been tried in Chromium.

    stet run --watch     # serves it at http://127.0.0.1:8080, and needs Node 22.15 or later
    stet test --scripts  # some of the tests need Chromium, and the scripts need Python 3.10 too
    stet prove
    stet release         # writes the site to site/dist

## How to play

- Hold the **arrow keys** or **WASD** to move the hind legs, and **Space** to kick. On a touch screen,
  hold the buttons. **P** or **Escape** pauses, and **M** turns the sound off or on, even in a pause.
  P, M and R go by their letters, and Escape pauses in any layout.
- Sound that's turned on in another tab may stay silent in this one until the next show.
- Each of his nine routines begins with its own opening step. Read it, and stay behind him when he goes.
- Once you've read it, tap **G**, or the **Go** button, and he stops waiting and dances. See [Go](#go).
- Yellow chalk points to the next mark. Pink chalk means a prop, or the edge of the stage. Only the two actors
  knock props over, and not the cloth between them.
- To **tug**, pull away until the cloth is taut, and hold it for a moment. A tug against a turn or a
  sidestep sends him straight on. Otherwise he wheels your way, or reverses if you pulled back. Once
  he's dancing, it takes a pull that sets off the strain warning. Being dragged doesn't count as a pull.
- One tug changes his mind once. It's over when you stop pulling, or when you've let go of every
  direction key that was down as he gave in, even if you're holding another by then. So you can roll
  from ↓ to →, but letting go of half of a diagonal isn't enough. Each key and each touch button counts
  by itself, so ↓ and S are two keys. The next tug needs the same pull, for the same time.
- If you stay in the warning, the seam's ten stitches go one by one, and then the costume splits. He
  dances on for three and a half seconds, and his crashes count.
- Inside the costume, his shoes are drawn over your hooves and legs wherever they overlap.

A show ends with a bow after the last mark, when its time is up, or after a split. Once the last mark is hit, the
clock allows extra time for the bow: 9 seconds in the Dress Rehearsal, 7.5 in the Matinée and 6.5 in the Gala
Night. Each of the three shows can earn five stars, and your browser keeps your best, apart from retakes.

In a small window, everything on the stage's screen shrinks to fit. While the window keeps its size, the pictures
on stage and in the replay keep their size and place, whatever the words beside them say. **Choose a show** goes
back to the foyer with all three shows in sight.

The first show has a **prompter**. He never advises a tug if holding that key, from where you stand until
Gerald gives in, would knock a prop over. He advises the best of the other tugs if it's worth making,
and otherwise just names the step. His call holds only while it's on the screen. He looks only one routine
ahead and doesn't warn of crashes, and his best tug may still lead to one: about one obedient rehearsal in five
has a crash.

## Go

Go tells Gerald that you're ready. It works for every routine, the bow included, in every show and in
retakes. The dance is the usual one, the time saved stays on your clock, and the stars count as usual.

- He dances from the tick at which the press counts, but **never before he has shown the step for a second**,
  which is rule 1 below. After an earlier tap he dances as soon as that second is up.
- A press is for the step that's on the screen as you make it. If you tug him out of that step, even on the
  same tick, the new one has its full wait. Keeping Go down hurries nothing more.
- A press while he's dancing, up to and including his last tick, does nothing and isn't kept for later. The same
  goes for one after a split, in a pause or off the stage.
- As the curtain rises, and in a retake's count-in, he's already in an opening step, so a press hurries it,
  even if you then pause. Starting again forgets the press.
- Go isn't a pull or a direction key, and doesn't move your legs. Like WASD, G is a place on the keyboard.

## Pausing

- A direction key or Space that's down as a pause ends counts from the next tick, whether it went down before
  the pause or during it. So if you keep the same keys down, a pause changes nothing, in any show or retake.
- A pause lets go of the touch buttons, so press them afresh. Go needs a fresh press too.
- Pause, the sound button and the pause screen's buttons each take a tap whatever other fingers are down.
- Leaving the window pauses the game, and lets go of everything.
- A fresh show begins with nothing held, even after **Start over**. A key that's still down from before it counts
  once it repeats or is pressed again, and a pause doesn't change that.

## The director's notes

The replay's screen has a note for each opening step that he began before any split, with its time, its
routine and how it went. A step that begins on the very tick of the split gets none.

- **Danced** gives the percentage of its 120 ticks that you were in step, rounded down. It takes 80 ticks.
- **Fumbled** adds the cause, and the crib's keys. A tick that's over 30 cm from your place is "too far
  behind", "too close", "too far left" or "too far right", by the larger distance, and lengthwise on a tie.
  Any other that's out of step is "no kick" or "stray kick". The note gives the commonest cause, and on a
  tie the one that came first.
- **Talked out of** says what he changed to, and **cut short** says whether by the split or the clock.

Choosing a note plays the replay from its first tick, and scrolls to the picture if that's out of sight.
The note for the moment on screen is marked, and the last one stays marked after a split. The notes
scroll in a box of their own, which in a narrow window comes after the review. If no routine was finished,
the review says so in words.

## Retakes

**Take it from here** puts you back at the first tick of a note's opening step, with everything as it was.

- The game stands still for a count-in of two seconds, with the curtain up. Keys that are held by its end
  count from the next tick, even if they went down before it began, though Go needs a fresh press. A pause
  starts the count again. On a very slow machine the count slows down, as the game does.
- The show then goes on to its end. Given the same keys and taps of Go, Gerald has the same ideas.
- The stage and the review say that it's a retake. Its stars are shown, but never saved.
- **R** starts the same retake again, on its stage or its pause screen, and does nothing anywhere else. The
  pause screen has a button for that, and **Back to the notes**, which returns to the performance that the
  retake came from, with its replay stopped where you left it. In a keyboard layout that has its R on one
  of the WASD keys, as Colemak does, that key moves the legs, so use the button.
- A finished retake has its own replay, review and notes, for the old part and then the new. They take the
  place of the ones that it came from. That replay opens where the retake began, and any of its notes can
  be retaken in turn.
- **Start over** and **Go on again** begin a fresh show, whose stars count.

## The rules that it keeps

The proofs cover every performance, retakes included, whatever keys are held or tapped. Most are stated in
[promises.stet](site/src/rules/promises.stet). They assume that playing a tick, or working out the notes and
the review, doesn't panic. Times are the game's own, at 60 ticks a second.

The proofs are about the game's record of each tick, which is called a frame. For every rule, these are only tested:

- that your keys and buttons reach the game, and that the screen shows what's recorded;
- how far behind him, and how far to one side, you are. That's worked out from your two places on the stage;
- that when he's dancing a routine, he moves as its name says.

1. **He shows a routine's opening step before committing to it.**
   - Proved: he stands on the spot in that routine's opening step for at least a second first, even after a tug
     or a Go. From the step's eighth tick, his feet are in that routine's pose and no other's, as
     [telltales.stet](site/src/telltales.stet) describes them.
   - Only tested: you can see his shoes in that pose, in every show, and even if the screen is drawn only once a
     second. They stay in the picture with you up to 1.6 m to one side and 3 m behind him. Neither the cloth, the
     curtain nor your own legs cover them. Nor does a gauge, caption or button, in 37 sizes of window from
     320 by 240 up. A retake shows the whole of its first step.
   - After a split he carries on alone, and you can no longer count on seeing his feet.
2. **He changes his mind only under enough pull.**
   - Proved: he never drops a routine unless you've just pulled by at least 32 cm for a fifth of a second. While
     he's dancing, the pull has to be 58 cm, with the strain warning on.
   - Proved: you pull only while the costume is whole and you hold a key that takes you further from your place.
     A pull is never more than the cloth's stretch. Being dragged isn't a pull, but once you hold such a key,
     the stretch from being dragged counts too.
   - Proved: once he has given in, he doesn't again while you keep pulling and hold any of the direction keys
     that were down at the time.
   - Only tested: a pull's exact size and direction, that a tug is over once its keys are up, and that a fresh
     one that's held long enough does sway him.
3. **The costume splits only after the strain warning has appeared.**
   - Proved: the costume starts whole, and no stitch goes unless the warning has been on for the last
     three quarters of a second. Until a split, the warning is on whenever the cloth is stretched by 58 cm or
     more, give or take 0.1 mm, and at no other time. That proof assumes that you're within 20 m of him, which is
     only tested.
   - Only tested: the warning's banner is up while it's on, in every show, even if the screen is drawn only once a
     second. It fits those 37 windows, and its words can be made out.
   - A retake can begin just before a stitch goes. That the game then stands still for the count-in, and shows
     the warning throughout, is only tested.
4. **The replay uses exactly the recorded positions.**
   - Proved, partly in [performance.stet](site/src/rules/performance.stet) and
     [replay.stet](site/src/rules/replay.stet): each tick is recorded, in order, and no frame ever changes.
     Wherever you seek, the replay gives back that tick's frame, untouched.
   - Only tested: the page replays the performance that you've just given, and both pictures draw that frame.
5. **A retake never changes the past.**
   - Proved: up to its start, a retake is exactly the original, however you play on. It stays the same for as
     long as you hold the same keys and tap Go at the same ticks. If you do so to the end, it ends on the same tick.
   - Only tested: the page retakes the note that you chose, from the performance that was on screen, and
     that performance is still there to go back to.
6. **No retake changes your saved stars.**
   - Proved, in [app.stet](site/src/app.stet) and [scrapbook.stet](site/src/scrapbook.stet): a performance
     that's marked as a retake keeps that mark, and is never handed in to have its stars saved. A fresh show
     has no such mark.
   - Only tested: that **Take it from here** and **R** start a performance that has the mark, and that a fresh
     show saves the stars that it earned.
7. **The notes agree with the review.**
   - Proved, in [notes.stet](site/src/rules/notes.stet): they have the same totals for routines danced in step,
     routines finished, and changes of mind.
   - Only tested: that those totals are right, and that each opening step has one note, with the right time,
     routine, outcome, percentage and cause. So is the wording of the notes and the review.
8. **Go only shortens the wait.**
   - Proved: he starts dancing when the show's usual wait is over. If you press Go during that step, before any
     split, he starts as soon as he has shown it for a second. Nothing else starts him early, and no press is
     kept for a later step.
   - Proved: he then dances the routine that he was showing for exactly 120 ticks, unless you tug him out of it
     or the show ends. A press while he's dancing, or after a split, leaves his timing alone.
   - Proved: on the tick that you press it, Go changes neither your pull nor your legs' speed.
   - Only tested: that a press changes nothing else, such as where you stand, how a dance is scored or which
     routine he thinks of next. So is that a tap gives one press, that keeping Go down or pressing it in a pause
     gives no more, and that it isn't a direction key. Sixty shows without Go are checked, tick by tick, to play
     and score as they did before it was added.

Everything else is tested and not proved: movement, marks, crashes, the review, the prompter's advice,
pausing, touch, the layout, saved stars, and that each show can earn five stars. None of the eight rules rests on a
check at run time.

Stet's test tabs see no colors, opacity or CSS timing. So two tests read screens/stage.css, for a faded
banner or a slow curtain, and [in_sight.py](test/in_sight.py) looks at the built page's pixels, in one
size of window: his shoes at the gala's first tick, and the banner for the 45 ticks before the matinée's
first stitch goes, and both at four moments of a count-in. Look for yourself if you restyle anything else.
The tests play the sound in Chromium, and [band.py](test/band.py) counts its notes, but nobody has listened to it.

## The code

All of it is in site/src.

- rules/ has the game itself, with no vars or views. Start at frame.stet, which plays one tick.
- footwork.stet poses the feet for both pictures.
- inside/ draws a frame from within the costume, and house/ draws the same frame from the seats.
- screens/ has the foyer, the stage, and the replay with its notes, and sound/ has the band.
- game.stet, screening.stet, controls.stet and scrapbook.stet hold the state, and keyboard.stet hears
  the keys, for the page and the pause screen alike.

It uses Stet's look, icons, dialog and shortcuts. The held keys don't go through shortcuts, which
doesn't report a key being let go. Nor does G, since its button stays lit while it's down.
The captions aren't toasts, since they belong to a tick of the
recording, and have to pause and rewind with it. The notes aren't a data_table, since they're a list of sentences
in one fixed order, with nothing to sort or filter. They don't use list_keys either: each is two plain
buttons that Tab reaches, last on the page, and the arrows are left to scroll their box.
