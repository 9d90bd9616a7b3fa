# Reviews

## 2027-01-09, at 1fb61ad

There are three small bugs, all in the controls. I found no lost stars, wrong score or panic, and nothing
that breaks SPEC.md's three rules.

### What I tried

- **The rules:** 360 ragged shows, half of them with Go. I read SPEC.md's rules on the opening step, the pull
  and the warning off each recording, and retook a note of each with the same keys. I also played 200 obedient
  rehearsals, of which 39 had a crash, as README.md says, and followed 13,130 of the prompter's calls to tug.
- **The built page in Chromium,** by key, mouse and touch, in windows from 320 by 568 to 1280 by 800: a whole gala
  with Go on every step, which never slowed down, and a retake of its last note; seeking in the replay; keys held
  across a pause and the show's end; full and garbled storage; and 1,500 random presses, clicks and double clicks
  in retakes and their replays, which left no key stuck.
- I didn't try a real phone or another browser, or listen to the sound.

### Bugs

1. **On a touch screen, Pause does nothing while a thumb is on another button.**
   - Input: at 390 by 800 or 800 by 390, play the Dress Rehearsal, and hold ↑ with one finger as he trots. Tap
     Pause with a second finger.
   - Right: the game pauses. It's played by holding buttons, the others all take a second finger, and a phone
     has no P or Escape.
   - Seen: no pause screen, and the clock ran on from 1:17 to 1:15. The sound button ignores such a tap too.
     Pause works once the first finger is off the screen.
2. **On a phone held sideways, "Choose a show" leads to a screen with no show on it.**
   - Input: at 800 by 390, finish any show. Scroll down just far enough to reach "Choose a show", and tap it.
   - Right: the three shows are in sight, since that's what the button offers.
   - Seen: the foyer opens 832 pixels down, among the instructions, with all three shows above the top of the
     window. At 320 by 568 it does the same if the button was in the middle of the window.
3. **M does nothing on the pause screen.**
   - Input: start any show, press P, and then press M.
   - Right: the sound is turned off. README.md says "M turns the sound off or on", and makes no exception for
     a pause, as it does for Go.
   - Seen: the setting doesn't change. The sound button is behind the dialog, so the player has to restart the
     show's clock to turn the sound off or on.

### For the owner to decide

- **Should the prompter call for a tug that's too late to work?** README.md says that he never advises a tug
  that would topple a prop before Gerald gives in, but also that he looks only one routine ahead. In 28 of the
  13,130 calls, Gerald never gave in, and holding the key toppled a prop. In 51 it split a costume that had all
  ten stitches. Either way the player had to hold on for seconds after the advice had changed. For example,
  retake `ragged_performance(:rehearsal, 490, is_hasty: true)` at tick 1397, where he says "Hold ← to tug him
  out of it", and hold ←. The churn falls at tick 1689, and the costume splits at 1719.
- **Should the player be told of extra time for the bow?** README.md says that a show ends when its time is up.
  Once the last mark is hit, it runs for up to nine seconds more, with 0:00 on the clock, and the bow earns its
  star. One obedient rehearsal ended at tick 5047, and not 4800. It's deliberate, but only the code says so.
- **Should P be a place on the keyboard, as WASD and G are?** In a Russian layout, that key doesn't pause.
  Escape does.

## 2027-01-09, at c4e39a5

This second look went where the one above didn't. It found two small bugs, and neither affects a score. I found no
lost stars or panic. The code hasn't changed, so the three bugs above are still open.

### What I tried

- **The rules:** each of the crib's nine answers, pressed early, on time and late; 450 shows by the understudy, who
  gets five stars in most; and the cause of each crash in 400 obedient rehearsals, none of which lost a stitch.
- **The built page in Chromium:** two tabs at once; leaving the page during a show and coming back; storage that's
  refused; no Web Audio; high contrast and reduced motion; Caps Lock, Tab and a held Enter; turning a phone with a
  finger down; and 31 rounds of retaking and giving up, after which memory had hardly grown.
- **The layout,** in sizes that include large phones and a tablet: whether it holds still as the words change,
  whether the marked note can hide another, and whether choosing a note brings the horse into sight.
- **The sound,** by measuring it. It didn't clip in one show and its replay. I didn't listen to it.
- `stet run --watch` and `stet release` do as README.md says, and the released site plays a show and a retake.
- Touch was emulated. I didn't try a real phone or another browser.

### Bugs

1. **On a phone held sideways, the picture jumps as the words beside it change.**
   - Input: at 667 by 375, start the Dress Rehearsal, hold nothing, and watch the floor for ten seconds.
   - Right: the picture keeps its size and place. The player steers by small movements in it, so one that
     nobody made is misleading.
   - Seen: at ticks 150, 270, 420 and 540, just as each dance starts and ends, it snaps between 232 and 250 pixels
     high, and the player's hooves jump by about 13 pixels in one frame. Each time, the prompter's words have gone
     between two lines and one. It does the same at 568 by 320, and at 800 by 390 from tick 270. It held still at
     390 by 800 and 1280 by 800.
   - The replay does it too. At 932 by 430, the picture, the slider and the notes all drop by 17 pixels while the
     caption says "Second thoughts about a left sidestep".
2. **Sound that's turned on in another tab shows as on, but stays silent.**
   - Input: open the page, press M to turn the sound off, and start the Matinée. Open the page in a second tab, and
     press M there. Go back to the first, and choose "On with the show".
   - Right: the band plays, or else the button shows that the sound is off.
   - Seen: the button shows that it's on, and offers "Turn the sound off", but not one note is played for the rest
     of the show, or in its replay. The next show has sound.

### For the owner to decide

- **Should a key that's down as a pause ends count?** It doesn't, so a pause during a dance can cost that dance.
  In the Gala Night, dance the cancan, and hold ↑ from tick 266 to the end of the gallop: it's danced, 100%. Do the
  same, but press P and then Escape at tick 296, with ↑ still down: it's "Fumbled, 32% in step, too far behind:
  hold ↑ early", and three stitches go. Pressing ↑ afresh on the pause screen gives the same. I sent no repeats of ↑
  after Escape, since a keyboard repeats only its latest key. Tests show that it's deliberate, but neither the
  page nor README.md tells the player to press the key again, and a retake's count-in does accept a held key.
- **Should the prompter warn of a crash that he can see coming?** README.md admits to a crash in one obedient
  rehearsal in five, and I got 75 in 400. But 58 of their 85 crashes came in a dance that his own look ahead said
  would crash, and 38 of those in one that he'd had the player tug Gerald into. In `obedient_rehearsal(21)`, the
  tug leads to a reverse at tick 1734, he says only "Get ready to hold ↓", and a prop falls at tick 1942.
- **Should a prop fall when the horse's middle goes through it?** Only the two actors can knock one over. In the
  recording of `understudy.perform(:rehearsal, 95)`, a sidestep takes the milk churn between them at tick 2141.
  It stays up, and the show earns "Finish without a crash". That happened once in 1,200 shows.
