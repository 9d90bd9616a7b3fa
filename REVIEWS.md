# Reviews

## 2027-01-09, at 1fb61ad

There are three small bugs, all in the controls. I found no lost stars, wrong score or panic, and nothing
that breaks SPEC.md's three rules.

### What I tried

- **The rules:** 360 ragged shows, half of them with Go. I read SPEC.md's rules on the opening step, the pull
  and the warning off each recording, and retook a note of each with the same keys. I also played 200 obedient
  rehearsals, of which 39 had a crash, as README.md says, and followed 13,130 of the prompter's calls to tug.
- **The built page in Chromium,** by key, mouse and touch, in windows from 320 by 568 to 1280 by 800: a whole gala
  with Go on every step, which never slowed down, and a retake of its last note; seeking in the replay; keys held
  across a pause and the show's end; full and garbled storage; and 1,500 random presses, clicks and double clicks
  in retakes and their replays, which left no key stuck.
- I didn't try a real phone or another browser, or listen to the sound.

### Bugs

1. **On a touch screen, Pause does nothing while a thumb is on another button.**
   - Input: at 390 by 800 or 800 by 390, play the Dress Rehearsal, and hold ↑ with one finger as he trots. Tap
     Pause with a second finger.
   - Right: the game pauses. It's played by holding buttons, the others all take a second finger, and a phone
     has no P or Escape.
   - Seen: no pause screen, and the clock ran on from 1:17 to 1:15. The sound button ignores such a tap too.
     Pause works once the first finger is off the screen.
2. **On a phone held sideways, "Choose a show" leads to a screen with no show on it.**
   - Input: at 800 by 390, finish any show. Scroll down just far enough to reach "Choose a show", and tap it.
   - Right: the three shows are in sight, since that's what the button offers.
   - Seen: the foyer opens 832 pixels down, among the instructions, with all three shows above the top of the
     window. At 320 by 568 it does the same if the button was in the middle of the window.
3. **M does nothing on the pause screen.**
   - Input: start any show, press P, and then press M.
   - Right: the sound is turned off. README.md says "M turns the sound off or on", and makes no exception for
     a pause, as it does for Go.
   - Seen: the setting doesn't change. The sound button is behind the dialog, so the player has to restart the
     show's clock to turn the sound off or on.

### For the owner to decide

- **Should the prompter call for a tug that's too late to work?** README.md says that he never advises a tug
  that would topple a prop before Gerald gives in, but also that he looks only one routine ahead. In 28 of the
  13,130 calls, Gerald never gave in, and holding the key toppled a prop. In 51 it split a costume that had all
  ten stitches. Either way the player had to hold on for seconds after the advice had changed. For example,
  retake `ragged_performance(:rehearsal, 490, is_hasty: true)` at tick 1397, where he says "Hold ← to tug him
  out of it", and hold ←. The churn falls at tick 1689, and the costume splits at 1719.
- **Should the player be told of extra time for the bow?** README.md says that a show ends when its time is up.
  Once the last mark is hit, it runs for up to nine seconds more, with 0:00 on the clock, and the bow earns its
  star. One obedient rehearsal ended at tick 5047, and not 4800. It's deliberate, but only the code says so.
- **Should P be a place on the keyboard, as WASD and G are?** In a Russian layout, that key doesn't pause.
  Escape does.
