# Reviews

## 2027-01-09, at b807572

Three bugs, all in the page's controls. I found none in the rules. Each was seen in the built page,
in headless Chromium.

### Bugs, worst first

1. **Opening Families while Space is held throws the crossing away.**
   - Input: Lar, at 1280 by 720. Send Mother over. Hold Space to swing Little One, with the key
     repeating as a held key does. Click Families with the mouse, and then let go of Space.
   - Right: Families stays open, and the game waits at "1 of 2 over · 1 leap". README says that
     opening a dialog pauses the game, and that an interrupted hold drops nobody. No family was
     chosen.
   - Seen: as Space comes up, the dialog closes and the family starts over, at "0 of 2 over ·
     0 leaps". With How to play, the same steps close the dialog, but keep the crossing.
2. **Where the tools are in two rows, a click on Hurry can be a hold, and add a leap.**
   - Input: Lar, at 800 by 360, with a mouse. Hold Space for 350 ms, so that Mother misses. Rest the
     mouse on Sound, which is right under Hurry, until its tooltip shows. Move straight up to the
     middle of Hurry, and press for 300 ms.
   - Right: Mother is back within a second, and the tally stays at 1 leap. The ticket says "Pressing
     Hurry is never a hold or a leap", and README says so too.
   - Seen: Sound's tooltip stays over Hurry. Nothing is hurried, Little One swings and leaps, and
     the tally is "0 of 2 over · 2 leaps". A click of 80 ms is just lost, though a second one works.
     The same happens from Start over to Families, and from How to play to Guide.
3. **In a window that's both narrow and low, the tools are off the screen.**
   - Input: `?wild=55` on a touch screen at 412 by 440, as on a phone with its screen split, or at
     320 by 454, 375 by 480 or 390 by 420.
   - Right: all six tools are in view, as they are at 375 by 481. A finger has no other way to
     hurry, start over or choose a family.
   - Seen: all six are wholly past the right edge (433 to 575 px, in a window of 412), and the page
     doesn't scroll. Even in Lar, two are cut off at 412 by 440, the advice has a word or two to a
     line, and the gauge's label runs under the tools and off the screen.

### For the owner to decide

Releases are ticks, with the player holding in between and not after the last.

- **Hurry can use up Little One's last chance.** In wild family 2, release at 60 and 350. From 429
  Hurry is lit, and holding would bring a chance at 592. A hurry runs on to 635, and no chance is
  left, so the crossing takes another leap. README says that a chance goes by, but the page doesn't
  warn of it. It was so in 33 of 115 such positions in the families of three.
- **Help can set out though a later hold would have had a chance.** In wild family 6, release at 137
  and 800. Mother goes back at 1066, with a swing of 142 against a mark of 53. Had she stayed, a
  hold from 1225 would have caught from 1345 to 1366. README calls this rare, and it was 6 of 804.
- **Holding Little One for too long always costs a leap.** In Lar, release at 136 and then keep
  holding. Mother is back in line at 1763, but Little One can't step aside. The only way on is to
  throw it, and that counts in the score.
- **Sliding off a tool leaves Space on it.** Press the mouse on Start over, slide off to cancel, and
  let go. The next Space starts over instead of swinging, and the crossing is lost. That's how
  buttons work in a browser, but here Space is the game's one key.
- **The gauge's label runs under the tools** with six gibbons: by 12 px at 640 by 360 on a touch
  screen, and under two tools at 568 by 320.

### Tried, and found right

- 2,680 random games, 40 in each family, with misses, taps and long waits. The fan was checked
  against a real release at every tick of a swing. So were gold, each new line of advice about a
  chance or a helper, and that Little One never has a chance with under half the mark's swing.
- Hurry by key, by finger, twice, and while Space is held. Pausing in mid-swing, and resuming.
- Odd addresses, a worse score after a better one, starting over just after the last landing, and
  storage that's cut short, changed from outside or full. A demonstration, and saving the picture.
- 24 window sizes, by mouse and by touch. I didn't listen to the sound, or try another browser.

## 2027-01-09, a second look, at 44da996

Three more bugs, all in the page. The code hasn't changed, so the three above still stand. This
review looked at several fingers, zoom, sound, tabs and the machine under the page. I read the rules
and saw nothing wrong, but didn't repeat the random games. Each bug was seen in the built page, in
headless Chromium, with touch emulated.

### Bugs, worst first

1. **After zooming in on the study, a phone is stuck zoomed in, and trying to get out makes leaps.**
   - Input: Lar, on a touch screen at 390 by 800. Cross, and pinch the study to see it larger (3.5
     times, here). Drag to Next family, and tap it. Then pinch to zoom back out.
   - Right: the game is seen whole again, by itself or after the pinch. The study is small on a
     phone, so zooming in on it is natural. README says that an upright window shows everyone who's
     waiting or across.
   - Seen: Agile starts still zoomed in, with the far bough, the advice, the gauge and all six tools
     out of view. Pinching, dragging and a double tap don't move the view. Each pinch is a hold, so
     three tries made three leaps. The same pinch does work in a dialog, but no tool is in reach to
     open one.
2. **After the browser's graphics restart, the sky is gone and everything that moves smears.**
   - Input: Lar, at 800 by 500, with the canvas drawn by the GPU (`--use-angle=swiftshader
     --enable-unsafe-swiftshader --ignore-gpu-blocklist --enable-gpu-rasterization`). Restart the
     GPU process, as a driver's reset would, by DevTools' `Browser.crashGpuProcess`. Once the
     browser has restored the canvas, swing and let go.
   - Right: the forest is drawn as before, with two gibbons in it. The game is still running, and
     it's played by eye.
   - Seen: the background is black, and no frame is wiped. Mother leaves a column of copies of
     herself, and old fans stay on the screen. Starting over doesn't mend it. Resizing the window
     does.
3. **A tap on Hurry does nothing while another finger is holding.**
   - Input: Lar, on a touch screen at 390 by 800. Send Mother over at tick 136, and let Little One
     miss. As it climbs, hold one finger on the forest, ready for its turn, and tap Hurry with
     another. Nobody is on the tip, and Hurry is lit.
   - Right: Little One is back within a second, as the ticket says of one press. README allows a
     hold with nobody on the tip during a hurry, and the first review found that it works with
     Space held.
   - Seen: Little One is back 3.7 seconds after the tap, at the usual pace. With no other finger
     down, it's 0.8.

### For the owner to decide

- **On a small phone held sideways, the study hides Next family.** At 800 by 360 only the button's
  top 9 px show, and at 667 by 320 none of it, which leaves Save the picture and Cross again. The
  dialog does scroll to it.
- **A double click on "Watch this family cross" shows no demonstration.** The second click ends it,
  and the family is left at its start. A double tap does the same.
- **With high contrast forced, in a light theme, the tools are black on the dark forest,** and hard
  to find. The faces lose the rings that say who's up and who's across.
- **With a Russian keyboard layout, F doesn't open Families.** I didn't try the other letters.

### Tried, and found right

- The browser's real audio, measured at its output: the first leap by key and by finger, the song,
  silence once the sound is off, no old notes once it's on again, and sound at the next leap.
- Scores from two tabs, and from a page that Back brought back. Storage that's blocked gives a
  warning, and the game goes on.
- A quick double click or tap on Families, How to play and See the motion study. Holding Enter on
  Families. Caps Lock, and Ctrl+F. A hold on a face whose place changes.
- Turning the phone in mid-swing, and windows from 1 by 1 to 5120 by 1440. The study for six.
- With the processor slowed four times, a hurry took 0.7 seconds, and the longest frame 108 ms.
- 3,000 random steps of Space, the mouse, keys, dialogs and leaving the window, in 12 games. None
  brought an error, or left a game that couldn't go on.
- I didn't try a real phone, or another browser.
