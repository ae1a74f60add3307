# Reviews

## 2027-01-09, at b807572

Three bugs, all in the page's controls. I found none in the rules. Each was seen in the built page,
in headless Chromium.

### Bugs, worst first

1. **Opening Families while Space is held throws the crossing away.**
   - Input: Lar, at 1280 by 720. Send Mother over. Hold Space to swing Little One, with the key
     repeating as a held key does. Click Families with the mouse, and then let go of Space.
   - Right: Families stays open, and the game waits at "1 of 2 over · 1 leap". README says that
     opening a dialog pauses the game, and that an interrupted hold drops nobody. No family was
     chosen.
   - Seen: as Space comes up, the dialog closes and the family starts over, at "0 of 2 over ·
     0 leaps". With How to play, the same steps close the dialog, but keep the crossing.
2. **Where the tools are in two rows, a click on Hurry can be a hold, and add a leap.**
   - Input: Lar, at 800 by 360, with a mouse. Hold Space for 350 ms, so that Mother misses. Rest the
     mouse on Sound, which is right under Hurry, until its tooltip shows. Move straight up to the
     middle of Hurry, and press for 300 ms.
   - Right: Mother is back within a second, and the tally stays at 1 leap. The ticket says "Pressing
     Hurry is never a hold or a leap", and README says so too.
   - Seen: Sound's tooltip stays over Hurry. Nothing is hurried, Little One swings and leaps, and
     the tally is "0 of 2 over · 2 leaps". A click of 80 ms is just lost, though a second one works.
     The same happens from Start over to Families, and from How to play to Guide.
3. **In a window that's both narrow and low, the tools are off the screen.**
   - Input: `?wild=55` on a touch screen at 412 by 440, as on a phone with its screen split, or at
     320 by 454, 375 by 480 or 390 by 420.
   - Right: all six tools are in view, as they are at 375 by 481. A finger has no other way to
     hurry, start over or choose a family.
   - Seen: all six are wholly past the right edge (433 to 575 px, in a window of 412), and the page
     doesn't scroll. Even in Lar, two are cut off at 412 by 440, the advice has a word or two to a
     line, and the gauge's label runs under the tools and off the screen.

### For the owner to decide

Releases are ticks, with the player holding in between and not after the last.

- **Hurry can use up Little One's last chance.** In wild family 2, release at 60 and 350. From 429
  Hurry is lit, and holding would bring a chance at 592. A hurry runs on to 635, and no chance is
  left, so the crossing takes another leap. README says that a chance goes by, but the page doesn't
  warn of it. It was so in 33 of 115 such positions in the families of three.
- **Help can set out though a later hold would have had a chance.** In wild family 6, release at 137
  and 800. Mother goes back at 1066, with a swing of 142 against a mark of 53. Had she stayed, a
  hold from 1225 would have caught from 1345 to 1366. README calls this rare, and it was 6 of 804.
- **Holding Little One for too long always costs a leap.** In Lar, release at 136 and then keep
  holding. Mother is back in line at 1763, but Little One can't step aside. The only way on is to
  throw it, and that counts in the score.
- **Sliding off a tool leaves Space on it.** Press the mouse on Start over, slide off to cancel, and
  let go. The next Space starts over instead of swinging, and the crossing is lost. That's how
  buttons work in a browser, but here Space is the game's one key.
- **The gauge's label runs under the tools** with six gibbons: by 12 px at 640 by 360 on a touch
  screen, and under two tools at 568 by 320.

### Tried, and found right

- 2,680 random games, 40 in each family, with misses, taps and long waits. The fan was checked
  against a real release at every tick of a swing. So were gold, each new line of advice about a
  chance or a helper, and that Little One never has a chance with under half the mark's swing.
- Hurry by key, by finger, twice, and while Space is held. Pausing in mid-swing, and resuming.
- Odd addresses, a worse score after a better one, starting over just after the last landing, and
  storage that's cut short, changed from outside or full. A demonstration, and saving the picture.
- 24 window sizes, by mouse and by touch. I didn't listen to the sound, or try another browser.
