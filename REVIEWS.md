# Reviews

## 2027-01-09, of commit 0b1e66e

I played the built page in Chromium, in real time, by mouse, keys and emulated touch, at desktop and
phone sizes. I tried double presses, a kick in the middle of a drag, zooming, watching from the tracing
so far, and links that were pasted, cut short, reloaded and gone Back from. I also tried two tabs, kicks
in both at once, coming Back to a page that had missed a kick, a reload during a winning kick, and full
storage. In 1,200 random climbs (11,550 kicks), the rules on parking, staying put, attempts, links and
fitting on the sheet all held. I tried no other browser, and no real phone.

A kick is given as Direction, Off center, Strength. Each case starts with nothing stored.

### Bugs

1. **After a ball rolls off the bottom, the legend's settings don't always make the same kick again.**
   - Input: on Red Dunes, kick 280, 100, 60; then 250, 100, 99; then 10, 30, 27, which rolls away. Make
     the first two kicks again, and open "Tracing so far". To watch it, open
     `#climb=dunes/280.100.60/250.100.99/10.30.27/280.100.60/250.100.99/so-far`.
   - Right answer: they park at 17% and 34% again. The ball is back at the foot, the controls show the
     same settings, and the motion has no chance in it. Making them again is what the ticket "Show me the
     tracing so far" is for, and its case 2 expects the same lines. After "Start over", 280, 100, 60 does
     park at 17%.
   - What it did: they park at 7% and 0%. The legend has both "280°, 100%, strength 60: parked at 17%"
     and "280°, 100%, strength 60: parked at 7%", each kicked from the foot. Two kicks are wasted, and
     nothing says why.
   - On The Kopje, 20, 100, 34; 205, 100, 100; 250, 30, 72; and the first two again does it too. The
     second kick parks at 23%, and its repeat rolls away.
   - It happens on all six hills. In 2,019 random climbs of this shape, a repeat had a different line in
     the legend in 139, and the ball ended over two radii from its earlier place in 51.

2. **On a phone, a double tap on "Keep going" changes the aim.**
   - Input: at 390 by 800 with a touch screen, kick 210, 100, 72 on First Rise. Set the controls to
     200, 80, 45, and open "Tracing so far". Tap the middle of "Keep going" twice, 0.1 to 0.3 seconds
     apart.
   - Right answer: the controls are still at 200, 80, 45. README.md and the ticket say that looking at
     the tracing so far never changes the aim.
   - What it did: the controls are at 181, 80, 45, with no warning, and the next kick is made with that.
     The same happened after two to four kicks. After seven to nine, Off center went from 80 to 51.

### For the owner to decide

- **A ten-kick link that loses its last digit plays a different climb.** Take First Rise with 210, 100,
  72; 0, 100, 72; 300, 100, 52; six of 315, 100, 100; and 0, 100, 52. Its link ends "Home in 10 kicks!".
  Without the final `2` it's accepted, and ends "Out of kicks". README.md's rules allow that, though
  other links that are cut short are refused.
- **At 844 by 390, "Keep going" is right over "Kick".** A quick double tap does no harm, but a second tap
  half a second after the first spends a kick.
- **A kick that's made again hides the earlier one's ink,** as the last session noted. In bug 1's
  tracing, kick 4 covers all of kick 1's line. The rule is that every kick is shown with its whole path.
