# Reviews

## 2027-01-09, of commit 0b1e66e

I played the built page in Chromium, in real time, by mouse, keys and emulated touch, at desktop and
phone sizes. I tried double presses, a kick in the middle of a drag, zooming, watching from the tracing
so far, and links that were pasted, cut short, reloaded and gone Back from. I also tried two tabs, kicks
in both at once, coming Back to a page that had missed a kick, a reload during a winning kick, and full
storage. In 1,200 random climbs (11,550 kicks), the rules on parking, staying put, attempts, links and
fitting on the sheet all held. I tried no other browser, and no real phone.

A kick is given as Direction, Off center, Strength. Each case starts with nothing stored.

### Bugs

1. **After a ball rolls off the bottom, the legend's settings don't always make the same kick again.**
   - Input: on Red Dunes, kick 280, 100, 60; then 250, 100, 99; then 10, 30, 27, which rolls away. Make
     the first two kicks again, and open "Tracing so far". To watch it, open
     `#climb=dunes/280.100.60/250.100.99/10.30.27/280.100.60/250.100.99/so-far`.
   - Right answer: they park at 17% and 34% again. The ball is back at the foot, the controls show the
     same settings, and the motion has no chance in it. Making them again is what the ticket "Show me the
     tracing so far" is for, and its case 2 expects the same lines. After "Start over", 280, 100, 60 does
     park at 17%.
   - What it did: they park at 7% and 0%. The legend has both "280°, 100%, strength 60: parked at 17%"
     and "280°, 100%, strength 60: parked at 7%", each kicked from the foot. Two kicks are wasted, and
     nothing says why.
   - On The Kopje, 20, 100, 34; 205, 100, 100; 250, 30, 72; and the first two again does it too. The
     second kick parks at 23%, and its repeat rolls away.
   - It happens on all six hills. In 2,019 random climbs of this shape, a repeat had a different line in
     the legend in 139, and the ball ended over two radii from its earlier place in 51.

2. **On a phone, a double tap on "Keep going" changes the aim.**
   - Input: at 390 by 800 with a touch screen, kick 210, 100, 72 on First Rise. Set the controls to
     200, 80, 45, and open "Tracing so far". Tap the middle of "Keep going" twice, 0.1 to 0.3 seconds
     apart.
   - Right answer: the controls are still at 200, 80, 45. README.md and the ticket say that looking at
     the tracing so far never changes the aim.
   - What it did: the controls are at 181, 80, 45, with no warning, and the next kick is made with that.
     The same happened after two to four kicks. After seven to nine, Off center went from 80 to 51.

### For the owner to decide

- **A ten-kick link that loses its last digit plays a different climb.** Take First Rise with 210, 100,
  72; 0, 100, 72; 300, 100, 52; six of 315, 100, 100; and 0, 100, 52. Its link ends "Home in 10 kicks!".
  Without the final `2` it's accepted, and ends "Out of kicks". README.md's rules allow that, though
  other links that are cut short are refused.
- **At 844 by 390, "Keep going" is right over "Kick".** A quick double tap does no harm, but a second tap
  half a second after the first spends a kick.
- **A kick that's made again hides the earlier one's ink,** as the last session noted. In bug 1's
  tracing, kick 4 covers all of kick 1's line. The rule is that every kick is shown with its whole path.

## 2027-01-09, a second look, of commit 9846a58

The code hasn't changed since the review above, and I didn't try its findings again. I played the built
page in Chromium by the keyboard alone, with two fingers, with storage blocked, with hidden and frozen
tabs, in high contrast, with large text, and in over twenty sizes of window. I saved a tracing, and
opened links that were escaped, huge or in an address with a query. In 1,325 random steps over two tabs,
nothing panicked, and the kicks left agreed with storage. In 80,000 kicks through a native build of the
rules, no ball gained more than a trace of energy, and the arrows were about as good as README.md says.
I had no other browser, no real phone and no window with a real context menu.

A kick is given as Direction, Off center, Strength. Each case starts with nothing stored. "At 80%" means
after 210, 100, 72; 0, 100, 72; and 300, 100, 52 on First Rise.

### Bugs

1. **Space on a notice's × spends a kick, and the notice stays.**
   - Input: at 80%, open `#climb=first-rise/210.100`. The page says "That link isn't a climb.". Press Tab
     until the notice's × ("Dismiss") has the focus, and press Space.
   - Right answer: the notice goes, and 7 kicks are left. Space presses a button that the keyboard has
     focused, as it does on "Try again" and in the question about giving up. Enter does dismiss a notice.
   - What it did: it kicked with 142, 100, 52, and the ball rolled off the bottom. That leaves 6 kicks
     from the foot, and a reload doesn't undo it. The notice was still there.
   - "Link copied" does it too, after "Tracing so far", "Copy a link" and "Keep going".

2. **In dark high contrast, the Sound button can't be seen.** This one is small.
   - Input: open the page with `forced-colors: active` and `prefers-color-scheme: dark`, which I emulated.
   - Right answer: the header shows Start over, Sound and Help.
   - What it did: while the sound is on, there's only a black gap between Start over and Help, so
     nothing shows how to turn it off.

### For the owner to decide

- **A ball that lies in the hollow for 18 seconds can be refused its win.** At 80%, kick 60, 3, 57. It
  creeps along the hollow's floor, just off balance, and then "It wouldn't settle", and it's carried
  back. 60, 0, 57 wins. From there, of the kicks that I tried that ended in the hollow, that befell 10%
  to 19% with Off center at 3 to 7, 4% at 10, and under 1% from 15 up. It follows README.md's rules.
- **Pinching the hill spends a kick.** At 390 by 800 and at 80%, put two fingers on the hill, spread each
  by 60 pixels as if to zoom, and lift them. It kicks with strength 26, and the ball rolls off the bottom.
- **On a short phone, so does swiping the hill to scroll.** At 375 by 553, Strength, "Kick" and the kicks
  left are below the screen's edge. Swiping the hill up by 140 pixels scrolls nothing, and kicks with
  strength 74. Swiping the text under the close-up does scroll. At that width the page needs about 660
  pixels of height.
- **A pull whose release is lost turns the next plain click into a kick.** Begin a pull, press the right
  button, and have the page hear of neither release, as a context menu may cause. A click elsewhere on
  the hill then kicked with strength 100. I withheld the releases myself, so try it with a real menu.
- **The sliders can't be dragged to every setting in a legend.** At 1280 by 800, moving the mouse a pixel
  at a time reaches 225 of Direction's 360 values. The arrow keys reach the rest, but a phone has none.
- **A reload in the 1.4 seconds after a hill ends loses its tracing.** Kick 0, 60, 71 ten times on First
  Rise, and reload as it says "Out of kicks". The page opens on a new climb. README.md allows that, though
  SPEC.md ends each hill with a tracing, and a reload a moment sooner does show it.
- **On the two hills with clay, the marks often mislead,** as README.md says. Of the kicks that gained
  ground with the pebble at least 60% out, 42% on Waterhole Bank and 31% on Star Ridge parked over half a
  radius from any mark. On Waterhole Bank, 71, 50, 87 parks right over a red cross.
- **In small windows and with large text, things overlap.** At 568 by 320, "Watch your best" covers the
  map's flag. At 390 by 800 with the browser's text at 24 pixels, the hill's name and the sliders run off
  the right edge.
