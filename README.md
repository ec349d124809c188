# The Lopsided Dung Ball

This is a game for a web browser. A dung beetle has ten kicks to get her prize up a ridge, and a plain
ball would just roll back. So you pack a pebble off center, which makes the ball surge, hop and
hesitate, and can hold it still on a slope. There are six hills, from dawn to starlight, and each ends
with a tracing of the pebble's looping path.

## Playing a hill

Run this in the project's folder, and open http://127.0.0.1:8080. It needs Stet, and Node 22.15 or later.

    stet run --watch

Each kick takes three steps, and the help lists the keys for them.

1. **Pack the pebble** by dragging it in the close-up, or with the sliders Direction and Off center.
   Green arrows show where the ball could park, and red crosses where it would balance but slip.
2. **Choose a strength.** The dots are the start of the pebble's path. Aim to run out of speed just
   past an arrow.
3. **Let go.** Press Kick, or pull back anywhere on the hill and release.

These four kicks win the first hill, First Rise. To set a slider exactly, click it and use the arrow keys.

| Direction | Off center | Strength | What happens |
|-|-|-|-|
| 210 | 100 | 72 | The ball parks 32% of the way up. |
| 0 | 100 | 72 | It parks at 61%. |
| 300 | 100 | 52 | It parks at 80%. |
| 0 | 100 | 52 | It parks in the hollow, and the page says "Home in 4 kicks!" |

The tracing then comes out, and its "Copy a link" gives this address, which plays the climb for whoever
opens it:

    http://127.0.0.1:8080/#climb=first-rise/210.100.72/0.100.72/300.100.52/0.100.52

## What's proved, and what's only tested

`stet prove` proves the claims, and `stet test` runs the tests, which need Chromium. These things are
proved for every input, of calls that return:

- **Parking.** A ball that's called parked is the one that was rolling, and is touching the ground,
  balanced and within the ground's grip. None parks on more than about 24°, or 0.6° if it's plain. It
  would stay put for ten seconds, which the game checks on every call by playing them ahead. A ball
  that has rested for a quarter of a second isn't kept waiting once it can park, and one that could park
  is never called unsettled.
- **Kicks.** A kick is accepted exactly when the player is aiming, and takes one of ten attempts. It
  ends within 20 seconds, for the reason that's given, and leaves the ball where the rules below say.
  The pebble can be moved only between kicks.
- **Winning.** A hill is won exactly when the last kick parked in the hollow. Recording a win keeps the
  lower score, and changes no other hill's. The climb that's offered as a best is a win in that many kicks.
- **Playing again.** A kick's path and ending don't depend on the frame rate. From the foot, the same
  settings give the same kicks. So a climb that's written down plays again as it went, whether it's
  watched, rebuilt from what was kept, or opened from the kicks that were read from a link.
- **Tracings.** A finished tracing's lines are its kicks' whole paths. Asking for the tracing so far
  opens it just between the player's own kicks, unless the tab has to catch up with another first.
  Nothing aims or kicks while it's open.
- **The page.** Only referee.stet can change the round. The player gives up a climb only after a yes in
  a dialog. Time alone never kicks, and the player's ball isn't kicked, packed or moved while a climb is
  watched. Each kick is handed over to be kept as it's made, after a check for other tabs' kicks. Only the
  functions that save the climb, a win and the sound setting write to the storage. These rest on Stet's
  experimental model of a page.

These things are only tested:

- **The motion,** including where the weight and the contact point are, is compared with a separate
  model from Lagrange's equation. When a ball parks is compared with a slow model too, and generated
  balls that stall by the clay park within two seconds. Each hill can be won within par.
- **Storage and links.** Tests check that their text is written and read back, that a win is saved, and
  that no reload or other tab gives a kick back. They spoil and fill the storage, and play in two tabs.
- **The input and the screen.** No proof says that a key or a tap asks for what the player meant, or that
  the screen shows the answer. Tests press keys, drag, pinch, double tap and play whole hills, at several
  frame rates and sizes. They read back the words, the layout and samples of the pixels.
- **That nothing panics** is only tested, as are the few rules in the code that say `tested claim`.

The game has been tried only in Chromium, with emulated touch and no real phone. The scenery was checked
by eye, and nobody has listened to the sound.

## The rules

### What must always hold

- A ball is parked only when its weight is balanced over the contact point, the ground has enough grip,
  and it would stay put.
- Each kick uses exactly one of ten attempts. No reload, closing or other tab gives back a kick of the
  same climb.
- A kick is spent only when the player means it: by "Kick", by Space, or by letting go of a pull. The
  first of the known limits is the one exception.
- The pebble can be moved only between kicks. The beetle holds the ball then, so it doesn't roll.
- From the foot, the same settings in the same order always give the same paths and endings, whatever
  came before in the climb. A climb that's brought back, watched or sent goes just as it was played.
- A tracing shows every kick that has been made on its climb, each with its whole path, and no others.
- Looking at the tracing so far, watching a climb or opening a link never spends a kick, earns a score,
  or changes the player's own climb or aim.

### Parking

A ball is *poised* when it's still, the ground has enough grip, and its weight is over the contact point,
to within a hundredth of its radius. It would *stay put* if, left alone for ten more seconds, it never
got more than half its radius away. Those seconds are worked out at once, and aren't part of the kick's
20. The game looks at a poised ball for three reasons, and parks it if it would stay put. A ball that
only hesitates rolls on, in the same kick.

1. **After a pause.** A ball gets a look after each quarter of a second for which it has been poised,
   unless it's creeping toward the clay.
2. **By the clay.** A ball that rests there may be creeping, or have grip at some moments and none at
   others. Once it has been poised or on the clay's edge for a quarter of a second, it gets a look as soon
   as it's poised, and has to stay put for the rest of the kick's 20 seconds too. So one that would stay
   parks within two seconds of coming to rest. One that's still turning on the spot isn't yet at rest.
3. **The last look.** When the 20 seconds are up, a ball gets a look however briefly it has been poised.

### Kicks, hills and scores

- A hill is won by parking in the lit hollow at the top, even on the tenth kick.
- A ball that rolls off the bottom is carried back to the foot. It's then as on a fresh climb, with the
  controls at the lost kick's settings. One that goes over the top, parks past the hollow, or hasn't
  parked in 20 seconds of its own time is carried back to where it was kicked, with its pebble as it was.
  So no kick is made from past the hollow. A lost kick still counts.
- The arrows assume that the ball rolls cleanly once the dots end, so that they don't give the kick's end
  away. A late skid is the risk of clay.
- A kick that lasts over four seconds is played faster, and one waits while its tab is hidden. Neither
  changes how it ends, and nor does the frame rate.
- Any hill can be played at any time, but leaving a climb that's under way asks first. The ball rolls on
  behind the question. The question goes if the climb ends or another tab gives it up, and a yes never
  gives up a different climb.
- The browser keeps the sound setting and each hill's best, which is the fewest kicks that have won it. A
  stored best that isn't a whole number from 1 to 10 counts as no score, for that hill alone, and the next
  win replaces it.
- The win that sets a best is kept with it, and in a tie the earlier climb stays. A best that has no
  climb stands, and gets the next win that equals or beats it.

### Tracings

Every tracing has a legend, which gives each kick's Direction, Off center and Strength as the controls
showed them. Every one offers "Save the tracing", "Watch again" and "Copy a link", which shows the link if
the browser won't copy it. Escape or a click outside closes a tracing. There are three kinds.

| Tracing | When it opens | Its other buttons | Closing it |
|-|-|-|-|
| The final one | 1.4 seconds after the hill ends, unless the player has picked a hill or started over by then | "Try again", and the next hill after a win | leaves the hill as it ended, with "See the tracing" |
| So far | from "Tracing so far", which is offered only between the kicks of the player's own climb | "Keep going" | goes back to the hill, where Space kicks |
| A watched one | after the last watched kick, or from "Skip to the end" | "Stop watching" | stops the watching |

- The tracing of a climb that isn't over is headed with the kicks so far and the kicks left, and is inked
  at once.
- Opening the tracing so far gives up a pull, and nothing aims or kicks while it's open. It closes on a
  reload, if a climb is watched, or if another tab kicks or gives up.

### Watching and links

- A hill whose best has a climb offers "Watch your best", except while a ball is rolling or a climb is
  being watched.
- A watched climb plays itself from the foot, at the usual pace, as far as its latest kick. The controls
  are locked, and show each kick's settings for a second before it's made. That second begins once a lost
  ball has been carried back.
- "Stop watching" goes back to the player's own game without a question. A ball of theirs that was
  rolling has waited, and a tracing of theirs that was open has been put away. Choosing a hill or starting
  over stops the watching too, and then acts on the player's own game.
- A link is the page's address, then `#climb=`, the hill, and each kick after a slash. The hills are
  first-rise, terraces, waterhole, dunes, kopje and star-ridge.
- A link to a climb that isn't over ends with `/so-far`, as in `#climb=first-rise/210.100.72/so-far`. It
  plays the kicks that had been made when it was copied, and whoever opens it can't play on from there.
- Opening a link, or pasting it over an open game's address, starts watching it. Stopping takes it out of
  the address, and going Back from it stops the watching. A page that a link has just opened is silent,
  since browsers allow no sound until something is pressed.
- A link is refused whole if its hill is unknown, it has no kick, or a setting isn't plain digits that the
  controls allow. It's also refused if it stops before the climb ends with no `/so-far`, or goes on
  afterward, even with just `/so-far`. The page says so, takes the link out of the address, and goes on
  with the player's own game. An address whose `#` isn't followed by `climb=` is left alone.

### Reloads and other tabs

- The browser keeps the climb that's under way, from the moment that each kick is made. Opening the page,
  even by a link, brings it back as its last kick left it, so any aiming since then is forgotten.
- A kick that was still rolling has ended by the time that the page opens. If that ends the climb, it's
  scored and its tracing is shown. Otherwise a climb that has ended, or been given up, doesn't come back.
- A stored climb that's unreadable or impossible is dropped, and costs no best score.
- Open tabs share one climb. A kick that's made in one is spent in all, and rolls in those that are in
  view. Giving up in one leaves the others at the foot of the same hill, and choosing a hill isn't shared
  until the first kick on it. A tab that has missed a change catches up in place of making its kick or
  opening the tracing so far.
- Reloading or closing asks first only if the browser won't keep the climb. Its earlier kicks are then
  taken out of storage too, and the climb is that tab's alone until a later kick can be kept.

### Phones and controls

- On an upright phone of 375 by 553, 360 by 560 or more, the whole game is in view with no scrolling.
  Smaller windows, and tracings, may scroll. On a phone that's under 672 pixels high, no button or message
  covers the map, the ball or another button, and so a notice goes over the game's title.
- A pull is made with the mouse or one finger alone. A second finger gives it up, and leaves the strength
  as it was before. No new pull begins until every finger has been lifted. A finger counts wherever it
  lands, even beside the hill, except on the close-up or a slider.
- A double tap that closes something does just what one tap does. When a tap or click closes a tracing,
  the help, a question or a notice, even from outside it, a press that begins within 30 pixels of it in
  the next 0.8 seconds does nothing. Keys, and presses elsewhere, work at once.
- On any button that the keyboard has reached, including a notice's ×, Space presses that button alone.
  With the focus on the hill or a slider, it kicks.

## Known limits

- If the page never hears that a mouse's pull was released, as may happen behind a context menu, the
  next click on the hill can kick.
- Ten seconds is the measure of staying put, even for a win. About one parked ball in 80 would creep
  further than half its radius within two minutes.
- A ball with its pebble near the center can creep along the hollow just off balance, and so miss its
  win. One that comes to rest against the clay in its last two seconds can be called unsettled too.
- The arrows often mislead on the two hills with clay. Of the kicks that gain ground with the pebble at
  least 60% out, 47% on Waterhole Bank and 33% on Star Ridge park over half a radius from any arrow.
  Elsewhere, under 1% do.
- A climb that was kept or linked before January 2027 may go differently after its first roll-away. If
  it then ends at a different kick, it may be dropped, or its link refused. Best scores stand, but a
  best whose climb no longer wins can't be watched.
- A link to ten kicks that loses the end of its last number may play a different climb.
- A kick that's made again hides the earlier one's ink in the tracing.
- A reload in the 1.4 seconds after a hill ends loses its tracing.
- Of two kicks that are made in different tabs within a few milliseconds, only one stands.
- Dragging a slider doesn't reach every setting. The arrow keys do, but a phone has none.
- In a very small window, such as 568 by 320, a button overlaps the map. With large text on a phone,
  the hill's name runs off the edge. In a dark high-contrast theme, the Sound button can be invisible
  while the sound is on.

## The code

The game is written in Stet, whose pages are experimental, and it's all in site/src. `stet release`
writes the site to site/dist.

| Part | Files |
|-|-|
| The rules, with no page in them | vector, ground, hills, pebble, ball, parking, settling, roll, round, scores |
| Climbs that are written down, also with no page | climb, resuming, best_climbs, link, replay |
| What follows the game, also with no page | camera, stage, dust, noise, pull, tracing, words |
| The player's round, and its copy in the browser | referee, climb_storage, reloads, other_tabs |
| The rest of the page's state | game, open_tracing, watching, address, frame_loop, sound |
| The input | pull_input, keys, double_tap |
| The views | app, header, scene, sky_buttons, controls, packer, tracing_dialog, help |
| The drawing | paint/ |
| What the tests share | helpers.tests for climbs, playing.tests for a page's steps, measuring.tests for places |

A file's tests are beside it, and layout.tests has those of how the page fits a window. A function that's
added to referee.stet could reset the round or put back an earlier one, so give it claims like its
neighbors'.

The page uses Stet's look, icons, dialog, toasts, tooltips, shortcuts and zoomable. It leaves out three
parts that might have fitted. extra/gestures reports pans and pinches, where a pull needs its whole stretch
and its release. widgets/tabs selects as the arrow keys move, but those aim here, and leaving a climb
asks first. extra/data_table is for rows to sort and filter, and the list of kicks is only the
tracing's legend.
