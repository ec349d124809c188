# The Lopsided Dung Ball

A dung beetle has ten kicks to get her prize up a ridge. A plain ball would just roll back, so you
pack a pebble off center. That makes the ball surge, hop and hesitate, and can hold it still on a
slope. There are six hills, from dawn to starlight, and each ends with a tracing of the pebble's path.

1. **Pack the pebble** by dragging it in the close-up. Green arrows show where the ball could park,
   and red crosses where it would balance but slip.
2. **Choose a strength.** The dots are the start of the pebble's path. Aim to run out of speed just
   past an arrow.
3. **Let go.** Pull back anywhere on the hill and release, or press Kick. The help lists the keys.

The browser keeps your climb as you go, and your best win on each hill. From a tracing you can watch a
climb again, or copy a link that plays it for a friend. Between kicks, "Tracing so far" shows the kicks
that you've made, with their settings.

It's written in Stet, whose pages are experimental. It has been tried only in Chromium.

    stet run --watch    # serves it at http://127.0.0.1:8080
    stet prove          # proves the claims
    stet test           # runs the tests, which need Node 22.15 or later, and Chromium
    stet release        # writes the site to site/dist

## The rules

The brief in SPEC.md gives the rules on balance and grip, attempts and moving the pebble. The rest were
decided since. A kick is given as Direction, Off center, Strength.

- A ball is parked only when its weight is balanced over the contact point and the ground has enough
  grip. Balanced means within a hundredth of the ball's radius. It also has to have been still, or on
  the edge of the clay, for a quarter of a second.
- A ball is parked only if it would stay: left alone for ten more seconds, it never gets more than half
  its radius from where it was called parked. One that only hesitates is still rolling, in the same
  kick, and is judged again after each further quarter of a second that it's steady. Those ten seconds
  are worked out at once, and don't count toward the kick's 20.
- Ten seconds is the measure of staying put, for a win too. A ball that creeps by less than half a
  radius in that time does park, even if it would go further in the end. In 434,000 random kicks, one
  parked ball in 80 would have done so within two minutes, and 3 wins of 3,057 would have left the
  hollow. On The Terraces, 209, 100, 47 parks a ball that would leave after 13 seconds, and go 11 radii.
- A ball that has come to rest where it could park isn't left waiting for the time to run out. One that
  rests against the edge of the clay has grip at some moments and none at others. It parks within two
  seconds of coming to rest, if it would stay, at a moment when it's balanced and has grip. One that
  goes on turning on the spot, off balance, isn't yet at rest.
- A ball that's creeping toward the clay, or slipping on its edge, isn't at rest either if it would get
  over half its radius away before the kick's 20 seconds are up. It rolls on, and may park elsewhere.
- When a kick's 20 seconds are up, the ball gets a last look. If it's balanced, gripping and still, and
  would stay, it's parked, however briefly it has been so. A ball that comes to rest against the clay
  only in the last two seconds may still miss that, if it's slipping at that moment.
- Each kick uses exactly one of ten attempts.
- The pebble can be moved only between kicks. The beetle holds the ball then, so it doesn't roll.
- A hill is won by parking in the lit hollow at the top, even on the tenth kick.
- A ball that rolls off the bottom is carried back to the foot. One that goes over the top, parks past
  the hollow, or hasn't parked in 20 seconds of its own time, is carried back to where it was kicked,
  with its pebble as it was at that kick. The kick still counts, and the tracing has its whole path.
- From the foot, the same settings in the same order always give the same paths and endings, whatever
  came before in the climb. A ball that's carried back there is as on a fresh climb, with the controls
  at the lost kick's settings.
- A climb that was kept or linked before that rule (January 2027) is played by it too, so the kicks after
  its first roll-away may differ. If it then ends at a different kick, it may be dropped, or its link
  refused, as below. Best scores stand, though a best whose climb no longer wins can't be watched.
- No kick is ever made from past the hollow.
- The arrows assume that the ball rolls cleanly once the dots end, since arrows that were found from the
  whole kick would give its end away. A late skid is the risk of clay. Of the kicks that gain ground
  with the pebble at least 60% out, 47% on Waterhole Bank and 33% on Star Ridge park over half a radius
  from any arrow, and under 1% elsewhere.
- A kick that lasts over four seconds is played faster, and one waits while its tab is hidden. Neither
  changes how it ends, and nor does the frame rate.
- Any hill can be played at any time, but leaving a climb that's under way asks first. The best scores
  and the sound setting are kept in the browser.
- The tracing comes out 1.4 seconds after a hill ends. A player who picks a hill or starts over before
  then isn't shown it.
- The ball rolls on while the player is asked about giving up. If that ends the climb, the question goes.
- A best score is the fewest kicks in which that hill was won. Anything stored that isn't a whole number
  from 1 to 10 counts as no score, for that hill alone, and the next win replaces it.

### Phones and controls

- A kick is spent only when the player means it: by "Kick", by Space when it isn't pressing another
  button, or by letting go of a pull. The first of the known limits is the one exception.
- On an upright phone of 375 by 553, 360 by 560 or more, the whole game is in view with no scrolling.
  Smaller windows, and tracings, may scroll. On one that's under 672 pixels high, no button or message
  covers the map, the ball or another button, and so a notice goes over the game's title.
- A pull is made with the mouse or one finger alone. A second finger gives it up, and leaves the strength
  as it was before it. No new pull begins until every finger has been lifted. Since a pinch can straddle
  the hill's edge, a finger counts wherever it lands, except on the close-up or a slider.
- A double tap on a button that closes something does just what one tap does. When a tap or click closes
  a tracing, the help, a question or a notice, a press that begins within 30 pixels of it in the next 0.8
  seconds does nothing. That goes for a click outside a tracing or the help too. Keys, and presses
  elsewhere, work at once.
- On any button that the keyboard has reached, including a notice's ×, Space presses that button alone.
  With the focus on the hill or a slider, it kicks.

### The tracing so far

- Looking at it never spends a kick, moves the ball or changes the aim.
- It shows every kick that has been made on this climb, each with its whole path, and no others.
- "Tracing so far" is offered between the kicks of the player's own climb, once the first has ended. It
  isn't offered while a ball is rolling, while a climb is being watched, or once the hill is over.
- Its heading gives the kicks so far and the kicks left, and its paths are inked at once. Otherwise it's
  a tracing like any other, with "Keep going" in place of "Try again". So it can be saved, watched again
  and sent as a link.
- "Keep going", Escape or a click outside it goes back to the hill, where Space kicks. While it's open,
  nothing aims or kicks, and opening it gives up a pull.
- It closes if another tab kicks or gives up, or if a climb is watched. After a reload it's closed. A tab
  that has missed a kick or a giving up catches up in place of opening it.

### Keeping a climb

- A climb that's brought back, watched or sent goes just as it was played: the same paths, endings and
  tracing. Reloading, closing or another tab never gives back a kick of the same climb.
- The browser keeps the climb that's under way, from the moment that each kick is made. Opening the page
  brings it back as its last kick left it, so any aiming since then is forgotten.
- A kick that was still rolling counts, and has ended as it would have by the time that the page opens.
  If that ends the climb, it's scored and its tracing is shown. Otherwise a climb that has ended, or
  been given up, doesn't come back. That's the same when the page is opened by a link.
- Open tabs share that one climb. A kick that's made in one is spent in all, and rolls in those that are
  in view. Giving up in one leaves the others at the foot of the same hill. Choosing a hill isn't shared
  until the first kick on it. A tab that has missed a change catches up in place of making its kick.
  Browsers have no lock on this storage, so of two kicks within a few milliseconds, only one stands.
- A question about giving up goes if another tab gives that climb up, and never gives up a different one.
- Reloading or closing asks first only if the browser won't keep the climb. Its earlier kicks are then
  taken out of storage too, since bringing those back would give back the later ones. The climb is that
  tab's alone until a later kick can be kept.
- A stored climb that's unreadable or impossible is dropped, and costs no best score.
- A win that sets a hill's best is kept with it, and in a tie the earlier climb stays. A best that has no
  climb stands, and gets the next win that equals or beats it.

### Watching a climb

- Watching, or opening any link, never spends a kick, earns a score or changes the player's own climb.
- The legend gives each kick's Direction, Off center and Strength, as the controls showed them.
- Every tracing offers "Watch again". A hill whose best has a climb offers "Watch your best", except
  while a ball is rolling or a climb is being watched.
- The climb plays itself from the foot, at the usual pace. The controls are locked, and show each kick's
  settings for a second before it's made. That second begins once a lost ball has been carried back.
- It ends with that climb's tracing, which has "Stop watching" in place of "Try again" and the next
  hill. "Skip to the end" goes straight there. A climb that isn't over stops after its latest kick, and
  ends with its tracing so far.
- "Stop watching", or closing that tracing, goes back to the player's own game without a question, and
  with the aim as it was. A ball of theirs that was rolling has waited. A tracing of theirs that was open
  has been put away.
- Choosing a hill or starting over stops the watching, and then acts on the player's own game.

### Links

- Every tracing offers "Copy a link". If the browser refuses, it shows the link instead.
- A link is the page's address, then `#climb=`, the hill, and each kick after a slash, as in
  `#climb=first-rise/210.100.72/0.100.72/300.100.52/0.100.52`. The hills are first-rise, terraces,
  waterhole, dunes, kopje and star-ridge.
- A link to a climb that isn't over ends with `/so-far`, as in `#climb=first-rise/210.100.72/so-far`.
  That tells it from a link that was cut short. It plays the kicks that had been made when it was
  copied, and whoever opens it can't play on from there.
- Opening a link, or pasting it over an open game's address, starts watching it. Stopping takes it out of
  the address, and going Back from it stops the watching. On a page that a link has just opened, it
  plays in silence, since browsers allow no sound until something is pressed.
- A link is refused whole if its hill is unknown, a setting isn't a whole number that the controls allow,
  it stops before the climb ends with no `/so-far`, or it goes on afterward, even with `/so-far`. It
  needs at least one kick, and a number is digits alone. The page says so, takes the link out of the
  address, and goes on with the player's own game. An address whose `#` isn't followed by `climb=` isn't
  a link, and is left alone.

## What's proved

These hold for every input, of calls that return. That nothing panics is only tested: an index or a
range that isn't proved is checked at run time. The proofs are about the game's rules and state. That a
key, a tap or a drag asks for just what the player meant, and that the screen shows the answer, is only
tested.

- **Parking** (parking.stet, roll.stet). A ball that's called parked is the one that was rolling, and
  it's touching the ground, balanced and within the ground's grip. No ball parks on more than about
  24°, or a plain one on more than about 0.6°. Working out the weight's position, the gap under the
  ball and the spot beneath it is only tested.
- **Staying put** (parking.stet, roll.stet, round.stet). Left to the game's own motion on its hill, a
  ball that's called parked stays within half a radius for ten seconds, and so does one that wins.
  The game finds that out by playing those seconds ahead, so the rule is checked on every call. The
  check refuses no ball that's balanced, gripping and still, and would stay, and no such ball is
  called unsettled. A ball that's creeping toward the clay is parked only if it would also stay for the
  rest of the kick's 20 seconds. Telling that it's creeping there is only tested.
- **No waiting** (roll.stet). Once a ball has rested for a quarter of a second, its kick is over by the
  next moment at which it's balanced, gripping and still. It rests while it's all three of those and
  would stay, both for ten seconds and for the rest of the kick. It also rests while it slips or turns
  within 0.03 radii of the clay's edge. That such a moment comes within two seconds is only tested.
- **Kicks** (round.stet). A kick is accepted exactly when the player is aiming, and takes one attempt.
  Nothing else takes or gives one, and there's never an eleventh. A kick is over within 20 seconds of its
  own time.
- **The pebble** (round.stet). Packing works while the player is aiming, and otherwise changes nothing.
  The pebble stays in its place in the ball all through a kick. A ball that rolled away comes back with
  the Direction and Off center that it was kicked with.
- **Winning** (round.stet, words.stet). A hill is won exactly when the last kick parked in the hollow.
  No place outside the hollow counts as 100% of the way up.
- **Endings** (roll.stet, round.stet). A kick ends as soon as the ball is past either end of the hill.
  It's called parked only on the hill, rolled away only past the bottom, over the top only past the
  top, and unsettled only after 20 seconds on the hill. The first kick is from the foot. Each later one
  is from where the last parked, unless that was past the hollow, from the foot if it rolled away, and
  otherwise from where it was kicked.
- **Past the hollow** (round.stet). No kick is ever made from there. A ball that parks there is put back
  as it was kicked, with the same pebble. Showing it carried, and what's said of it, are only tested.
- **Frame rates** (roll.stet, round.stet). The frame rate can't change a kick's path or ending. Those
  depend only on the hill, the strength and the exact ball that was kicked, including how far it has
  turned. How fast a kick is played is only tested.
- **From the foot** (climb.stet). Two runs of kicks on one hill with the same settings have the same
  paths and endings, if each begins a climb or follows a roll-away. They may be in one climb or in two.
- **Scores** (scores.stet). A best is from 1 to 10, whatever is stored. Recording a round that was won
  keeps the lower of the attempts that it used and its hill's best, and leaves the other hills' alone.
  Recording any other round changes nothing. Reading the scores from storage is only tested.
- **The tracing** (roll.stet, round.stet, tracing.stet). A kick's path has the pebble's place at the
  start, sixty times a second and at the end, and nothing else. Each line to be inked is the start of
  its own kick's path, and a finished tracing has every path in full. Painting them is only tested.
- **The tracing so far** (game.stet, round.stet). Asking for it opens it exactly when the player is
  between their own kicks and isn't watching, unless this tab has to catch up with another first.
  Opening and closing it don't themselves change the ball, the pebble, the kicks or the strength. While
  it's open, a kick, a move of the pebble and a change of strength are all refused. It closes when this
  tab learns that another has kicked or given up. Between kicks, the list of kicks has one for each
  attempt that was used. That the tracing draws that list, inks it at once and is offered at the right
  times is only tested.
- **Playing a climb again** (climb.stet, replay.stet). A climb is written down as its hill and the
  settings of every kick, including one that's rolling. Played again from the start, that gives the same
  kicks, with the same paths and endings, and no climb that was really played is refused. A climb that's
  watched has those kicks and no others, whether or not it's over, and skipping gives them all. That it
  plays on to its end by itself, with a second before each kick, is only tested.
- **Keeping** (keeping.stet, referee.stet, game.stet). Each kick is handed over to be kept as it's made,
  with all those before it. A kept climb that's under way is rebuilt with just its own kicks, whether for
  a page that opens or a tab that's behind. One that's marked as ended isn't rebuilt for a page that
  opens. A tab checks for another tab's changes before each kick, and doesn't kick if it had to catch
  up. That a reload or another tab never gives a kick back is only tested. It also depends on writing
  and reading the storage, noticing a change, putting the rebuilt climb in play, marking a climb as
  ended, erasing one that's given up and coping with full storage, and none of those is proved.
- **Best climbs** (best_climbs.stet). Only a win on that hill, in as many kicks as its best, is offered.
  A win is recorded exactly when it's the hill's first, beats its best, or ties a best that has no climb.
  No other hill's is changed. Looking up the earlier best, saving the win, and that a saved win is then
  offered, are only tested.
- **Links** (link.stet). A link that's accepted gives a round with just the kicks that were read from
  it. That round is between kicks if the link ends with `/so-far`, and otherwise it's over. Reading and
  writing its text, and that a real climb's link is accepted, are only tested.
- **What the page may do** (app.stet, referee.stet, game.stet). These cover every handler and task,
  and rest on Stet's experimental model of a page.
  - Only referee.stet can change the round. Packing, kicking and moving the ball there keep the hill
    and the kicks that are over, and only a kick that's accepted changes the attempts, by one. That
    kick has the strength that the referee was given, and the pebble as it was packed.
  - Starting a hill leaves a climb that's under way alone. Giving one up comes only after a yes in a
    dialog. What that dialog asks isn't proved, and that it's open only during a climb is a
    `tested claim` in header.stet. Catching up with storage can also replace the round.
  - The frame loop never kicks or packs the player's ball, or starts a hill.
  - While a climb is being watched, the player's ball isn't kicked, packed or moved on. Beginning or
    skipping a replay leaves their round as it was. Neither of those saves anything, and nor does
    stopping one, or following the address, which also never kicks or starts a hill.
  - Only the keeper's `keep`, `record_win` and the sound's `toggle` write to the browser's storage. That
    `record_win` is called on a win, and that each saves just what it should, is only tested.
  - A function that's added to referee.stet could still reset the round or put back an earlier one, so
    give it claims like its neighbors'. A `tested claim` in game.stet notices if a test runs it.

## What's only tested

- **The motion.** Gentle rolling is compared with a separate model from Lagrange's equation. Generated
  kicks gain no more than a trace of energy and never sink in.
- **When a ball parks.** Generated balls that stall near balance park at their first pause if they
  would stay, and otherwise roll on. Those that stall at either end of the clay park within two seconds
  of coming to rest, as judged by how far they move. A slow model looks at a ball only at its pauses and
  at 20 seconds. Wherever that parks one, so does the game: no later and within half a radius by the
  clay, and at the same tick and place on the four hills that have none.
- **Time.** Kicks are played at five frame rates from 2 to 144 a second, and with the tab hidden for up
  to a day. A short kick takes its own time, and a long one is hurried.
- **Saved scores.** A win is saved and shown, beside bad values in storage and another tab's win.
- **Keeping.** Tests reload and close the page between kicks and during them, spoil what's stored and
  fill the storage. Two tabs kick, win and give up, while shown, while hidden and after missing a write.
- **Watching and links.** Generated climbs are watched at any pace, and sent through a link, and so are
  ones that aren't over. In the page, tests read back the controls and the legend, and compare the
  storage before and after.
- **The tracing so far.** Tests read back its heading, legend and ink, press keys and finish drags behind
  it, reload, and have another tab kick and give up. That it's open only between the player's own kicks
  is a `tested claim` in game.stet.
- **Phones.** At 390 by 800 and 844 by 390, a tracing of ten kicks has its picture, its legend and all
  its buttons in view, with none over another. So does a tracing so far of nine, and the button that
  opens it covers neither the map nor another button. At sizes from 360 by 553 to 430 by 800, every
  part of the game is measured to be in the window, with none over another.
- **Stray presses.** A second finger joins a pull at each moment, on the hill and beside it. Dialogs and
  notices are closed by a finger and by the mouse, and pressed again in the same place, over each kind of
  control. Space is compared with Enter on every button that Tab reaches, on five screens. The touches
  are emulated, and no real phone has been tried.
- **The camera.** The ball is on the screen all through generated climbs, at any pace and size.
- **The tracing's picture.** Generated climbs and their numbers fit on the sheet. One random climb on
  each hill is played in the page, and its legend and samples of its ink are read back. That a climb's
  closing tracing comes only once it's over, or has been watched to its last kick, is a `tested claim`
  in game.stet.
- **The hills.** Each can be won within par, and a plain ball that's kicked from the foot rolls back.
- **The page.** Tests drag, pull, press keys, interrupt gestures, reload and play whole hills. They
  read back the figures, and sample pixels of the close-up, the arrows, the dots, the map and the
  tracing.

The scenery was checked by eye, and nobody has listened to the sound.

## Known limits

- If the page never hears that a mouse's pull was released, as may happen behind a context menu, the
  next click on the hill can kick.
- Ten seconds is the measure of staying put, even for a win. About one parked ball in 80 would creep
  further than half its radius within two minutes.
- A ball with its pebble near the center can creep along the hollow just off balance, and so miss its
  win. One that comes to rest against the clay in its last two seconds can be called unsettled too.
- The arrows often mislead on the two hills with clay. Of the kicks that gain ground with the pebble at
  least 60% out, 47% on Waterhole Bank and 33% on Star Ridge park over half a radius from any arrow.
  Elsewhere, under 1% do.
- A climb that was kept or linked before January 2027 may go differently after its first roll-away. If
  it then ends at a different kick, it may be dropped, or its link refused. Best scores stand, but a
  best whose climb no longer wins can't be watched.
- A link to ten kicks that loses the end of its last number may play a different climb.
- A kick that's made again hides the earlier one's ink in the tracing.
- A reload in the 1.4 seconds after a hill ends loses its tracing.
- Of two kicks that are made in different tabs within a few milliseconds, only one stands.
- Dragging a slider doesn't reach every setting. The arrow keys do, but a phone has none.
- In a very small window, such as 568 by 320, a button overlaps the map. With large text on a phone,
  the hill's name runs off the edge. In a dark high-contrast theme, the Sound button can be invisible
  while the sound is on.

## The code

It's all in site/src.

| Part | Files |
|-|-|
| The rules, with no page in them | ground, hills, pebble, ball, parking, roll, round, scores |
| Climbs that are written down, also with no page | climb, keeping, best_climbs, link, replay |
| What follows the game, also with no page | camera, stage, dust, pull, tracing, words |
| The state and its input | referee, keeper, game, address, keys, double_tap, sound |
| The views | app, header, scene, controls, packer, watching, ending, help |
| The drawing | paint/ |

The page uses Stet's look, icons, dialog, toasts, tooltips, shortcuts and zoomable. It leaves out three
parts that might have fitted. extra/gestures reports pans and pinches, where a pull needs its whole stretch
and its release. widgets/tabs selects as the arrow keys move, but those aim here, and leaving a climb
asks first. extra/data_table is for rows to sort and filter, and the list of kicks is only the
tracing's legend.
