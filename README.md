# The Floor on a Pivot

This is a puzzle game for a web browser. You stand on a temple floor that rests on one point, and
your own weight tips it. The aim is to slide each stone onto the carving of its symbol in as few
steps as you can, and then to level the floor so that the door opens. There are sixteen chambers, a
new floor for each day, and a workshop in which to build your own and send them to friends.

## Running it

The game is written in Stet, whose pages are experimental, and it has only been tried in Chromium.
You need `stet`, and Node 22.15 or later.

1. Run `stet run --watch` in this folder, and open http://127.0.0.1:8080.
2. You begin in The First Step. Press Right twice, and the moon slides onto its carving. Press Left
   twice to level the floor, and the door opens.
3. To build a chamber, press C and choose "Workshop". Press Left, Left, Up and M to put down the
   moon, and then Right, Right, Right and Shift+M for its carving. The page says "Ready. Par is 4."
   Choose "Save and play".
4. To send it, press C, and choose "Copy link" under "My chambers". Open that link in a private
   window to see what a friend would get.

That link only works on your own machine. To send one to a friend, run `stet release`, and put the
folder site/dist on the web. Links need it to be served at the top of its site, and not in a folder.

After changing the code, run `stet prove` for the claims and `stet test`, which needs Chromium.

## What you can rely on

**The game's rules are proved,** for every position and every step. That covers how the floor tips,
stones slide and the door opens, that hints and warnings are true, and that undo and the step count
are right. It also covers the verdict on a draft, and that a built chamber or a day's floor can be
opened in its par and in no fewer steps.

**The page around them is only tested.** That's the controls and the screen, what's saved in the
browser and what other tabs do with it, and turning a draft's or a link's pieces into a floor. The
sixteen chambers' pars are only tested too. [What's proved](#whats-proved) and
[What's only tested](#whats-only-tested) have the detail.

## What must always hold

- Any chamber that you can play, however it reached you, can be opened in its par and in no fewer.
- A link gives your friend exactly the chamber that you built, and goes on doing so for good.
- A best or a run belongs to one chamber. No name, edit, link or deletion, in any tab, gives it to
  another or costs you another's.
- A chamber or a best is saved, or you're told that it isn't.
- A trial plays just like the chamber that you'd get by saving that draft.
- A trial never changes the draft, or adds anything to "My chambers".
- Choosing where to go never takes a step or edits your draft.

## The rules

### The floor

1. The explorer weighs 5, and a stone 1, 2 or 3. Each weight is multiplied by its distance from the
   pivot in tiles. That gives two exact sums, one to the east and one to the north. Posts are part
   of the floor, and add nothing.
2. Stones slide only while a sum is past the chamber's threshold. Reaching it isn't enough, and the
   explorer can't push a stone.
3. Loose stones slide together, a tile at a time, and the sums are worked out again after each
   tile. The rim, a post, another stone or the explorer stops them.
4. If both sums are past the threshold, stones take the steeper slope, and the other one when they
   all jam. That's how a slide can swing to a new direction. East or west wins an exact tie.
5. A stone locks as it crosses its own carving. It never moves again, and it still counts.
6. The door opens when every stone is locked and both sums are within ±2. That ends the chamber,
   with no walk to the door.

### Playing

- Every chamber is open from the start. A day's floor goes by the date on your own device, and a
  date's floor never changes.
- A run is your steps from a chamber's start, and your best is the fewest that have opened its door.
  Par is the fewest possible, and earns three stars. Half as many again earns two. Hints and undo
  cost nothing.
- The small floors, which are the first seven, Tight Fit and any built one that's 5 wide, say at
  once when they can no longer be solved. The others say so when nothing can move any more, or when
  you ask for a hint.
- Undo takes back up to 1,000 steps or restarts. A rewind goes to the latest of those from which the
  door can be opened, or else to the start.

### Building a chamber

A draft starts as an empty floor, or as a copy of the start of the chamber that you're in. It's 5, 7
or 9 wide, with a threshold from 2 to 20. Its name is 1 to 40 Unicode code points, which can't all
be spaces. It has the explorer's start, any posts, and at most one stone and one carving of each
kind.

A tile holds one thing, so putting a second there is refused. Placing the start, a stone or a
carving that's already down moves it. The start can't be removed, and a floor can't be narrowed
while anything lies outside. Undo takes back up to 1,000 edits, including a new name, "Empty" and
"Copy chamber". Tabs share one draft, and Undo's history ends at a reload or another tab's edit.

The verdict on a draft is the first of these that fits:

1. It's unfinished if there's no stone, or a stone or a carving lacks its partner.
2. It's already tipping if a sum is past the threshold at the start.
3. It's too intricate if play can reach more than 50,000 positions at rest. That counts the start,
   and nothing beyond an open door.
4. It's impossible if its door can't be opened. The page names each stone that can never lock, and
   shows the tiles that it can rest on or slide over. Or else it says that they can't all lock, or
   that the floor then can't be levelled.
5. It's ready, with its par. Only then can it be tried, or saved, played and sent.

### Trying a draft

- "Try it" plays a ready draft from its start, whatever its name. The trial keeps the floor that it
  began with, even if another tab edits the draft or a chamber is deleted.
- "Back to the workshop" or the list's "Workshop" ends it, and Undo still takes back your edits.
  Choosing a chamber or opening a good link ends it and goes there.
- A trial isn't entering a chamber. So "Back to …", "Copy chamber" and the list still mean the one
  that you were in, whose run is as it was. If the draft is already under "My chambers", that
  chamber's run and best are left alone and aren't shown.
- Saving a draft credits you with the shortest trial that opened its door, unless your best there is
  lower. That run belongs to the width, threshold and pieces that were tried, under any name and
  whatever you've edited or tried in between.
- Until then only that tab knows of the run, and a reload forgets it. Opening a link doesn't credit
  it. It's credited once, so it doesn't come back if you delete the chamber and save it again.

### My chambers, and links

- Two built chambers are the same if their width, threshold and pieces are, so saving one again only
  renames it. None is the same as a temple chamber or a day's floor, or counts toward the 48 stars.
- Anything after a `#` in the address is taken for a link, and is removed as soon as it's been read.
  Its chamber is judged like a draft, and then saved and entered. One that you have already keeps
  your name for it.
- Deleting a chamber asks first, and takes its best and its run. Every tab that's in it goes to the
  last of the sixteen that you entered.

### Keys, clicks and touches

- Walk with the arrow keys or W, A, S and D, click or tap a tile, or swipe. Pointing at a tile shows
  where the stones would stop. Z undoes, R restarts, H gives a hint, C lists the chambers and the
  workshop, M turns the sound off, B ends a trial and ? explains the rest.
- In the workshop, choose a tool and click or tap a tile, or drag something to move it. The arrow
  keys choose a tile, and Enter or Space uses the tool there. So does a tool's own key: V moves, X
  removes, O is a post, Y is the start, and L, M, S, E and P are the stones, or with Shift their
  carvings. So M is the moon there, and not the sound. Z undoes, and T tries the draft.
- An arrow or a tool's key gives the draft's floor the focus, so Enter only presses a button that
  you've gone to since. Letter keys go by the letter, and not by where the key is.
- A click or a tap does nothing while stones are still to slide. Keys and swipes never wait.
- A click on a stone or a post means the tile that's under the pointer. So one on a tall stone's
  top walks toward the tile behind it, and may tip the floor.
- For 0.6 seconds after a click or a tap takes you to a floor or the workshop, or closes a dialog,
  one that begins within 40 pixels of it is ignored, whatever it lands on. So a double click there
  does just what a single one does. Holding Enter on such a button presses it once.
- A touch or a click that's under way when you leave a floor or the draft, or open a dialog over it,
  does nothing.

### The screen

- At 360 by 640 or larger, the whole floor is in the window together with Undo, Restart and Hint, or
  with "Try it" and "Save and play". On a touch screen those are at least 44 pixels tall. The floor
  shrinks to make room, a name is cut short after four lines, and a new floor scrolls into view.
- Hints and warnings have a strip of their own under the floor, so at those sizes none covers a tile
  or a stone, or moves the floor. The card for an open door does cover some of the floor.
- No message covers a button. Messages go under the buttons, or on a narrow screen over the advice,
  and stay until they're dismissed. On a small phone a second one hides the chamber's name too. The
  message about a bad link also goes when a good one is opened.

### What's saved

- Your bests, your built chambers, your draft and one run under way for each chamber are kept in the
  browser. The list marks each run with its steps. Coming back shows it at rest, with any warning
  that the floor gives by itself, and no hint. Undo then takes back its steps, but not a restart
  from before you left.
- A run whose door is open, or that's at 0 steps, isn't kept, and an earlier day's is dropped as the
  page opens. Choosing the chamber that you're in goes on with your run, or is a restart if its door
  is open.
- A reload returns to the workshop if the tab was in it, or in a trial. Otherwise it returns to the
  built chamber that the tab was in, or to the day's floor if it was on that and it's still that
  date, or else to the last of the sixteen that you entered. A new tab goes by the last tab to enter
  a chamber.
- Two tabs each go on with their own run, and for each chamber the one that changed last is kept,
  even if it's the shorter. A step, an undo, a restart or a rewind is a change. Entering, leaving or
  a blocked step isn't.
- A browser that's killed, or two tabs that save at the same instant, may lose the last saves.

### When a save fails

- The page says so, and play goes on. Your runs, your draft and any new chambers then last as long
  as the page does. The message goes once everything has been saved. If you dismiss it, it comes
  back for each chamber or best that can't be saved, but not for each step or edit.
- Once there's room, the next step, chamber or best also saves the runs, chambers and bests that
  failed. If another tab has saved meanwhile, its work is kept, with the lower of two bests, and a
  deletion that had failed is given up. Until that save, the tab may not show what the others have
  done. A draft is saved at its next edit, and of two drafts the one that's edited last is kept.

### When what's saved is damaged

- A run that can't be read, has a blocked step or opens the door is dropped without a word, and
  earns no best.
- A best is dropped if it isn't a whole number, is too large for 64 bits or is under its chamber's
  par, which is taken as 14 for a day's floor. Any other is believed. The page says once that some
  records couldn't be used, and keeps the old text under `records.unread`.
- A built chamber whose saved line is damaged is dropped without a word, and no other is. The list
  believes a saved par, but a chamber is judged again whenever it's entered. If it isn't ready with
  that par, it's dropped and the page says so.
- A damaged draft gives an empty floor.

### Speed

A draft is judged in a worker. Trying or saving it, entering a built chamber or opening a link
judges it on the page's own thread, which for 40,000 positions stops the page for about half a
second.

## What's proved

These hold unless the code panics. What's proved of app.stet, game.stet, draft.stet and
progress.stet relies on Stet's model of a page, which is experimental.

### Steps and slides

- Each sum is exactly the total of weight times distance, with the explorer and the locked stones.
  The explorer weighs 5, the leaf and the moon 1, the sun and the eye 2, and the peak 3.
- A step goes one tile that way, and is taken just when that tile is on the floor and has no post or
  stone. Nothing leaves the floor, enters a post or shares a tile.
- A stone moves only when the sum that way is past the threshold, and only one tile at a time. Of
  two slopes that stones are free to take, they never take the gentler, and east or west wins a tie.
- When stones slide, each one that stays behind is locked or blocked. Sliding always ends, and not
  while a loose stone is still free to follow a sum that's past the threshold.
- No stone is lost, and one that's on its carving stays there. The door counts as open exactly when
  every stone is on its carving and both sums are within ±2.

### Pars, hints and dead ends

- The solver's way opens the door, and no way is shorter. It finds none only if there is none.
- A day's floor can be solved in its par and in no fewer steps, and that par is from 14 to 30.
- A hint begins a shortest way and gives its true length, or rightly says that there's no way. That
  stays true of the position being played through every step, undo, restart and change of chamber.
- A warning of a dead end is never false, and the small floors never miss one.
- A route, for a click or a hint, ends just where its steps lead, and moves no stone before the
  last.

### Built chambers and trials

- A draft has one start, at most one stone and one carving of each kind, and nothing off its floor.
  Placing, moving or removing one thing disturbs no other, and narrowing is refused just when
  something lies outside.
- A draft gets the first verdict that fits it. If it's impossible, the stones that are named are
  just those that can never lock, and either of the other two reasons is true if it's given.
- A chamber that's been judged ready, or is opened from "My chambers", can be solved in its par and
  in no fewer steps.
- Reading what follows a link's `#` gives back exactly the name, width, threshold and pieces that
  were written there.
- A built chamber's best and run are filed under its width, threshold, pieces and par, and not under
  your name for it. No different chamber, temple chamber or day's floor is filed in the same place.
- Saving, receiving or removing a chamber changes no other, and one that's received keeps your name
  for it. Forgetting a best or a run touches no other. "Delete" does nothing until you've said yes.
- A trial begins at the start of the draft's chamber, with no steps, no hint and nothing to undo,
  and beginning it saves nothing. What's proved of steps, undo and hints holds in it too. Your own
  run is set aside, is untouched by the trial's steps, and comes back when it ends.
- When a trial opens its door, the shortest such run for that chamber is remembered, and no other
  chamber's is touched. Each really did open its own chamber's door, and can only be credited to it.

### Runs and bests

- The step count is always the length of a series of steps that leads from the chamber's start to
  the position being played. A step adds one, unless it's blocked or the door is open.
- Undo brings back the position and the count from before the last step or restart. A restart goes
  to the start. A rewind goes there, or back to an earlier position from which the door can open.
- Choosing the chamber that you're in leaves your run as it is. If its door is open, it's a restart
  that one undo takes back.
- A run under way that's put away comes back with the same steps and the same position, and no other
  chamber's is touched. Undo then takes back its last 1,000 steps one at a time. A run that's over
  or at 0 steps isn't kept, and one with a blocked step or an open door never comes back. Entering
  another chamber gives just the run that was kept for it, with no hint.
- Outside a trial, each step asks for a save, and opening the door offers a run as a best. No run
  with a shut door is ever offered. Adding one keeps the lower count for its chamber, and leaves
  every other best as it was.
- When some saved bests are bad, each good one is kept, or a lower one for the same chamber, and no
  bad one is.
- When a tab catches up after a failed save, and another has saved meanwhile, no stored chamber,
  best or run is dropped, no stored best gets worse, and no chamber that the other deleted comes
  back. Each new chamber of its own is still there.
- Three stars go to just the runs that are no longer than par, and two to the rest of those that
  are at most half as long again.
- The animation shows a step and its slides in order, and once it's done, it's on the last. A step,
  undo, restart, rewind, hint or change of chamber leaves it heading for the position being played.

## What's only tested

Everything else is only tested. The tests compare the rules with a plain model of the game, which
shares none of their code, and drive the page in Chromium. These are the places where proofs stop.

- **Pars.** The sixteen chambers' pars are written by hand. The proved solver and the model's own
  search both find just that par for each, so "Nobody could take fewer" rests on tests there.
- **Searches.** Tests show that they end, that a larger floor warns when nothing can move, that a
  rewind goes no further back than it must, and that a click's route is the shortest that gets
  nearest. They pin the floors of the 400 days from 8 January 2027, and check that you get the one
  for your device's date.
- **Drafts.** Tests cover turning pieces into the floor that's judged and played, copying a chamber
  into a draft, and which lone pieces and tiles a verdict shows. The verdicts on 800 random drafts
  are compared with the model's.
- **Built chambers.** Tests show that the page judges one before entering it, that a sound one is
  never dropped as damaged, and that a deletion forgets the right best and run. They also show that
  the browser carries a link, and that old links keep their meaning.
- **Trials.** Tests show that saving a draft gives the chamber that was tried, and that playing or
  ending a trial saves nothing and leaves the draft alone. They also show that nothing else disturbs
  your own run meanwhile, and that a trial's run is credited just once, when its draft is saved.
- **Saving.** Nothing proves that a run, a best or a chamber is still there after a reload. Tests
  cover which actions save, what's written and read back, which bests count as bad, and that a tab
  catches up before each save and tells of a failure. Two tabs play, reload, rename and delete at
  random beside a plain model, and receive and win chambers while storage fills and empties.
- **The controls and the screen.** Tests cover keys, mouse and touch, double presses, and the words
  and figures that are shown. They try notices in eight windows, messages in four, and the floor and
  its buttons on eight devices, six of them with touch.
- **The picture.** Tests show that the animation finishes. They read a pixel back from every tile
  and lamp at the start of all sixteen chambers, and partway through two. They read the forecast in
  two chambers, and an arrow, the rim and the door in the first alone. They tell symbols by their
  colors and not their shapes, and find pixels with the page's own lens.

The sounds are run by the tests, but nobody has listened to them.

## Where things are

The code is in site/src, and the styles are in site/style.css. In the code, a chamber's `name` is
what a player sees, and its `key` is what its best and its run are saved under.

- **rules/** has the game, with no vars or views. Start with room.stet and step.stet. run.stet has
  undo and hints, shelf.stet the runs under way, records.stet the bests, way.stet the words that
  claims use, and proofs/ the lemmas. For built chambers, read layout.stet, verdict.stet, link.stet,
  built.stet and library.stet in that order. wins.stet has the trials that wait for a save, and
  saves.stet the catching up after one fails.
- **scene/** draws it. playback.stet turns a step into motion, and lens.stet does perspective.
- **The views** begin in app.stet, which shows play_screen.stet or workshop.stet. The list of
  chambers is atlas.stet.
- **The state** of a run or a trial is in game.stet, and that of the draft is in draft.stet.
  travel.stet goes between the chambers and the workshop, and sharing.stet opens links.
- **Input** is handled by commands.stet for keys, play_input.stet for a pointer on the floor, and
  edit_input.stet for editing the draft. stray_input.stet ignores presses that weren't meant.
- **Saving** is in progress.stet. bookmark.stet decides where the page opens, and failed_save.stet
  decides when a failed save's message comes and goes.
- **The tests** are beside the code that they check, or in a file that's named for their rule:
  bests.tests, runs.tests, trial.tests, credit.tests, sight.tests and overlap.tests. Whatever they
  share is in helpers/, apart from the plain model, which is rules/model.tests.

The page uses Stet's look, icons, dialog, tooltips, shortcuts, data_table and gestures. It leaves
out toasts, because they float above the page and its dialogs, and so would cover buttons. A draft
uses extra/undo, but a run doesn't, because a claim can't say what its history holds. The workshop
leaves out gestures, since it only needs the tiles where a press begins and ends. So does
stray_input.stet, since the two halves of a double click land on different elements.
