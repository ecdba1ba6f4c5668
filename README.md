# The Floor on a Pivot

A puzzle on a 2D canvas. You stand on a temple floor that rests on one point, and your own weight
tips it. Slide each carved stone onto its symbol in as few steps as you can, and then level the
floor to open the door. There are sixteen chambers, and a new one for each day.

Walk with the arrow keys or W, A, S and D, click or tap a tile, or swipe. Pointing at a tile shows
where the stones would stop. Z undoes, R restarts, H gives a hint, C lists the chambers, M turns the
sound off and ? explains the rest. Your best runs are kept in the browser. A run that's under way
isn't, so a reload begins the chamber again.

It's written in Stet, whose pages are experimental. It has only been tried in Chromium.

    stet run --watch    # serves it at http://127.0.0.1:8080
    stet prove          # proves the claims
    stet test           # runs the tests, which need Node 22.15 or later, and Chromium
    stet release        # writes the site to site/dist

## The rules

1. The explorer weighs 5, and a stone 1, 2 or 3. Each weight is multiplied by its distance from the
   pivot in tiles. That gives two exact sums, one to the east and one to the north.
2. Stones slide only while a sum is past the chamber's threshold. Reaching it isn't enough.
3. Loose stones slide together, a tile at a time, and the sums are worked out again after each
   tile. The rim, a post, another stone or the explorer stops them.
4. A stone locks as it crosses its own symbol. It never moves again, and it still counts.
5. The door opens when every stone is locked and both sums are within ±2.

The brief left these open, so they were decided here:

- If both sums are past the threshold, stones take the steeper slope, and the other one when they
  all jam. That's how a slide can swing to a new direction. East or west wins an exact tie.
- The explorer can't push a stone. Posts are part of the floor, and add nothing to the sums.
- A chamber ends when its door opens. There's no walk to the door, since that would tip the floor.
- Par is the fewest steps possible, and earns three stars. Half as many again earns two. Hints and
  undo cost nothing, and every chamber is open from the start.
- The seven small floors say at once when they can no longer be solved. The others say so when
  nothing can move any more, or when you ask for a hint.

## What's proved

These hold for every room and every step, in any call that doesn't panic.

- Each sum is exactly the total of weight times distance, with the explorer and the locked stones.
- A stone moves only when the sum that way is past the threshold, and only one tile at a time. Of
  two slopes that stones are free to take, they never take the gentler.
- When stones slide, each one that stays behind is locked or blocked. Sliding always ends, and not
  while a loose stone is still free to follow a sum that's past the threshold.
- No stone is lost, and one that's on its symbol stays there.
- Nothing leaves the floor, enters a post or shares a tile.
- The door counts as open exactly when every stone is on its symbol and both sums are within ±2.
- Adding a run to the records keeps the lower count of steps, and makes no record worse. Three
  stars go to just the runs that are no longer than par.

The claims share a few short definitions with the code: the weights, the compass, and what makes a
tile free. Those are only tested, and so is the rule for a tie.

## What's only tested

- Every chamber can be solved, and the solver finds no way that's shorter than its par. Following
  the hints reaches the door in par. The solver itself isn't proved.
- A day's floor is solved before it's offered. That one is always found is tested for 122 dates.
- The route that a click takes, and the warning of a dead end.
- All of the page: keys, mouse and touch, undo, saving, two tabs at once, a phone's layout, and the
  figures in the ledger. Tests read pixels back for a stone, its carving, the pale tiles, an arrow,
  the rim, the forecast and the door, all in the first chamber.

The sounds are run by the tests, but nobody has listened to them.

## Where things are

- site/src/rules has the game, with no vars or views. Start with room.stet and step.stet.
- site/src/scene draws it. playback.stet turns a step into motion, and lens.stet does perspective.
- site/src has the state, in game.stet, and the views, from app.stet down.

The page uses Stet's look, icons, dialog, tooltips, shortcuts, data_table and gestures. It leaves
out toasts, because a hint has to stay beside the floor for as long as it's being followed, and
extra/undo, because a claim can't say what its history holds.
