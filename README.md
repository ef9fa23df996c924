# A Pan of Ice

A one-button game on a 2D canvas. A party of seals is swimming toward a patch of young ice, and
each needs a round pancake to rest on. In a calm, plates grow and freeze together. In a swell, they
knock each other round and raise their rims, and the widest ones snap.

    stet run --watch    # serves it at http://127.0.0.1:8080
    stet test --scripts # needs Node 22.15 or later, and Chromium
    stet prove

It's written in Stet, whose pages are experimental. It has only been tried in Chromium.

## Questions for the owner

The game does the first thing in each of these, until the owner says otherwise. The figures are from
random games that were run by hand.

1. **May a chip reach far from the blow?** Its reach goes by the struck plate alone, so one knock
   took a corner 129 units away from a plate with a radius of 195. That's the width of a 260 kg
   pancake. The smaller plate could limit it, and large plates would then round more slowly.
2. **May a join swallow corners?** The brief has plates lose corners only where they collide, but a
   join fills in the water between two plates, and the corners that faced it. Keeping them would
   need plates that aren't convex.
3. **May a join cover a third plate?** A covered pancake still counts as a seal's place, as happened
   for 4 ticks in 960 games. Such a join could wait, or take the third plate in.
4. **May joins take the ice past a level's limit?** It has reached 6,045 kg against 3,200. Joins
   could stop at the limit too, but then no plate could get any larger.
5. **Should a plate's direction matter to a snap?** Its greatest width counts, whichever way it's
   turned. Measured along the way that the waves travel, 29% of the plates that snapped were within
   the limit.
6. **Is 19.03 seconds "20 seconds to spare"?** It is while the clock rounds up. The clock could
   round down instead, and would then show 0 for the last second.

## How to play

**Hold Space, the button or the sea** to raise the swell, and let go for calm. The swell takes three
seconds to reach its height, so short presses keep it gentle enough for large plates.

A plate's number is the kilos that it bears once it's a pancake, and pancakes are white. A gold ring
marks each one that a seal would choose now. A snowflake warns of a join, and a red crack of a snap.

The seals arrive when the clock runs out, or you can call them in once they all have a place. There
are eight levels. Each has a star for seating everyone, and two more on top of that: one if every
place is 90% round, and one if the clock still shows 20 seconds or more. The browser keeps your
best. `?` lists the keys.

## The rules that it keeps

| Rule | Proved | Only tested |
|-|-|-|
| Plates change in no way but those below. | In a swell, a tick lets each plate drift, take one knock from another plate, and snap in two. In a calm, it lets them drift and change size, adds one rimless plate at most, and joins one pair at most. No plate changes, comes or goes in any other way. The swell rises in a tick that's held, until it's full, and falls in any other, until it's flat. | How fast the swell moves, how low it counts as calm, that drifting and growing keep a plate's shape, that a calm makes it larger and not smaller, how fast, and that a new plate is tiny and starts in open water. |
| Plates lose corners only where they collide. | A knock changes a plate only if it touches another, and the two are closing on each other at that spot. It keeps every corner that's farther from that spot than 0.8 of the plate's mean radius. Drifting and growing keep the number of corners, and a snap leaves each corner on one of the halves. | Which way two plates face each other, that a collision does chip a plate, that a chip adds no ice, and that a join keeps all the ice of both plates. |
| Plates join only where they touch. | Two plates join only if some spot lies on both. The new plate replaces those two, and no other. | The geometry of "lies on", and that plates which touch or overlap do start to freeze together. |
| Waves snap plates that span too much of a crest. | A plate snaps only in a swell, on a crest, and if it's wider than the sea's limit. Both halves stay in the sea. | Measuring the span, where the crests are, the limit for each height of swell, that a wide plate does snap, and where it cracks. |
| Knocks raise rims. | A knock adds a twenty-fifth of a full rim, and nothing else changes a plate's rim. A join starts with half the mean of its two rims, and a half with a third of the whole's, so neither starts as a pancake. | The tenth of a second between knocks. |
| Ice stops growing at its level's limit. | No plate grows and none is started while the ice is at the limit or over it. | That it grows until then, and that only joins take it more than 4 kg past. |
| The ice keeps its shape before a level begins and after the seals arrive. | Plates only turn and slide then. Once the seals are here, their places and the stars never change. | That turning and sliding keep a shape. |
| Each seal chooses the smallest free plate that can bear it, heaviest first. | All of it, given each plate's kilos and roundness. A seal is left swimming only if every plate that could bear it went to a seal that's at least as heavy. | Measuring a plate's size and roundness, and that no other sharing would seat more seals. |
| No plate is counted for two seals. | No two seals get the same plate, and the sea never lists a plate twice. | That no seal's plate lies over the center of another seal's. |
| Stars are earned as "How to play" says. | There are stars just when every seal has a place. The second comes just when all those places are 90% round, and the third just when the clock shows 20 or more. | Measuring roundness, and that the page shows and saves those stars. |

It's also proved that the clock loses one tick for each tick of play, that the seals arrive when it
runs out, that they can be called in just when they all have a place, and that recording a result
never lowers a level's best. That a plate is made with a rim from 0 to 1 is checked on every call.

The proofs about a tick say what it may do, and a tick in which plates only drifted would meet them.
They take floats as they are, and know no geometry. So the tests have an audit, which accounts for
every plate, corner and event of a tick with its own plain measurements. It runs on every tick of
all eight levels, in a calm, in a swell and in three random rhythms, and on small generated seas.
Model players show that every level can be won with three stars, and that only the first can be won
by holding throughout. They begin at once, and the ice drifts while a person reads the briefing.
After such a wait, they get The Great Sheet's three stars only about half the time.

Nothing on the page is proved: not its keys, its storage or what it draws. Page tests play levels in
Chromium, and compare the panel and the canvas's pixels with the same game worked out apart from the
page. They do that for the first level's pups, and for a party of five weights in which some are
left swimming. Others check that a held key presses no button that appears under it, and that the
controls fit windows from 320 by 568 up, either way round. test/sound.mjs records the sound, and
checks that there is some and that Mute stops it. Nobody has listened to it.

## Where the brief was silent

- **Only a pancake can bear a seal.** It has to be 85% round and have a full rim. Roundness is the
  share that a plate fills of the circle, about its center, through its farthest corner.
- **Size is counted in whole kilos,** in proportion to area.
- **A join freezes the water between two plates,** so the corners that faced each other end up
  inside the new plate. Only a collision takes ice away.
- **A plate's span is its greatest width,** whichever way it's turned, and it snaps across that.
- **A join may cover a third plate,** as about one in thirty does. That plate stays whole and
  separate, until it's pushed out or freezes on. In the audited games, no plate's center stays
  covered for more than two seconds.
- **Each level's ice stops growing at a limit, but goes on joining.** The water that joins freeze
  isn't limited, so a calm throughout Old Whiskers ends with over 4,000 kg against a limit of 2,800.
  In the audited games, growth alone never makes a plate for a bearded seal.
- **"20 seconds to spare" goes by the clock,** which rounds up. So 19.03 seconds is enough, and
  nobody who sees 20 is refused the star.
- **The ice keeps its shape before a level begins and after the seals arrive.**
- **A second finger can call the seals in,** but the toolbar only takes a tap once the first is up.

## The code

- site/src/rules/ has no vars or views. `seating` gives out the places, `plate` has every way that
  a plate can change, `sea` runs a tick, and `game` adds the clock and the stars. `laws` says what
  a tick is proved to keep to, and audit.tests checks one from outside.
- site/src/drawing/ paints the canvas.
- site/src/play.stet has the page's state, and the files beside it have its views and its sound.

It uses Stet's look, icons, dialog, tooltips and shortcuts. The swell's keys don't go through
shortcuts, which hears presses but not releases. The party is a short list in a fixed order, with
nothing to sort or filter, so it isn't a data_table.
