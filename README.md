# A Pan of Ice

A one-button game on a 2D canvas. A party of seals is swimming toward a patch of young ice, and
each needs a round pancake to rest on. In a calm, plates grow and freeze together. In a swell, they
knock each other round and raise their rims, and the widest ones snap.

    stet run --watch    # serves it at http://127.0.0.1:8080
    stet test           # needs Node 22.15 or later, and Chromium
    stet prove

It's written in Stet, whose pages are experimental. It has only been tried in Chromium.

## How to play

**Hold Space, the button or the sea** to raise the swell, and let go for calm. The swell takes three
seconds to reach its height, so short presses keep it gentle enough for large plates.

A plate's number is the kilos that it bears once it's a pancake, and pancakes are white. A gold ring
marks each one that a seal would choose now. A snowflake warns of a join, and a red crack of a snap.

The seals arrive when the clock runs out, or you can call them in once they all have a place. There
are eight levels. Each has a star for seating everyone, and two more on top of that: one if every
place is 90% round, and one for 20 seconds to spare. The browser keeps your best. `?` lists the keys.

## The rules that it keeps

| Rule | Proved | Only tested |
|-|-|-|
| Plates lose corners only where they collide. | A knock changes a plate only if it touches another, and the two aren't moving together at that spot. It keeps every corner that's farther from that spot than 0.8 of the plate's mean radius. Nothing is knocked in a calm. Drifting and growing keep the number of corners, and a snap leaves each corner on one of the halves. | That drifting and growing keep the shape, that a join keeps all the ice of both plates, and that a whole tick loses no corner in another way. |
| Plates join only where they touch. | Two plates join only if a corner of one lies on the other. Nothing joins or grows in a swell. | The geometry of "lies on", against a plain measurement, and that plates which touch do join. |
| Waves snap plates that span too much of a crest. | A plate snaps only on a crest, and only if it's wider than the limit that it's given. | Where the crests are, the limit for each height of swell, and that a wide plate does snap. |
| Each seal chooses the smallest free plate that can bear it, heaviest first. | All of it, given each plate's kilos and whether it's a pancake. A seal is left swimming only if every plate that could bear it went to a seal that's at least as heavy. | Measuring a plate's size and roundness, and that no other sharing would seat more seals. |
| No plate is counted for two seals. | All of it. | |

It's also proved that a level earns stars just when every seal has a place, that the party can't be
called in before then, and that recording a result never lowers a level's best.

Nothing that's drawn is proved. Page tests play levels in Chromium, and compare the panel and the
canvas's pixels with the same game worked out apart from the page. Model players show that every
level can be won with three stars, and that only the first can be won by holding throughout. The
sound runs in those tests, but nobody has listened to it.

## Where the brief was silent

- **Only a pancake can bear a seal.** It has to be 85% round and have a full rim. Roundness is the
  share that a plate fills of the circle, about its center, through its farthest corner.
- **Size is counted in whole kilos,** in proportion to area.
- **A join freezes the water between two plates,** so the corners that faced each other end up
  inside the new plate. Only a collision takes ice away.
- **A plate's span is its greatest width,** whichever way it's turned, and it snaps across that.
- **Each level's ice stops growing at a limit,** so the largest seals need joins.
- **The ice keeps its shape before a level begins and after the seals arrive.**

## The code

- site/src/rules/ has no vars or views. `seating` gives out the places, `plate` has every way that
  a plate can change, `sea` runs a tick, and `game` adds the clock and the stars.
- site/src/drawing/ paints the canvas.
- site/src/play.stet has the page's state, and the files beside it have its views and its sound.

It uses Stet's look, icons, dialog, tooltips and shortcuts. The swell's keys don't go through
shortcuts, which hears presses but not releases. The party is a short list in a fixed order, with
nothing to sort or filter, so it isn't a data_table.
