# A Pan of Ice

A one-button game on a 2D canvas. A party of seals is swimming toward a patch of young ice, and
each needs a round pancake to rest on. In a calm, plates grow and freeze together. In a swell, they
knock each other round and raise their rims, and the widest ones snap.

    stet run --watch    # serves it at http://127.0.0.1:8080
    stet test --scripts # needs Node 22.15 or later, and Chromium
    stet prove

It's written in Stet, whose pages are experimental. It has only been tried in Chromium.

## An open question

Should a plate with a gold ring, or another seal's spare, count as a spare too? By the words of the
ticket on thin ice it would, but that counts one plate for two seals, so here it doesn't. The price
is that a seal with a red tag may still find a place, at another seal's cost. In one count, of
following the hint through seasons 1 to 20, that was so for 37% of the time that tags were red.

## How to play

**Hold Space, the button or the sea** to raise the swell, and let go for calm. The swell takes three
seconds to reach its height, so short presses keep it gentle enough for large plates.

A plate's number is the kilos that it bears once it's a pancake, and pancakes are white. A gold ring
marks each one that a seal would choose now. A snowflake warns of a join, and a red crack of a snap.

The seals arrive when the clock runs out, or you can call them in once they all have a place. There
are eight levels. Each has a star for seating everyone, and two more on top of that: one if every
place is 90% round, and one if the clock still shows 20 seconds or more. The browser keeps your
best. P pauses and resumes, and `?` lists the other keys.

## A season

A season is party after party on one sea, for a score. It earns no stars.

- **Its number,** from 1 to 9999, fixes the starting ice and every party. The briefing shows a
  random one, which you may retype, and refuses anything else. "Start over" keeps it.
- **A party** has two to six seals. It arrives after 40 seconds, or when you call it in, and the
  next one's clock starts at once. The first weighs about 150 kg, and later ones tend to be heavier.
  Gold rings, hints and "Call them in" count only free plates.
- **A seal rests** for 45 seconds of play. Its plate joins no other, but still grows, takes knocks
  and snaps. Then it floats away on that plate, which touches nothing from then on, and doesn't
  count toward the ice limit.
- **A seal slips off** in the tick in which its plate snaps or can no longer bear it. It chooses
  again, and keeps its leaving time. The hint warns when a taken plate is cracking.
- **Within a tick,** seals whose time is up leave, and then the ice changes. Then all who slipped or
  arrived choose together, heaviest first, and the earlier party first among equals.
- **A seal that finds no place is lost.** Once three or more are, the season ends and the ice keeps
  its shape. The result names each, and says whether no free plate was large enough, or those that
  were weren't pancakes.
- **A seal scores its kilos** when it floats away, or at the end if it's still resting. That's
  doubled for a snug place: its last plate bore at most one and a half times its weight when it
  chose it. Places that would be snug are marked ×2.
- **The browser keeps the best finished score,** with its season's number. Only a higher one
  replaces it. The stars are kept apart, so they load even if that score is damaged.
- **The party reached is the one on the panel at the end.** If a slip ends the season, that party
  never arrives, and none of it is lost.
- **A lost seal's reason goes by the plates that were free at its turn,** so not by one that a
  heavier seal had just taken.
- **A plate that a seal slips off is free at once,** so a lighter seal can take it in that tick.
- **The sea stands still at the briefing,** and shows the last number in the field that wasn't
  refused. Spaces round a number, and zeros before it, are accepted.
- **Only a season that ends is finished,** and not one that's started over or left. The first one is
  the best, even with a score of 0.

These must always hold:

- No plate is ever counted for two seals, even from different parties, and a resting seal's plate
  can always bear it.
- Every seal that has arrived is exactly one of resting, floated away or lost, and scores once at
  most.
- Seasons change nothing about how the eight levels play. In a season, the only new thing that can
  happen to a plate is leaving with its seal.
- A spare is always a free pancake that can bear its seal.
- Warnings of thin ice change nothing in play: the same presses at the same ticks give the same ice,
  places and score.

### Thin ice

- **A resting seal is on thin ice** while its plate is less than 88% round, or bears less than 1.1
  times its weight. Its line in the panel then adds the plate's kilos and roundness, rounded down,
  and "spare: 72 kg" or "no spare".
- **Its spare** is the smallest free pancake that can bear it, and has a thin dashed ring. Only
  seals on thin ice have spares.
- **No plate is counted for two seals here either.** A plate with a gold ring isn't a spare, and no
  two seals have the same one. The heaviest gets its spare first, and the earlier among equals.
- **The tag with its seconds** is amber and has "!" if it has a spare. If it has none, the tag is
  red and square, and has "!!". Either moves aside, if it has to, to stay clear of other seals' tags
  and inside the window's sides.
- **It's only information,** and follows the ice tick by tick. Nothing is reserved, so a seal that
  slips still takes the smallest free pancake that bears it, even one with a gold ring or another
  seal's spare. None of it shows in a level, or once a season is over.

### How hard it is

A season's ice grows half as fast again as usual, up to 3,800 kg. The first party weighs 150 kg, and
each one after it about 30 kg more. Over seasons 1 to 20:

| Player | The party that it reaches |
|-|-|
| Never holds | The first in 13 seasons, and the second in 7 |
| Always holds, whether or not it calls parties in | The second in 18, and the third in 2 |
| Follows the hint, reading it every 0.4 s | The eighth or later in 15. The least is the fifth, the median the ninth, and the most the thirteenth |

A test checks those figures, and each season's party and score. In runs by hand, following the hint
on the page itself reached the eighth in 16, and following it without ever calling a party in did so
in 13.

## The rules that it keeps

| Rule | Proved | Only tested |
|-|-|-|
| Plates change in no way but those below. | In a swell, a tick lets each plate drift, take one knock from another plate, and snap in two. In a calm, it lets them drift and change size, adds one rimless plate at most, and joins one pair at most. No plate changes, comes or goes in any other way, but for leaving with its seal in a season. The swell rises in a tick that's held, until it's full, and falls in any other, until it's flat. | How fast the swell moves, how low it counts as calm, that drifting and growing keep a plate's shape, that a calm makes it larger and not smaller, how fast, and that a new plate is tiny and starts in open water. |
| Plates lose corners only where they collide. | A knock changes a plate only if it touches another, and the two are closing on each other at that spot. It keeps every corner that's farther from that spot than 0.8 of the plate's mean radius. Drifting and growing keep the number of corners, and a snap leaves each corner on one of the halves. | Which way two plates face each other, that a collision does chip a plate, that a chip adds no ice, and that a join keeps all the ice of both plates. |
| Plates join only where they touch. | Two plates join only if some spot lies on both. The new plate replaces those two, and no other. | The geometry of "lies on", and that plates which touch or overlap do start to freeze together. |
| Waves snap plates that span too much of a crest. | A plate snaps only in a swell, on a crest, and if it's wider than the sea's limit. Both halves stay in the sea. | Measuring the span, where the crests are, the limit for each height of swell, that a wide plate does snap, and where it cracks. |
| Knocks raise rims. | A knock adds a twenty-fifth of a full rim, and nothing else changes a plate's rim. A join starts with half the mean of its two rims, and a half with a third of the whole's, so neither starts as a pancake. | The tenth of a second between knocks. |
| Ice stops growing at its level's limit. | No plate grows and none is started while the ice is at the limit or over it. | That it grows until then, and that only joins take it more than 4 kg past. |
| The ice keeps its shape before a level begins and after the seals arrive. | Plates only turn and slide then. Once the seals are here, their places and the stars never change. | That turning and sliding keep a shape. |
| Each seal chooses the smallest free plate that can bear it, heaviest first. | All of it, given each plate's kilos and roundness. A seal is left swimming only if every plate that could bear it went to a seal that's at least as heavy. | Measuring a plate's size and roundness, and that no other sharing would seat more seals. |
| No plate is counted for two seals. | No two seals get the same plate, and the sea never lists a plate twice. | That in a level, no seal's plate lies over the center of another seal's. |
| Stars are earned as "How to play" says. | There are stars just when every seal has a place. The second comes just when all those places are 90% round, and the third just when the clock shows 20 or more. | Measuring roundness, and that the page shows and saves those stars. |

It's also proved that a level's clock loses one tick for each tick of play, that the seals arrive
when it runs out, that they can be called in just when they all have a place, and that recording a
result never lowers a level's best. That a plate is made with a rim from 0 to 1 is checked on every
call.

In a season:

| Rule | Proved | Only tested |
|-|-|-|
| No plate is counted for two seals, and a resting seal's plate bears it. | Both, after every tick and every call, given each plate's kilos and roundness. A plate that has floated away is never in the sea again. | Measuring those. |
| Each seal has one fate, and scores once at most. | No seal is dropped or has its leaving time changed, and one that has floated away or been lost stays so. The score is the kilos of those that floated away, and at the end of those still resting, doubled for a snug place. | That the page shows it. |
| Seals leave, the ice changes, and then seals choose. | A seal floats away in the tick in which its 45 seconds are up. Just those whose plates no longer bear them, and those who arrive, choose. Each gets the smallest pancake that's free at its turn and bears it, or is lost for the right reason. Whether it's snug is settled then. | Nothing more. |
| The only new thing that happens to a plate is leaving. | The plates of the seals that leave are taken out, and the rest have a tick that keeps to the table above. A taken plate never joins. | That a taken plate does grow, take knocks and snap, and that free ones still join. |
| Parties come every 40 seconds, or when they're called. | The next clock starts at once. A party can be called in just when none of it would be lost, and that moves no other seal. The places that it's offered are free. | That the first clock starts at 40, and that the gold rings show those places. |
| The number fixes the season. | Each party goes by the season's number and its own alone, and a tick at the briefing changes nothing. | The starting ice, the parties' sizes and weights, and which numbers are refused. |
| Three losses end it. | It's over just when three or more are lost. After that, plates only turn and slide, and no fate or score changes. | That the result names the lost. |
| The hint warns of a crack. | It warns just when a taken plate is cracking, and only says to call a party in if it can be. | That the page shows that, which can take 0.4 s, and the rest of the advice. |
| A seal is warned of thin ice. | There's a warning just for each resting seal whose plate is less than 88% round or bears less than 1.1 times its weight, and none once the season is over. | Measuring the plate, and that the panel and the tags show the warnings. |
| A spare is a free pancake that bears its seal. | That, and that it's neither another seal's spare nor a place that the party on its way would choose. It's the smallest such pancake, the heaviest seal gets its spare first, and a seal has none only if none is left. | That the dashed rings show the spares, and that the seals with spares could all slip at once with none lost. |
| The best score stands. | It's only replaced by a higher one. | That the page saves it, and that a damaged one leaves the stars alone. |

That the levels play as they did before seasons is only tested, by one recorded game of each. That
seasons play as they did before the warnings is only tested too, by the model players' recorded
parties and scores.

The proofs about a tick say what it may do, and a tick in which plates only drifted would meet them.
They take floats as they are, and know no geometry. So the tests have an audit, which accounts for
every plate, corner and event of a tick with its own plain measurements. It runs on every tick of
all eight levels, in a calm, in a swell and in three random rhythms, on small generated seas, and
through six whole seasons.
Model players show that every level can be won with three stars, and that only the first can be won
by holding throughout. They begin at once, and the ice drifts while a person reads the briefing.
After such a wait, they get The Great Sheet's three stars only about half the time.

Nothing on the page is proved: not its keys, its storage or what it draws. Page tests play levels in
Chromium, and compare the panel and the canvas's pixels with the same game worked out apart from the
page. They do that for the first level's pups, and for a party of five weights in which some are
left swimming, and for a season, whose tags and dashed rings are also read at 320 pixels. Others
check that a held key presses no button that appears under it, and that the controls fit windows
from 320 by 568 up, either way round. test/sound.mjs records the sound, and checks that there is
some and that Mute stops it. Nobody has listened to it.

## Rules that the brief didn't give

- **Only a pancake can bear a seal.** It has to be 85% round and have a full rim. Roundness is the
  share that a plate fills of the circle, about its center, through its farthest corner.
- **Size is counted in whole kilos,** in proportion to area.
- **A chip's reach goes by the struck plate alone,** up to 0.8 of its mean radius. So a small plate
  can take a corner off a large one far from the blow.
- **A join freezes the water between two plates,** so the corners that faced each other end up
  inside the new plate. Only a collision takes ice off a plate.
- **A plate's span is its greatest width,** whichever way it's turned, and it snaps across that.
- **A join may cover a third plate,** as about one in thirty does. That plate stays whole and
  separate, until it's pushed out or freezes on, and a covered pancake still counts as a place. In
  the audited levels, no plate's center stays covered for more than two seconds.
- **The ice stops growing at a limit, but goes on joining.** The water that joins freeze isn't
  limited, so a calm throughout Old Whiskers ends with over 4,000 kg against a limit of 2,800. In
  the audited levels, growth alone never makes a plate for a bearded seal.
- **"20 seconds to spare" goes by the clock,** which rounds up. So 19.03 seconds is enough, and
  nobody who sees 20 is refused the star.
- **The ice keeps its shape before a level begins and after its seals arrive.**
- **A second finger can call the seals in,** but the toolbar only takes a tap once the first is up.

## The code

- site/src/rules/ has no vars or views. `seating` gives out the places, `plate` has every way that
  a plate can change, `sea` runs a tick, and `game` adds the clock and the stars. `laws` says what
  a tick is proved to keep to, and audit.tests checks one from outside.
- Beside them, `almanac` draws a season's ice and parties, `colony` keeps the roll of its seals, and
  `season` runs it. `customs` says what those are proved to keep to. `session` is a level or a
  season. `thin_ice` reads a season for its warnings, and no other rule uses it.
- site/src/drawing/ paints the canvas.
- site/src/play.stet has the page's state, and the files beside it have its views and its sound.

It uses Stet's look, icons, dialog, tooltips and shortcuts. The swell's keys don't go through
shortcuts, which hears presses but not releases. The party, the resting seals and the lost are short
lists in a fixed order, with nothing to sort or filter, so none is a data_table.
