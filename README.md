# A Pan of Ice

A one-button game on a 2D canvas. A party of seals is swimming toward a patch of young ice, and
each needs a round pancake to rest on. In a calm, plates grow and freeze together. In a swell, they
knock each other round and raise their rims, and the widest ones snap.

    stet run --watch    # serves it at http://127.0.0.1:8080
    stet test --scripts # needs Node 22.15 or later, and Chromium
    stet prove

It's written in Stet, whose pages are experimental. It has only been tried in Chromium.

## How to play

**Hold Space, the button or the sea** to raise the swell, and let go for calm. The swell takes three
seconds to reach its height, so short presses keep it gentle enough for large plates.

A plate's number is the kilos that it bears once it's a pancake, and pancakes are white. A gold ring
marks each one that a seal would choose now. A snowflake warns of a join, and a red crack of a snap.

The seals arrive when the clock runs out, or you can call them in once they all have a place. There
are eight levels. Each has a star for seating everyone, and two more on top of that: one if every
place is 90% round, and one if the clock still shows 20 seconds or more. The browser keeps your
best. P pauses and resumes, and `?` lists the other keys.

### The hint

The hint is a guess, and following it needn't always win. It keeps to two rules about snapping:

- **It only asks for a snap when a full swell can snap a free plate** whose halves would serve. If
  there are too few plates and none is that wide, it says to let the calm grow and join the ice.
- **It sees a snap through.** While it has reason to ask for one, it goes on asking, even if another
  free plate is cracking. A crack under a resting seal still comes before all other advice.

The page renews it every 0.4 s, but takes a request for a snap away as soon as the advice changes.

To follow the hint is to read it every 0.4 s, call the party in if it says so, and hold just while it
says "Hold the swell". Tests check that this wins every level that's begun at once, and the last two
after some waits at the briefing. In a run by hand, it won all eight after each wait of 0 to 30 whole
seconds. Its figures for seasons are under "How hard it is".

## A season

A season is party after party on one sea, for a score. It earns no stars.

- **Its number,** from 1 to 9999, fixes the starting ice and every party. The briefing shows a
  random one, which you may retype, and refuses anything else. "Start over" keeps it.
- **A party** has two to six seals. It arrives after 40 seconds, or when you call it in, and the
  next one's clock starts at once. The first weighs about 150 kg, and later ones tend to be heavier.
  Gold rings, hints and "Call them in" count only free plates.
- **A seal rests** for 45 seconds of play. Its plate joins no other, but still grows, takes knocks
  and snaps. Then it floats away on that plate, which touches nothing from then on, and doesn't
  count toward the ice limit.
- **A seal slips off** in the tick in which its plate snaps or can no longer bear it. It chooses
  again, and keeps its leaving time. The hint warns when a taken plate is cracking.
- **Within a tick,** seals whose time is up leave, and then the ice changes. Then all who slipped or
  arrived choose together, heaviest first, and the earlier party first among equals.
- **A seal that finds no place is lost.** Once three or more are, the season ends and the ice keeps
  its shape. The result names each, and says whether no free plate was large enough, or those that
  were weren't pancakes.
- **A seal scores its kilos** when it floats away, or at the end if it's still resting. That's
  doubled for a snug place: its last plate bore at most one and a half times its weight when it
  chose it. Places that would be snug are marked ×2.
- **The browser keeps the best finished score,** with its season's number. Only a higher one
  replaces it. The stars are kept apart, so they load even if that score is damaged.
- **The party reached is the one on the panel at the end.** If a slip ends the season, that party
  never arrives, and none of it is lost.
- **A lost seal's reason goes by the plates that were free at its turn,** so not by one that a
  heavier seal had just taken.
- **A plate that a seal slips off is free at once,** so a lighter seal can take it in that tick.
- **The sea stands still at the briefing,** and shows the last number in the field that wasn't
  refused. Spaces round a number, and zeros before it, are accepted.
- **Only a season that ends is finished,** and not one that's started over or left. The first one is
  the best, even with a score of 0.

These must always hold:

- No plate is ever counted for two seals, even from different parties, and a resting seal's plate
  can always bear it.
- Every seal that has arrived is exactly one of resting, floated away or lost, and scores once at
  most.
- Seasons change nothing about how the eight levels play. In a season, the only new thing that can
  happen to a plate is leaving with its seal.
- A spare is always a free pancake that can bear its seal.
- Warnings of thin ice change nothing in play: the same presses at the same ticks give the same ice,
  places and score.

### Thin ice

- **A resting seal is on thin ice** while its plate is less than 88% round, or bears less than 1.1
  times its weight. Its line in the panel then adds the plate's kilos and roundness, rounded down,
  and "spare: 72 kg" or "no spare".
- **Its spare** is the smallest free pancake that can bear it, and has a thin dashed ring. Only
  seals on thin ice have spares.
- **No plate is counted for two seals here either.** A plate with a gold ring, or another seal's
  spare, isn't a spare, so a seal with a red tag may still find a place. The heaviest gets its spare
  first, and the earlier among equals.
- **The tag with its seconds** is amber and has "!" if it has a spare. If it has none, the tag is
  red and square, and has "!!".
- **A red or amber tag is never hidden by the controls,** in any window that they fit. From its spot
  just below its seal, it moves by as little as puts it wholly in the window, and clear of the hint,
  the buttons, the toolbar, the panel and other seals' tags. A tag with no warning doesn't move.
- **It's only information,** and follows the ice tick by tick. Nothing is reserved, so a seal that
  slips still takes the smallest free pancake that bears it, even one with a gold ring or another
  seal's spare. None of it shows in a level, or once a season is over.

### How hard it is

A season's ice grows half as fast again as usual, up to 3,800 kg. The first party weighs 150 kg, and
each one after it about 30 kg more. Over seasons 1 to 20:

| Player | The party that it reaches |
|-|-|
| Never holds | The first in 13 seasons, and the second in 7 |
| Always holds, whether or not it calls parties in | The second in 18, and the third in 2 |
| Follows the hint, reading it every 0.4 s | The eighth or later in 15. The least is the fifth, the median the ninth, and the most the thirteenth |

A test checks those figures, and each season's party and score. In runs by hand, following the hint
on the page itself, just as it's renewed, gave the same parties and scores. Holding the swell where
it says to call a party in reached the eighth in 13. Over seasons 1 to 150, following it reached the
eighth in 124: the least was the fourth, the median the ninth, and the most the twenty-first.

## The rules that it keeps

The game moves in ticks, 30 to a second. Three gaps run through all the proofs:

- **They know no geometry.** Measuring a plate's kilos, roundness and width is only tested. So is
  whether a spot lies on a plate, and that drifting and growing keep a plate's shape.
- **They say what may happen to the ice, and not that it does.** A sea whose plates only drifted
  would meet them. That plates do grow, join, chip and snap, and how fast, is only tested.
- **Nothing on the page is proved:** not its keys, its timing, what it saves or what it shows.

| Rule | Proved | Also only tested |
|-|-|-|
| Holding raises the swell. | It rises while it's held, until it's full, and otherwise falls until it's flat. | How fast, and how low counts as calm. |
| Plates change in no way but those below. | In a tick of swell, each plate may drift, take one knock and snap in two. In a tick of calm, plates may drift and change size, one rimless plate may appear, and one pair may join. Otherwise a plate only leaves with its seal, in a season. | That a calm never shrinks a plate, and that a new one is tiny and starts in open water. |
| Plates lose corners only where they collide. | A knock needs two plates that touch, and are closing on each other at that spot. It only takes corners within 0.8 of the plate's mean radius of the spot. Drifting and growing keep the number of corners, and a snap leaves each corner on one of the halves. | Which way two plates face each other, that a chip adds no ice, and that a join keeps all the ice of both plates. |
| Plates join only where they touch. | Two plates join only if some spot lies on both. The new plate replaces those two, and no other. | |
| Waves snap plates that span too much of a crest. | A plate snaps only in a swell, on a crest, and if it's too wide for that swell. Both halves stay in the sea. | Where the crests are, how wide is too wide, that a crack shows before a plate snaps, and where it breaks. |
| Knocks raise rims. | A knock adds a twenty-fifth of a full rim, and nothing else changes a plate's rim. A joined plate starts with half the mean of the two rims, and each half of a snapped one with a third of its rim, so neither starts as a pancake. | The tenth of a second between knocks. |
| Ice stops growing at its level's limit. | No plate grows or appears while the ice is at the limit or over it. Plates may still join. | That only joins take the ice more than 4 kg past the limit. |
| The ice keeps its shape before a level begins and after the seals arrive. | Plates only turn and slide then. Once the seals are here, their places and the stars never change. | |
| Each seal chooses the smallest free plate that can bear it, heaviest first. | All of it. A seal is left swimming only if every plate that could bear it went to a seal that's at least as heavy. | That no other sharing would seat more seals. |
| No plate is counted for two seals. | No two seals get the same plate, and the sea never lists a plate twice. | That in a level, no seal's plate lies over the center of another seal's. |
| The seals arrive on time, or when they're called. | A level's clock loses a tick for each tick of play, and they arrive when it runs out. They can be called in just when they all have a place. | |
| Stars are earned as "How to play" says. | There are stars just when every seal has a place. The second comes just when all those places are 90% round, and the third just when the clock shows 20 or more. Recording a result never lowers a level's best. | |
| The hint never asks for a snap in vain. | In a level or a season, it only asks when some free plate is too wide for a full swell, and has at least twice the kilos of one of the party. | That it does ask when it should, that the halves would serve the seal that's left out, and that a crack in a free plate doesn't stop it asking. |

That a plate is made with a rim between none and full is checked on every call.

In a season:

| Rule | Proved | Also only tested |
|-|-|-|
| No plate is counted for two seals, and a resting seal's plate bears it. | No two resting seals share a plate, and each one's plate bears it. The party on its way is never offered a taken plate. A plate that has floated away never comes back. | That the offered places, which have the gold rings and ×2 marks, are the ones that the party would choose, with a different plate for each seal. |
| Each seal has one fate, and scores once at most. | No seal is dropped or has its leaving time changed, and one that has floated away or been lost stays so. The score is the kilos of those that floated away, and at the end of those still resting, doubled for a snug place. | |
| Seals leave, the ice changes, and then seals choose. | A seal floats away as soon as its 45 seconds are up. A seal chooses just when it arrives, or when its plate no longer bears it. It gets the smallest pancake that's free at its turn and bears it, or is lost for the right reason. Whether its place is snug is settled then. | |
| The only new thing that happens to a plate is leaving. | A plate leaves just when its seal floats away, and the rest keep to the table above. A taken plate never joins. | |
| Parties come every 40 seconds, or when they're called. | The next clock starts at once. A party can be called in just when none of it would be lost, and that moves no other seal. | That the first clock starts at 40. |
| The number fixes the season. | Who is in a party depends only on the season's number and the party's. Nothing changes at the briefing. | The starting ice, the parties' sizes and weights, and which numbers are refused. |
| Three losses end it. | It's over just when three or more are lost. After that, plates only turn and slide, and no fate or score changes. | |
| The hint warns of a crack. | It warns of a crack under a seal just when a taken plate has one. It only says to call a party in if it can be. | That it names the right seal, and the rest of its advice, which can be wrong (see REVIEWS.md). The page can take 0.4 s to show it. |
| A seal is warned of thin ice. | A resting seal has a warning just while its plate is less than 88% round, or bears less than 1.1 times its weight. None has one once the season is over. | |
| A spare is a free pancake that bears its seal. | That, and that it's neither another seal's spare nor offered to the party on its way. It's the smallest such pancake, the heaviest seal gets its spare first, and a seal has none only if none is left. | That the seals with spares could all slip at once with none lost. |
| The best score stands. | It's only replaced by a higher one. | That a damaged one leaves the stars alone. |
| Seasons don't change the levels, and warnings don't change a season. | Nothing. | Both, by a recorded game of each level and of one season, and the model players' recorded parties and scores. |

### How the rest is tested

An audit accounts for every plate, corner and event of a tick, with its own plain measurements. It
runs on every tick of all eight levels, in a calm, in a swell and in three random rhythms, on small
generated seas, and through six whole seasons.

Model players show that every level can be won with three stars, and that only the first can be won
by holding throughout. They begin at once, but the ice drifts while a person reads the briefing.
After such a wait, they get The Great Sheet's three stars only about half the time.

Page tests play in Chromium, and compare the panel and the canvas's pixels with the same game worked
out apart from the page. They do that for the first level's pups, for a party of five weights in
which some are left swimming, and for a season, whose tags and dashed rings are also read at 320
pixels wide. Others check that a held key presses no button that appears under it, that a tap calls
in one party whatever a second finger does, and that the controls and the title screen fit windows
from 320 by 568 up, either way round. The touches are emulated.

test/tags.mjs follows the hint through seasons, in small windows and in ones of random sizes, and
checks in every frame that no red or amber tag is hidden. That a tag moves no farther than it must is
tested against a grid of spots. test/sound.mjs records the sound, and checks that there is some and
that Mute stops it. Nobody has listened to it.

## Rules that the brief didn't give

- **Only a pancake can bear a seal.** It has to be 85% round and have a full rim. Roundness is the
  share that a plate fills of the circle, about its center, through its farthest corner.
- **Size is counted in whole kilos,** in proportion to area.
- **A chip's reach goes by the struck plate alone,** up to 0.8 of its mean radius. So a small plate
  can take a corner off a large one far from the blow.
- **A join freezes the water between two plates,** so the corners that faced each other end up
  inside the new plate. Only a collision takes ice off a plate.
- **A plate's span is its greatest width,** whichever way it's turned, and it snaps across that.
- **A join may cover a third plate,** as about one in thirty does. That plate stays whole and
  separate, until it's pushed out or freezes on, and a covered pancake still counts as a place. In
  the audited levels, no plate's center stays covered for more than two seconds.
- **The ice stops growing at a limit, but goes on joining.** The water that joins freeze isn't
  limited, so a calm throughout Old Whiskers ends with over 4,000 kg against a limit of 2,800. In
  the audited levels, growth alone never makes a plate for a bearded seal.
- **"20 seconds to spare" goes by the clock,** which rounds up. So 19.03 seconds is enough, and
  nobody who sees 20 is refused the star.
- **The ice keeps its shape before a level begins and after its seals arrive.**
- **A tap on the gold button calls in exactly one party,** whichever finger lifts first, and two
  fingers on it make one tap. The toolbar only takes a tap once the first finger is up.

## The code

- site/src/rules/ has no vars or views. `seating` gives out the places, `plate` has every way that
  a plate can change, `sea` runs a tick, and `game` adds the clock and the stars. `laws` says what
  a tick is proved to keep to, and audit.tests checks one from outside.
- Beside them, `almanac` draws a season's ice and parties, `colony` keeps the roll of its seals, and
  `season` runs it. `customs` says what those are proved to keep to. `session` is a level or a
  season. `thin_ice` reads a season for its warnings, and no other rule uses it.
- site/src/drawing/ paints the canvas.
- site/src/play.stet has the page's state, and the files beside it have its views and its sound.

It uses Stet's look, icons, dialog, tooltips and shortcuts. The swell's keys don't go through
shortcuts, which hears presses but not releases. The party, the resting seals and the lost are short
lists in a fixed order, with nothing to sort or filter, so none is a data_table.
