# A Pan of Ice

This is a one-button game for the browser. A party of seals is swimming toward a patch of young ice,
and you have to make each one a round pancake to rest on. In a calm, plates grow and freeze together.
In a swell, they knock each other round and raise their rims, and the widest ones snap. There are
eight levels to play for stars, and seasons, which bring party after party for a score.

## Start it, and win First Ice

You need Stet, and Node 22.15 or later. Run this, and open http://127.0.0.1:8080.

    stet run --watch

1. Choose **Play**, and then **Begin**. Five pups are 60 seconds away.
2. Hold **Space**. Within about ten seconds, five white pancakes have gold rings.
3. Press **C**, or the gold **Call them in**. The page says "Every seal is resting", and you have
   two stars.

This plays the same game without a browser, and prints `first_ice() => "2 stars, with 50 s left"`.

```sh
stet eval site/src/rules/game.stet <<'END'
fn first_ice() -> Text {
  var game = Game(:first_ice)
  game.begin()
  while game.phase == :playing {
    _ = game.tick(is_raised: true)
    game.call_in()
  }
  "{game.stars().count()} stars, with {game.seconds_left()} s left"
}
first_ice()
END
```

Later levels need a calm first, to grow larger plates, and then short presses that don't snap them.

## The brief's three rules

These must always hold, and all three are proved.

1. **Plates lose corners only where they collide, and join only where they touch.** A knock needs
   two plates that touch and are closing on each other at that spot. A join needs a spot that lies
   on both plates, and replaces those two and no other.
2. **Each seal chooses the smallest free plate that can bear it, and the heaviest chooses first.** So
   a seal goes without only if every such plate went to a seal that's at least as heavy.
3. **No plate is ever counted for two seals.** That holds between parties too, and for the spares
   of seals on thin ice. The sea never lists a plate twice.

## What is proved, and what is only tested

The proofs cover what may happen to the ice, who rests where, the clocks, the stars, the score and
the warnings. Each list of rules below says whether it's proved. Three things are only tested
throughout:

- **The proofs know no geometry.** They don't cover how a plate's kilos, roundness and width are
  measured, whether a spot lies on a plate, or which way two plates face each other.
- **They say what may happen to the ice, and not that it does.** A sea whose plates only drifted
  would meet them. That plates do grow, join, chip and snap, and how fast, is left to the tests.
- **Nothing on the page is proved,** so not its keys, its timing, what it saves or what it shows.

`stet prove` checks the proofs, and `stet test --scripts` runs the tests, which need Chromium. An
audit accounts for every plate and corner in each tick of all eight levels and six seasons. Page
tests compare the panel and the canvas's pixels with the same game played apart from the page.

## The rest of the rules

### The ice

The game moves in ticks, 30 to a second. A plate's size is the whole kilos that it would bear, in
proportion to its area. Its roundness is the share that it fills of the circle, about its center,
through its farthest corner. Its span is its greatest width, whichever way it's turned.

These are proved:

- The swell rises while it's held, until it's full, and otherwise falls until it's flat.
- Only a pancake can bear a seal. It has to be 85% round and have a full rim.
- In a tick of swell, each plate may drift, take one knock and snap in two. In a tick of calm, plates
  may drift and change size, one rimless plate may appear, and one pair may join. Nothing else
  happens to a plate, except that in a season it leaves with its seal.
- A knock only takes corners within 0.8 of the struck plate's mean radius of the blow, however small
  the other plate is. Drifting and growing keep the number of corners.
- A plate snaps only on a crest, and if its span is too wide for that swell. Both halves stay in the
  sea, and each corner stays on one of them.
- A knock adds a twenty-fifth of a full rim, and nothing else changes a plate's rim. A joined plate
  starts with half the mean of the two rims, and each half of a snapped one with a third of its rim,
  so neither starts as a pancake.
- No plate grows or appears while the ice is at its level's limit or over it, but plates may still
  join.

These are only tested:

- The swell takes three seconds to reach its height, and the sea is calm while it's nearly flat.
- Drifting and growing keep a plate's shape. A calm never shrinks a plate, and a new one is tiny and
  starts in open water.
- A plate takes a knock every tenth of a second at most, and a chip adds no ice.
- The crests travel across the sea, and the higher they are, the narrower the plates that they snap.
  A crack shows first, and the plate breaks across its span.
- A join keeps all the ice of both plates and freezes the water between them, so the corners that
  faced each other end up inside. Only joins take the ice more than 4 kg past its limit, and a calm
  throughout Old Whiskers ends with over 4,000 kg against a limit of 2,800.
- A join may cover a third plate, which stays whole and separate until it's pushed out or freezes on.
  A covered pancake still counts as a place.
- In the audited levels, no plate's center stays covered for more than two seconds, no seal's plate
  covers the center of another's, and growth alone never makes a plate for a bearded seal.

That a plate is made with a rim between none and full is checked on every call.

### A level

These are proved:

- The clock loses a tick for each tick of play, and the seals arrive when it runs out. They can be
  called in sooner just when they all have a place.
- Seating every seal earns a star, and there are none without that one. The second is for having
  every place 90% round. The third is for a clock that still shows 20 or more, and since the clock
  rounds up, 19.03 seconds is enough.
- Before a level begins and after its seals arrive, plates only turn and slide. Once the seals are
  here, their places and the stars never change.
- Recording a result never lowers a level's best.

It's only tested that no other sharing of the plates would seat more seals, that every level can be
won with three stars, and that only First Ice can be won by holding throughout.

### A season

These are proved, and the first two must always hold:

- A resting seal's plate can always bear it.
- Every seal that has arrived is exactly one of resting, floated away or lost, and scores once at
  most. One that has floated away or been lost stays so.
- Who is in a party depends only on the season's number and the party's. The sea stands still at the
  briefing.
- A party arrives when its clock runs out, and can be called in sooner just when none of it would be
  lost, which moves no other seal. The next party's 40 seconds start at once.
- A seal rests for 45 seconds of play, during which its plate joins no other. Then it floats away on
  that plate, which leaves the sea for good, and so no longer counts toward the limit.
- A seal slips off in the tick in which its plate snaps or can no longer bear it. It chooses again
  and keeps its leaving time, and its old plate is free at once for a lighter seal.
- Within a tick, seals whose time is up leave, and then the ice changes. Then all who slipped or
  arrived choose together, and among equals the earlier party goes first.
- A seal that finds no place is lost. The reason is that no plate that was free at its turn was large
  enough, or that those that were weren't pancakes.
- The season ends once three or more are lost. After that, plates only turn and slide, and no fate or
  score changes.
- A seal scores its kilos when it floats away, or at the end if it's still resting. That's doubled
  if its last place was snug, which means that the plate bore at most one and a half times its weight
  when it chose it.
- Only a higher score replaces the best.

These are only tested:

- A season's number, from 1 to 9999, also fixes its starting ice. The briefing shows a random one,
  which you may retype, with spaces round it or zeros before it. It refuses anything else, and goes
  on showing the last season that it accepted. "Start over" keeps the number.
- The ice grows half as fast again as usual, up to 3,800 kg. A taken plate still grows, takes knocks
  and snaps.
- A party has two to six seals. The first has 40 seconds too and weighs 150 kg, and each one after it
  weighs about 30 kg more.
- Gold rings, hints and "Call them in" count only free plates. The places that are offered to the
  party are the ones that it would choose, one for each seal, and the snug ones are marked ×2.
- The result names each lost seal with its reason, and gives the party that's on the panel at the
  end. If a slip ends the season, that party never arrives, and none of it is lost.
- A season earns no stars. Its score counts only if it ends, and not if it's started over or left.
  The first score is the best, even if it's 0.

Over seasons 1 to 20, a player who never holds reaches the first party in 13 and the second in 7. One
who always holds reaches the second in 18 and the third in 2. Following the hint reaches the eighth
or later in 15, and the least is the fifth, the median the ninth and the most the thirteenth.

### Thin ice

These are proved, and the first must always hold:

- A spare is always a free pancake that can bear its seal.
- A resting seal is on thin ice just while its plate is less than 88% round, or bears less than 1.1
  times its weight. None is once the season is over.
- Only a seal on thin ice has a spare. It's the smallest that isn't another seal's spare or offered
  to the party on its way, and the seal has none only if none is left. The heaviest gets its spare
  first, and the earlier among equals.

These are only tested:

- The warnings follow the ice tick by tick, and change nothing in play. Nothing is reserved, so a
  seal that slips may take a plate with a gold ring or another seal's spare, and one with no spare
  may still find a place. The seals with spares could all slip at once with none lost.
- The seal's line in the panel adds its plate's kilos and roundness, rounded down, and "spare: 72 kg"
  or "no spare". A spare has a thin dashed ring. None of this shows in a level.
- The tag with the seal's seconds is amber and has "!" if it has a spare. If it has none, the tag is
  red and square, and has "!!".
- A red or amber tag moves from just below its seal by as little as puts it wholly in the window, and
  clear of the hint, the buttons, the toolbar, the panel and other tags. That holds in any window
  that the controls fit. A tag with no warning doesn't move.

### The hint

These are proved:

- It warns of a crack under a resting seal just when a taken plate has one, before all other advice.
- It only asks for a snap when some free plate is too wide for a full swell, and has at least twice
  the kilos of one of the party.
- It only says to call a party in if every seal of it has a place.

These are only tested:

- Of the seals whose plates are cracking, it names the one that came first.
- It asks for a snap when there are too few plates and a wide one's halves would serve, and goes on
  asking even if another free plate is cracking. If none is that wide, it says to let the calm grow
  and join the ice.
- The page renews it every 0.4 s, but takes a request for a snap away as soon as the advice changes.
- Following it wins every level that's begun at once. To follow it is to read it every 0.4 s, call
  the party in if it says so, and hold just while it says "Hold the swell".

### The page

None of this is proved:

- Hold Space, the button or the sea to raise the swell, and let go for calm. P pauses and resumes,
  and `?` lists the other keys. A held key presses no button that appears under it.
- A plate's number is its size, and pancakes are white. A gold ring marks each one that a seal would
  choose now. A snowflake warns of a join, and a red crack of a snap.
- A tap on the gold button calls in exactly one party, whichever finger lifts first, and two fingers
  on it make one tap. The toolbar only takes a tap once the first finger is up.
- The browser keeps each level's best stars, and the best score with its season's number. The stars
  load even if that score is damaged.
- The controls and the title screen fit windows from 320 by 568 up, either way round.
- There is sound, and Mute stops it.

## Known limits

- The hint is a guess, and following it needn't always win. The page never tells of the ice limit, so
  the hint may ask for growth while there is none.
- A seal can be lost as it lands, since nothing marks a gold-ringed plate as barely a pancake. Nor
  does its tag warn of a snap.
- The ice drifts while you read a level's briefing. After such a wait, the tests' careful players get
  The Great Sheet's three stars only about half the time.
- A double click does two things. On "Play" or "Season" it skips the briefing, and on "Call them in"
  it can call in two parties.
- While the swell is held, a second finger can't back out of "Call them in" by sliding off it.
- Shortcuts go by the letter, so the P key doesn't pause on a Russian layout.
- Stet's pages are experimental. Only Chromium has been tried, touches were emulated, and nobody has
  listened to the sound.

## The code

- site/src/rules/ has no vars or views. `plate` has every way that a plate can change, `sea` runs a
  tick, and `seating` gives out the places. `game` runs a level, `season` runs a season with its
  `almanac` and its `colony`, and `session` is either. `advice` and `thin_ice` only look on.
- `laws`, `customs`, the spec functions, the audits and the tests' plain models repeat the code on
  purpose, numbers and all. Keep them apart from what they check.
- site/src/drawing/ paints the canvas, starting from `scene`.
- site/src/play.stet has the page's state, and the files beside it have its views and its sound.
- The scripts in test/ check what a page test can't: the sound, the clock's colors, and the tags in
  every frame.

The page uses Stet's look, icons, dialog, tooltips and shortcuts. The swell's keys don't go through
shortcuts, which hears presses but not releases. The party, the resting seals and the lost are short
lists in a fixed order, with nothing to sort or filter, so none is a data_table.
