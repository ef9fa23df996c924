# Reviews

## 2027-01-09, at ebcfdbf

Three bugs, each seen on the built page in Chromium. No proved rule was seen to break.

To "follow the hint" is to read it every 0.4 s, press C if it says "Call them in", and hold Space
just while it says "Hold the swell", as `follow_the_hint` in difficulty.tests does. Times are
seconds of play.

### Bugs, worst first

1. **The hint says to snap a wide plate when no plate can snap, until the season is lost.**
   - Input: follow the hint in season 54.
   - Right: advice that can work. How to play says that only a plate that's too wide snaps, and a
     swell makes none wider. Letting go for 4 s at 74 s, and then holding, gives every seal a place.
   - Seen: from 74 s it says "There are too few plates. Hold the swell to snap a wide one." for
     39 s on end. The widest plate spans 112, and a full swell only snaps those over 125, so nothing
     even cracks. Party 8 arrives, its last pup is lost, and that ends the season.
   - It says that with no plate wide enough in 13 of seasons 1 to 150, such as 20 (for 14 s),
     67 (30 s) and 89 (22 s, to the end).

2. **The hint asks for a snap and then stops it, over and over, until the level is lost.**
   - Input: open The Whole Colony, wait 10 s at the briefing, begin, and follow the hint.
   - Right: advice that lets the snap happen. Holding at 60 s on the clock until a plate snaps, and
     then following the hint, wins with 34 s left. advice.tests expects the hint to win every level,
     but only tries that with no wait at the briefing.
   - Seen: from 94 s on the clock, it says "Hold the swell to snap a wide one" 38 times, and "A plate
     that you need is cracking. Let go for a moment!" in between. No plate ever snaps, and the level
     ends with "2 seals are still swimming" and no stars.
   - Of waits of 0 to 30 whole seconds, 9 lose this level without one snap (9, 10, 13, 19, 22, 24,
     25, 29 and 30), and 3 lose Steep Seas (0, 12 and 29).

3. **On a phone held sideways, the hint hides warnings of thin ice.**
   - Input: follow the hint in season 4, in a window of 568 by 320, and look at 80 s.
   - Right: every red or amber tag can be read. README.md gives that window as one that the controls
     fit, and the panel lists no resting seals there, so the tag is the only warning.
   - Seen: the harp seal's red "!! 37 s" is under the hint's two lines, and can't be read. It's
     covered for 17 s, comes out at about 90 s, and the seal is lost at 91 s.
   - A red tag is covered for 14 s of that game at 640 by 360, and for 12 s at 667 by 375. At
     568 by 320, it happened in all six seasons tried. It didn't at 320 by 568.

### For the owner to decide

- **A seal can be lost as it lands.** Nothing marks a gold-ringed plate as barely a pancake, and the
  hint says to call the party in. Following the hint through seasons 1 to 150 lost 310 resting seals.
  All had red tags, but 73 were lost within half a second of arriving, too soon for a tag to help.
- **A red tag doesn't mean that there's nowhere to go.** That's README.md's open question. The other
  way round held up: of 656 resting seals lost in 450 seasons, none had an amber tag. Two had no
  warning on their tags, and their plates cracked and snapped.
- **Reading the briefing changes a level,** as README.md says. After waits of 1 to 30 s, the model
  players always won The Great Sheet, but got its three stars only 16 times.
- **A double click does two things.** On "Season" or "Play", the second click lands on the sea and
  begins the game, so the briefing is skipped, with its number and best score. On "Call them in", it
  calls in two of a season's parties if both have places.

### What else was tried

- Seasons 1 to 150 with three players, looking for runaway plates and covered seals. No seal's plate
  lay over another's center, and a larger plate covered one for half a second at most.
- Four parties of each of the 9,999 seasons, and all eight levels after waits of up to five minutes.
- Keys held through a dialog or a verdict, a mouse let go over the panel, two fingers, a canceled
  touch, odd season numbers, and windows down to 100 by 100.
- Two tabs saving stars and scores, a worse result after a better one, and storage that's full or
  blocked. Nothing saved was lost, and the page said so when storage was full.
- Three slips, made in a copy, left all 151 claims proved: offering a party plates that don't exist,
  snapping a plate with no crack first, and naming the wrong seal in the hint's warning.

Nobody listened to the sound, and only Chromium was tried.
