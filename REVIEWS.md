# Reviews

The six bugs of these two reviews have been fixed, and README.md's open question settled. The rest of
what they left for the owner to decide is still open.

## 2027-01-09, at ebcfdbf

Three bugs, each seen on the built page in Chromium. No proved rule was seen to break.

To "follow the hint" is to read it every 0.4 s, press C if it says "Call them in", and hold Space
just while it says "Hold the swell", as `follow_the_hint` in difficulty.tests does. Times are
seconds of play.

### Bugs, worst first

1. **The hint says to snap a wide plate when no plate can snap, until the season is lost.**
   - Input: follow the hint in season 54.
   - Right: advice that can work. How to play says that only a plate that's too wide snaps, and a
     swell makes none wider. Letting go for 4 s at 74 s, and then holding, gives every seal a place.
   - Seen: from 74 s it says "There are too few plates. Hold the swell to snap a wide one." for
     39 s on end. The widest plate spans 112, and a full swell only snaps those over 125, so nothing
     even cracks. Party 8 arrives, its last pup is lost, and that ends the season.
   - It says that with no plate wide enough in 13 of seasons 1 to 150, such as 20 (for 14 s),
     67 (30 s) and 89 (22 s, to the end).

2. **The hint asks for a snap and then stops it, over and over, until the level is lost.**
   - Input: open The Whole Colony, wait 10 s at the briefing, begin, and follow the hint.
   - Right: advice that lets the snap happen. Holding at 60 s on the clock until a plate snaps, and
     then following the hint, wins with 34 s left. advice.tests expects the hint to win every level,
     but only tries that with no wait at the briefing.
   - Seen: from 94 s on the clock, it says "Hold the swell to snap a wide one" 38 times, and "A plate
     that you need is cracking. Let go for a moment!" in between. No plate ever snaps, and the level
     ends with "2 seals are still swimming" and no stars.
   - Of waits of 0 to 30 whole seconds, 9 lose this level without one snap (9, 10, 13, 19, 22, 24,
     25, 29 and 30), and 3 lose Steep Seas (0, 12 and 29).

3. **On a phone held sideways, the hint hides warnings of thin ice.**
   - Input: follow the hint in season 4, in a window of 568 by 320, and look at 80 s.
   - Right: every red or amber tag can be read. README.md gives that window as one that the controls
     fit, and the panel lists no resting seals there, so the tag is the only warning.
   - Seen: the harp seal's red "!! 37 s" is under the hint's two lines, and can't be read. It's
     covered for 17 s, comes out at about 90 s, and the seal is lost at 91 s.
   - A red tag is covered for 14 s of that game at 640 by 360, and for 12 s at 667 by 375. At
     568 by 320, it happened in all six seasons tried. It didn't at 320 by 568.

### For the owner to decide

- **A seal can be lost as it lands.** Nothing marks a gold-ringed plate as barely a pancake, and the
  hint says to call the party in. Following the hint through seasons 1 to 150 lost 310 resting seals.
  All had red tags, but 73 were lost within half a second of arriving, too soon for a tag to help.
- **A red tag doesn't mean that there's nowhere to go.** That's README.md's open question. The other
  way round held up: of 656 resting seals lost in 450 seasons, none had an amber tag. Two had no
  warning on their tags, and their plates cracked and snapped.
- **Reading the briefing changes a level,** as README.md says. After waits of 1 to 30 s, the model
  players always won The Great Sheet, but got its three stars only 16 times.
- **A double click does two things.** On "Season" or "Play", the second click lands on the sea and
  begins the game, so the briefing is skipped, with its number and best score. On "Call them in", it
  calls in two of a season's parties if both have places.

### What else was tried

- Seasons 1 to 150 with three players, looking for runaway plates and covered seals. No seal's plate
  lay over another's center, and a larger plate covered one for half a second at most.
- Four parties of each of the 9,999 seasons, and all eight levels after waits of up to five minutes.
- Keys held through a dialog or a verdict, a mouse let go over the panel, two fingers, a canceled
  touch, odd season numbers, and windows down to 100 by 100.
- Two tabs saving stars and scores, a worse result after a better one, and storage that's full or
  blocked. Nothing saved was lost, and the page said so when storage was full.
- Three slips, made in a copy, left all 151 claims proved: offering a party plates that don't exist,
  snapping a plate with no crack first, and naming the wrong seal in the hint's warning.

Nobody listened to the sound, and only Chromium was tried.

## 2027-01-09, second review, at 1d57fe4

This one looked where the first didn't. It found three small bugs, all in the controls and the
layout, and saw each on the built page in Chromium. It found none in the rules. The code is the same
as at the first review, so those bugs are still open too.

### Bugs, worst first

1. **A second finger's tap on "Call them in" is lost if the first finger lifts before it.**
   - Input: on a touch screen of 390 by 844, begin First Ice, and hold the swell with one finger
     until "Call them in" turns gold. Put a second finger on that button, lift the first, and lift
     the second 0.05 s later, as when rolling from one thumb to the other.
   - Right: the seals come. README.md says that a second finger can call them in, and the button was
     gold throughout.
   - Seen: nothing happens, and the clock runs on until the button is tapped again. It's the same
     whether the first finger held the button or the sea. If the second lifts first, they come.

2. **Once a star has been won, the title screen doesn't fit a small phone held sideways.**
   - Input: win First Ice, and reload in a window of 568 by 320.
   - Right: it all shows, as it does before any star is won. README.md says that the controls fit
     windows from 320 by 568 up, either way round.
   - Seen: the buttons take three rows, and "How to play" runs 7 pixels off the bottom, though it can
     still be pressed. The game's name and "2 of 24 stars" are wholly off the screen. At 568 by 481,
     those two lose 9 pixels each. It fits at 640 by 360.

3. **In a small window, the toolbar covers a seal that's on thin ice.**
   - Input: follow the hint in season 8, as the page shows it, at 640 by 500, and look at 50 s.
   - Right: every red or amber tag can be read, since the panel lists no resting seals there.
   - Seen: the pup at the top is under the toolbar, and so is most of its red "!! 32 s". Only the "!!"
     sticks out. The middle of a warning's tag is under the toolbar for 19 s of that game, and for
     10 s at 667 by 481.
   - It's like the first review's third bug, but with the toolbar in place of the hint. Of seasons 1
     to 8, it happened in 7 and 8, and in none at 800 by 600.

### For the owner to decide

- **The page never tells of the ice limit,** and the hint asks for growth while there is none. Follow
  the hint in season 96, as difficulty.tests does. From 103 s to 115 s it says "Let the calm grow and
  join the ice", and no free plate gains a kilo or joins. A party arrives in that time, with no plate
  large enough for its hooded seal. A stall of over 6 s came in 2 of seasons 1 to 120.
- **A second finger can't back out of "Call them in".** While the first holds the swell, sliding the
  second far off the button and lifting it there still calls the party in.
- **Shortcuts go by the letter.** On a Russian layout, the P key doesn't pause. Caps Lock does no harm.

### What else was tried

- 320 games of the levels in random rhythms, from flutters to holds of 20 s, an hour's wait at each
  level's briefing, and seasons 9,840 to 9,999 with an erratic player. Nothing panicked.
- The same presses on the page and in the rules alone gave the same party and score, in season 96 at
  5 and 60 frames a second, and in season 20 at 5.
- Four minutes on the real clock, with sound on. Memory stayed near 5 MB, and sounds didn't pile up.
- Quick presses of P, Enter held through Tab and dialogs, both mouse buttons at once, and the focus
  after a pause or a restart. The swell never stuck.
- The title, a season's briefing and result, and two verdicts, in 17 windows with touch and with a
  mouse. Also a season in forced colors.
- Saved stars and scores that were cut short or out of range. The page starts afresh without saying
  so, and keeps the damaged text under another key. Stars for an unknown level are kept.

Touches were emulated, nobody listened to the sound, and only Chromium was tried.
