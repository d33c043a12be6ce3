# Reviews

## 2027-01-09, at f79b615

**Tried, in the built page in Chromium,** with keys, a mouse and fingers, in windows from 320 to 1280 pixels wide: blasts, pauses, replays, practice, two tabs, full storage, leaving just after the line, and a ten-minute parade. In a wild parade with blasts, 80 jumps of the replay each gave the very picture that was played, and practice with the same calls ended the same and saved nothing.

**Tried, on the rules alone:** 800 wild parades with blasts, and 24 with one turn held for minutes. None panicked or got stuck for good. No hauler was seen indoors in the 800.

Nothing was found that loses a record or breaks a proved rule.

### Bugs, worst first

1. **On a small phone on its side, the wagon is hidden.**
   - Input: a touch screen of 740 × 360 or 667 × 375. Start Miller's Lane, hold Pull for a second, and wait until 0:26.
   - Right: the wagon can be seen, as it can at 844 × 390 or upright. The game is to guide it past the walls.
   - Seen: the gauges, the buttons and the advice cover all of it but the top of the spire and a few slivers. Its body and the gap to the wall can't be seen, even at 0:45 as it's about to scrape. A replay's bar covers it too.
2. **Pause and Mute do nothing while a finger holds a call.**
   - Input: an upright phone, 390 × 760. Hold Pull with one finger, and tap Pause or Mute with another.
   - Right: the parade pauses, or the sound is switched. A finger is on a call for much of a parade, a phone has no Escape, and Trumpet takes the same tap.
   - Seen: both taps are ignored, and the clock runs on. Pause works once Pull is let go.
3. **Escape doesn't pause while a tooltip is showing.**
   - Input: in a parade, click Mute and leave the mouse there. Hold ↑ for a second or two, and press Escape.
   - Right: it pauses, since README.md says "Escape pauses".
   - Seen: the parade goes on, with no pause menu.
4. **The ghost strays further than the 15 cm that README.md gave.** No player is likely to see this.
   - Input: on The Market Round, hold Pull all the way home, and compare the ghost with its parade at each tick.
   - Right: within 15 cm.
   - Seen, on the rules alone: 17 cm at 1:04. It was over 15 cm in 81 of the 800 wild parades, and 33 cm at worst. README.md now gives both figures.

### For the owner to decide

- **Should a blast be spent when it can gain almost nothing?** README.md says that a trumpeted call waits behind an earlier one, but not how easily that happens. Fingers seldom change two keys in the same sixtieth of a second, so the game hears a brief call in between, which the blast can't pass.
  - Hold ↑ for six seconds, let go, press ↓ 0.05 s later, and press Space half a second after that. Ease reaches the far end in 4.13 s, where it takes 4.17 s with no blast, and a blast is gone. With no gap between the keys it takes 2.33 s.
  - Pressing ↑ and then ← 0.05 s apart gives the same figures. These are the late calls that the trumpet is for, and the title promises that it "doubles a call's speed".
- **Should one mouse be able to trumpet Pull or a turn?** Reaching Trumpet means letting go of the call's button, so the blast is spent on Steady.
- **Should a key that's held all through a pause still count?** Hold ↑, and press Escape twice. The call is then Steady, until ↑ repeats or is pressed again. README.md doesn't say that a pause lets go of the keys.
- **Should a tap on the dimmed Trumpet end a pause?** It does, since it's outside the menu. It costs no blast, but README.md says that a press in a pause does nothing.
- **Should a ghost that's just behind be drawn over the wagon?** Race the ghost of one second's Pull on Miller's Lane, and hold Pull. At 0:07 most of your own wagon is gray.

## 2027-01-09, a second review, at 0fcd6cb

This one looked where the first didn't. The code hasn't changed since, so the first review's bugs still stand.

**Tried, in the built page in Chromium:** obeying the advice, measuring the sound, the results' map, taps as one screen gives way to another, and Chapel Hill's picture at its corners and gate. Also tablets, windows up to 3440 pixels wide, large text, reduced motion, 30 to 240 frames a second, blocked storage, and pausing after the line to watch and take the ropes. Most runs stepped the page's frames by hand, and bugs 1 and 4 were seen on the real clock.

**Tried, on the rules alone:** 14 beginners who follow the advice, up to 1.5 s late, and 150 sloppy parades. The 150 all got home, with no marshal's stop over six seconds and the wagon never seen more than 8 cm into a wall.

Nothing was found that panics, loses a record or breaks a proved rule.

### Bugs, worst first

1. **On a phone, a late tap on a call throws the results away.**
   - Input: a touch screen of 390 × 760. On Miller's Lane, hold Pull for a second and let the wagon get home. As it rolls on past the line, with the call buttons still showing, keep tapping Pull every 0.7 s or so.
   - Right: the map stays, since SPEC.md says that the parade ends with it, and the tap was meant as a call.
   - Seen: the results came up with "Choose a route" where Pull had been, and the next tap went to the title, less than a second later. Tapping Ease does the same, and Left, Right or Trumpet starts The Market Round. The record is kept, but the map, the streets' times and the replay can't be got back.
2. **On Miller's Lane, a beginner who follows the advice can be left standing still.**
   - Input: hold ↑ from the start, through "They're tiring". Then do as told: add → from 0:24 to 0:30.5, and at 0:31, on "Hold ↓ Ease to rest them", change ↑ for ↓. At "Hold ← Left now", about four seconds later, add ←.
   - Right: the advice gets them moving again. README.md says that on this route "you're told when to call", and that slack ropes can't turn the wagon.
   - Seen: the wagon stops by 0:43, and their arms are at 100% by 0:47. At 2:51 it still says "Hold ← Left now", with Left held. Nothing says to let go of Ease, though doing so sets it off.
3. **A pin on the map can hide another scrape.**
   - Input: on Chapel Hill, hold Pull for the first second and then nothing. It gets home in 3:50, with nine scrapes.
   - Right: all nine places can be seen, on "a map of every scrape".
   - Seen: eight dots. Pin 6 stands in the street, over the wagon's track and the whole of scrape 4's dot. Pin 5's line runs under pin 4, so scrape 5's dot looks like 4's. Of the 150 sloppy parades, two had a scrape's dot under a pin, and one had a marshal's stop under one.
4. **The sound goes on for nearly three seconds after Mute, and into a replay.**
   - Input: hold ↑ for four seconds, let go, and click Mute 0.2 s later. Or give a call, and at once click Pause and "Watch it back".
   - Right: silence. README.md says of a replay that "It's silent".
   - Seen, by measuring the page's output: the call's three echoes still play in both cases, as loud as ever. The first is a third as loud as the call.
5. **With large text on a phone, the replay's bar runs off the screen.**
   - Input: 390 × 760, with the browser's font size at 22 pixels instead of 16. Pause a parade, and watch it back.
   - Right: the whole timeline and its buttons are on the screen, or can be scrolled to.
   - Seen: the end of the timeline and a third of "Leave" are off the right edge.

### For the owner to decide

- **Should a double click on "Watch it back" move the replay?** On the results at 1280 × 720 or 390 × 760, the timeline comes up under that button. The second click or tap lands on it, so a replay of 2:03 opened at 1:12 or 1:32, where README.md says that it plays from the start.
