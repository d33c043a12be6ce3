# Reviews

## 2027-01-09, at f79b615

**Tried, in the built page in Chromium,** with keys, a mouse and fingers, in windows from 320 to 1280 pixels wide: blasts, pauses, replays, practice, two tabs, full storage, leaving just after the line, and a ten-minute parade. In a wild parade with blasts, 80 jumps of the replay each gave the very picture that was played, and practice with the same calls ended the same and saved nothing.

**Tried, on the rules alone:** 800 wild parades with blasts, and 24 with one turn held for minutes. None panicked or got stuck for good. No hauler was seen indoors in the 800.

Nothing was found that loses a record or breaks a proved rule.

### Bugs, worst first

1. **On a small phone on its side, the wagon is hidden.**
   - Input: a touch screen of 740 × 360 or 667 × 375. Start Miller's Lane, hold Pull for a second, and wait until 0:26.
   - Right: the wagon can be seen, as it can at 844 × 390 or upright. The game is to guide it past the walls.
   - Seen: the gauges, the buttons and the advice cover all of it but the top of the spire and a few slivers. Its body and the gap to the wall can't be seen, even at 0:45 as it's about to scrape. A replay's bar covers it too.
2. **Pause and Mute do nothing while a finger holds a call.**
   - Input: an upright phone, 390 × 760. Hold Pull with one finger, and tap Pause or Mute with another.
   - Right: the parade pauses, or the sound is switched. A finger is on a call for much of a parade, a phone has no Escape, and Trumpet takes the same tap.
   - Seen: both taps are ignored, and the clock runs on. Pause works once Pull is let go.
3. **Escape doesn't pause while a tooltip is showing.**
   - Input: in a parade, click Mute and leave the mouse there. Hold ↑ for a second or two, and press Escape.
   - Right: it pauses, since README.md says "Escape pauses".
   - Seen: the parade goes on, with no pause menu.
4. **The ghost strays further than the 15 cm that README.md gave.** No player is likely to see this.
   - Input: on The Market Round, hold Pull all the way home, and compare the ghost with its parade at each tick.
   - Right: within 15 cm.
   - Seen, on the rules alone: 17 cm at 1:04. It was over 15 cm in 81 of the 800 wild parades, and 33 cm at worst. README.md now gives both figures.

### For the owner to decide

- **Should a blast be spent when it can gain almost nothing?** README.md says that a trumpeted call waits behind an earlier one, but not how easily that happens. Fingers seldom change two keys in the same sixtieth of a second, so the game hears a brief call in between, which the blast can't pass.
  - Hold ↑ for six seconds, let go, press ↓ 0.05 s later, and press Space half a second after that. Ease reaches the far end in 4.13 s, where it takes 4.17 s with no blast, and a blast is gone. With no gap between the keys it takes 2.33 s.
  - Pressing ↑ and then ← 0.05 s apart gives the same figures. These are the late calls that the trumpet is for, and the title promises that it "doubles a call's speed".
- **Should one mouse be able to trumpet Pull or a turn?** Reaching Trumpet means letting go of the call's button, so the blast is spent on Steady.
- **Should a key that's held all through a pause still count?** Hold ↑, and press Escape twice. The call is then Steady, until ↑ repeats or is pressed again. README.md doesn't say that a pause lets go of the keys.
- **Should a tap on the dimmed Trumpet end a pause?** It does, since it's outside the menu. It costs no blast, but README.md says that a press in a pause does nothing.
- **Should a ghost that's just behind be drawn over the wagon?** Race the ghost of one second's Pull on Miller's Lane, and hold Pull. At 0:07 most of your own wagon is gray.
