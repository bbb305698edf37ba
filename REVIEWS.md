# Reviews

## 2027-01-08, at ffb5d74

**No bug found.**

### What I tried

- 300 random weeks of 10 to 200 changes, and 4,800 days that each begin with one fault, pair of faults or override.
  I looked for panics, short runs of mist, wet leaves with no flag, and guesses with sound sensors.
- In Chromium: double clicks, Enter and Escape twice, odd override lengths, changing an earlier minute, reloading
  while the mist is finishing, two tabs, leaving the page and coming back, and the week's last minute.
- The charts' readout, the journal's search and pages, sorting the scores, a phone's screen, and a week with 2,000
  changes, which takes half a second to drag through. With full storage, the page says that it couldn't save.

### Gaps for the owner to decide

Each follows from a rule that README.md gives, so none is a bug, but each could hurt a grower. The worst is first.
The steps start from a fresh week.

1. **A vote that keeps splitting still runs the pump in bursts of a minute.** Freeze the lettuce's sensor C. On
   Saturday the week freezes A too, and from 16:15 to 18:23 the mist makes 28 runs of under 15 minutes, 15 of them
   of one minute, as at 17:50. That's harder on the pump than the ticket's jam was. Each guess ends a run, and the
   next may start a minute later. Should the mist wait after a guess?
2. **Two drifting sensors can spoil a crop with no flag and no alarm.** On Tuesday at 21:00, make the cucumbers'
   sensor B drift, just as the week does to C. The sound A is voted out. From 01:51 to 08:59 on Wednesday the leaves
   are wet. At 06:00 the bay is truly at 11.9 °C and 100%, against a low limit of 16 °C, and the page says "No dew" and
   "No bay has an alarm". The mold ends at 22.5%, against 4.1% left alone. Should a sensor that stays out raise an alarm?
3. **Wet leaves can stay unflagged just after such a pair is repaired.** It happened in 2 of the 150 random weeks that
   broke sensors, for 2 and 9 minutes, with two sensors sound again. In the first, the least run went on misting the
   wet leaves at 20%. It didn't happen at any other time with two sound sensors.
4. **Mist that comes on as an override ends can be a short run.** Jam the tomatoes' vent on Thursday at 12:00, and on
   Friday at 09:30 override their mist to off for 15 minutes. The pump starts at 09:45, and stops at 09:54.
5. **Start over doesn't ask again about another tab's change.** Jam a vent, and press Start over. While the question is
   open, freeze a sensor in a second tab. "Start fresh" drops both, though dropping later changes would ask again.
