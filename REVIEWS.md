# Reviews

## 2027-01-08, at ffb5d74

**No bug found.**

### What I tried

- 300 random weeks of 10 to 200 changes, and 4,800 days that each begin with one fault, pair of faults or override.
  I looked for panics, short runs of mist, wet leaves with no flag, and guesses with sound sensors.
- In Chromium: double clicks, Enter and Escape twice, odd override lengths, changing an earlier minute, reloading
  while the mist is finishing, two tabs, leaving the page and coming back, and the week's last minute.
- The charts' readout, the journal's search and pages, sorting the scores, a phone's screen, and a week with 2,000
  changes, which takes half a second to drag through. With full storage, the page says that it couldn't save.

### Gaps for the owner to decide

Each follows from a rule that README.md gives, so none is a bug, but each could hurt a grower. The worst is first.
The steps start from a fresh week.

1. **A vote that keeps splitting still runs the pump in bursts of a minute.** Freeze the lettuce's sensor C. On
   Saturday the week freezes A too, and from 16:15 to 18:23 the mist makes 28 runs of under 15 minutes, 15 of them
   of one minute, as at 17:50. That's harder on the pump than the ticket's jam was. Each guess ends a run, and the
   next may start a minute later. Should the mist wait after a guess?
2. **Two drifting sensors can spoil a crop with no flag and no alarm.** On Tuesday at 21:00, make the cucumbers'
   sensor B drift, just as the week does to C. The sound A is voted out. From 01:51 to 08:59 on Wednesday the leaves
   are wet. At 06:00 the bay is truly at 11.9 °C and 100%, against a low limit of 16 °C, and the page says "No dew" and
   "No bay has an alarm". The mold ends at 22.5%, against 4.1% left alone. Should a sensor that stays out raise an alarm?
3. **Wet leaves can stay unflagged just after such a pair is repaired.** It happened in 2 of the 150 random weeks that
   broke sensors, for 2 and 9 minutes, with two sensors sound again. In the first, the least run went on misting the
   wet leaves at 20%. It didn't happen at any other time with two sound sensors.
4. **Mist that comes on as an override ends can be a short run.** Jam the tomatoes' vent on Thursday at 12:00, and on
   Friday at 09:30 override their mist to off for 15 minutes. The pump starts at 09:45, and stops at 09:54.
5. **Start over doesn't ask again about another tab's change.** Jam a vent, and press Start over. While the question is
   open, freeze a sensor in a second tab. "Start fresh" drops both, though dropping later changes would ask again.

## 2027-01-08, a second review, at 536284a

**One bug found.** It takes two windows, and a slow machine or very quick clicks.

### The bug: a change that one tab has saved is lost, up to 1.5 seconds later

**Input.** Open a fresh week in two windows, and choose the seedlings in both. Leave the first at Monday 11:00, and drag
the second to Sunday 23:00. Slow the second's CPU four times, as DevTools does to stand for a slow device. In the first,
press Freeze on sensor A, and 0.4 seconds later Jam vent. Both are now saved. After another 0.4 seconds, press Jam vent
in the second.

**The right answer** is a week with all three changes. README.md says that tabs share the grower's changes, and rule 11
lets one be lost only "if two tabs save within a few milliseconds". The last change is also the latest in the week, so
it has nothing to drop.

**What the page did.** Monday's jam is gone from the save and from the first window, and a reload doesn't bring it back.
Neither window asks or says anything. These runs are of the released page in Chromium, with mouse events. The rows
with five changes first freeze A, make it drift, freeze C and repair A, and then jam the vent.

| Second window's CPU | Changes in the first window | Wait before the second's click | Jam lost |
|-|-|-|-|
| full speed | 2, 40 ms apart | 50 ms | 4 of 4 |
| full speed | 2, 60 ms apart | 90 ms | 2 of 4 |
| full speed | 2, 100 ms apart | 110 or 160 ms | 0 of 10 |
| 4 times slower | 2, 0.3 or 0.4 s apart | 0.4 s | 10 of 10 |
| 4 times slower | 5, 0.5 s apart | 1 s | 2 of 4 |
| 6 times slower | 2, 0.5 s apart | 0.6 s | 5 of 5 |
| 6 times slower | 5, 0.7 s apart | 1.5 s | 1 of 4 |

### What else I tried

All but the last of these were on the released page in Chromium.

- Six random weeks, each with 106 to 143 changes to one bay, and acknowledgments at random. At every minute I compared
  what the page showed with a separate model written from README.md: the vote, the belief, guessing, the flag, overrides,
  jams, the wind lock, the least run and that bay's alarms. They always matched, as did the timeline's marks and a reload.
- The journal's filters, and going back from its last page or with a filter on. Each of the things to try.
- Touch, a phone 320 pixels wide with nine alarms, a phone on its side, dark mode and forced colors. Holding Enter on
  Acknowledge and Start over, and double-clicking or double-tapping the first of two alarms.
- Blocked storage, and a tab that the browser had frozen. Play keeps its speed with the week's charts showing, and
  memory stays at 137 MB over twelve fresh starts.
- Whether a vent that says it's drying or cooling is doing so, in a week left alone.

### More gaps for the owner to decide

6. **On a short screen, an alarm can ring out of sight.** At 740 by 340 pixels, press Play on Thursday at 12:30, and scroll
   to the tomatoes' devices. At 13:11 Play pauses and the panel turns to the lettuce, but the banner, the clock and the bay's
   name have all scrolled away. The next Jam or Freeze goes to the lettuce. Should the banner stay in sight there too?
7. **"Beat the controller" starts with mold already there.** It says "Mold is three hours away. Can you stop it?", which is
   true of the cucumbers. But the lettuce has had mold since 10:32, and is at 1.6%, so the ending can't reach 0%.
8. **The vents let warmer air in while they say that they're cooling.** Left alone, the lettuce's do for 214 minutes.
   On Saturday at 18:27 they're at 80%, "venting toward 18.5 °C", with 21.9 °C inside and 23.2 °C outside.
9. **With forced colors, as in a high contrast theme, the timeline shows neither its needle nor its alarm marks.**
