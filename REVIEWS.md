# Reviews

## 2027-01-09, of 359a9e7

I drove the built site in Chromium, with real clicks and keys.

- **The rules and figures.** I compared 150 generated days with a model that I wrote in JavaScript. They had all four settings, odd costs, overlapping spells and windows past midnight. The four figures, the time asleep, the table of chores, 6,243 sleep cards, 74 suggestions, and 45 proposals that were applied and undone all agreed.
- **Input and saving.** I tried odd names and numbers, half-typed times, double clicks, two tabs, full storage, replacing a day and getting it back, and files that were cut short, doubled or deeply nested.
- **Size.** With 16 chores due every minute and 2,000 spells, loading, a step and an edit each took under a second. I didn't time the largest search again.

### Bugs, worst first

**1. A chore is counted twice if another tab renames it while its form is open.**

- *Input:* Open the commuter's day in two tabs. In the first, open "Edit Fetch deliveries". In the second, rename that chore "Fetch books", and save. In the first, change only "Energy a run" to 700, and save.
- *Right:* Nine chores, with "Fetch books" at 700 mJ, for 613.3 J and 32.6 days, since README.md says that a form saves just the fields that you changed. A refusal that says why would also do.
- *Seen:* Ten chores, with both "Fetch books" at 600 mJ and "Fetch deliveries" at 700 mJ, for 627.7 J and 31.8 days. There's no warning. Saving with nothing changed adds the copy too, for 625.3 J. Pressing Delete instead closes the form, deletes nothing and says nothing.

**2. A double click on the "Page turns" lane adds a second page turn, about an hour from the first.**

- *Input:* Open the commuter's day, 1,400 px wide. Double-click the lane at 08:39, near its right end, without moving the mouse.
- *Right:* One page turn, at 08:39, which is the only time that was pointed at. A double click on the form's Add adds just one spell.
- *Seen:* Page turns at 08:39 and 09:46, with 150 ms between the clicks. The second was at 09:32 with 80 ms, and at 09:58 with 250 ms. Both are saved, and count in the figures.

**3. The sleep states' costs can't be read in a narrow window.**

- *Input:* Press "Edit costs" on the commuter's day, 360 px wide.
- *Right:* Each field shows its number, such as 30000 and 1500, so that it can be checked.
- *Seen:* Every power and round trip but Idle's 0 shows only its first digit, as "3…" or "1..".

**4. "Clear the limits" leaves a half-typed time, which then blocks Save.**

- *Input:* Open "Edit Cover clock", and type only the hour, 01, in "Earliest first due". Press "Clear the limits", and then Save.
- *Right:* All three limits are blank, as the button says, and the form saves.
- *Seen:* The field still has its 01, and the browser refuses the form as incomplete until that's deleted by hand.

### For the owner to decide

README.md names each of these but the last. All use the examples' costs.

- **Should Suspend hold in a gap that's too short to repay it?** The page keeps SPEC.md's rule over the ticket's, and uses Doze there. On the commuter's day that hides little, 610.9 J against 613.6 J. But with only 300 pages, 20 s apart, the page shows 265.9 J and 75.1 days, where firmware that always suspended would take 334.7 J and last 59.7 days.
- **Should the search offer a saving that comes only from planning the day alone?** Take two daily radio chores that cost 0 mJ: one at 00:05 that can't be late, and one at 23:50 that may be 30 minutes late and first due at any time. The page suggests 23:50 → 00:05, to save 4.25 J and go from 438.3 to 483.3 days. A device that runs every day already serves both at 00:05, so it would gain nothing. The 1.5 J threshold doesn't catch this.
- **Should a timer be allowed just to share the radio?** README.md's example gives 48 radio starts and 310.6 J. Adding an hourly chore at :15 that does nothing gives 24 and 256.6 J.
- **Should a spell that adds no page turn be accepted?** On Idle, take two spells of two pages, 600 s apart, from 12:00 and 12:30. A third of two pages, 1,200 s apart, from 12:10 is refused, and the day stays at 76.8 J. With all three it takes 110.8 J, so the refusal is no longer harmless.
- **Should a file with an unknown field be refused?** One that was edited by hand to say `needsRadio` for `needs_radio` opens with no warning, and its hourly chore loses the radio. That day shows 261.0 days in place of 115.8.

## 2027-01-09, a second look, of 08a1ead

I drove the released site in Chromium, and looked where the review above didn't. The code is the same, so its four bugs stand. I found no wrong figure or panic.

- **Stepping and drawing.** On 80 generated days, I compared 2,960 steps with a model that I wrote in JavaScript, some of them after edits and Undo. The cards "Find the deadline" and "Gather the chores", the windows' places and tooltips, the day's strip, and the slack chart's caption and offers all agreed.
- **A search that's disturbed.** I restarted it, stopped it, edited the day under it, left the page and came back, and made its worker load slowly or not at all. I also applied a suggestion from the table's second page. All were right.
- **Its time.** With the widest limits, the commuter's day took under a second. With seven more daily chores it took 3 s, and 27 s for a target of seven steps. A day like README.md's largest took 39 s.
- **Saving.** I tried storage that's blocked, storage that's damaged twice, 121 Undos, and a file of 2,000 spells that was saved and opened again. A tab that still runs the version before the ticket can't overwrite the setting.
- **Using it.** I tried the keys in fields and dialogs, editing during Play, long names, dark mode, and a phone's size with emulated touch. I tried no real phone, and no other browser.

### Bugs, worst first

**5. Scrolling by touch changes a chore's slack, if the swipe starts on the slider.**

- *Input:* Open the commuter's day at 375 by 667 px, with touch. Put a finger on the track under "Loosen a timer", three quarters of the way along, and swipe straight up.
- *Right:* The page scrolls, and the day stays at 610.9 J and 32.7 days, since no edit was meant.
- *Seen:* The page scrolls, and Battery gauge's slack goes from 2 to 8 minutes, for 542.0 J and 36.9 days. That's saved, and is still there after a reload, when it can't be undone. The figures and Undo are over two screens above, so it's easy to miss. A swipe from near the left end gives 1 minute and 31.7 days. A bare slider in Chromium moves in the same way, but this one spans most of the screen and saves at once.

**6. When the timeline is zoomed out, a spell of reading shows no sleep, and only its last page turn.**

- *Input:* Open the commuter's day 375 px wide, and press "3 h" or "9 h". Or, 1,400 px wide, take one hourly chore and 300 pages, 20 s apart, from 08:00, and press "9 h".
- *Right:* The sleep lane has Doze's color through the spell, as the day's strip above it does, and the "Page turns" lane is marked all along it. SPEC.md has the page show how deeply the device sleeps, and the ticket has the timeline follow the setting.
- *Seen:* The sleep lane is blank, or all but blank, for the whole spell, which is 1 h 40 min in the second case. The "Page turns" lane has one dot at its end, after a faint smear. The figures and the cards are right.

### For the owner to decide

Each of these lost a day in which I'd added a chore.

- **Should the question "Replace your day" warn about other tabs?** It says that Undo brings the day back "until this tab is closed or reloaded". Replace the day with an example, and then move the slider once in a second tab. The day is gone from both tabs, though the first is still open and its toast still says "Undo brings back the day you had". README.md names this limit, but the page doesn't.
- **Should a download that was canceled count as a copy?** Press "Save this day to a file", have the browser cancel the download, and open an example. The page replaces the only copy without asking, though README.md says that it asks, and after a reload it's gone. A page isn't told how a download ends, so this may have to be a stated limit.

The first review's question on a timer that only shares the radio was settled as built, by the ticket in 3506023.
