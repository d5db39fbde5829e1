# Reviews

## 2027-01-09, of 359a9e7

I drove the built site in Chromium, with real clicks and keys.

- **The rules and figures.** I compared 150 generated days with a model that I wrote in JavaScript. They had all four settings, odd costs, overlapping spells and windows past midnight. The four figures, the time asleep, the table of chores, 6,243 sleep cards, 74 suggestions, and 45 proposals that were applied and undone all agreed.
- **Input and saving.** I tried odd names and numbers, half-typed times, double clicks, two tabs, full storage, replacing a day and getting it back, and files that were cut short, doubled or deeply nested.
- **Size.** With 16 chores due every minute and 2,000 spells, loading, a step and an edit each took under a second. I didn't time the largest search again.

### Bugs, worst first

**1. A chore is counted twice if another tab renames it while its form is open.**

- *Input:* Open the commuter's day in two tabs. In the first, open "Edit Fetch deliveries". In the second, rename that chore "Fetch books", and save. In the first, change only "Energy a run" to 700, and save.
- *Right:* Nine chores, with "Fetch books" at 700 mJ, for 613.3 J and 32.6 days, since README.md says that a form saves just the fields that you changed. A refusal that says why would also do.
- *Seen:* Ten chores, with both "Fetch books" at 600 mJ and "Fetch deliveries" at 700 mJ, for 627.7 J and 31.8 days. There's no warning. Saving with nothing changed adds the copy too, for 625.3 J. Pressing Delete instead closes the form, deletes nothing and says nothing.

**2. A double click on the "Page turns" lane adds a second page turn, about an hour from the first.**

- *Input:* Open the commuter's day, 1,400 px wide. Double-click the lane at 08:39, near its right end, without moving the mouse.
- *Right:* One page turn, at 08:39, which is the only time that was pointed at. A double click on the form's Add adds just one spell.
- *Seen:* Page turns at 08:39 and 09:46, with 150 ms between the clicks. The second was at 09:32 with 80 ms, and at 09:58 with 250 ms. Both are saved, and count in the figures.

**3. The sleep states' costs can't be read in a narrow window.**

- *Input:* Press "Edit costs" on the commuter's day, 360 px wide.
- *Right:* Each field shows its number, such as 30000 and 1500, so that it can be checked.
- *Seen:* Every power and round trip but Idle's 0 shows only its first digit, as "3…" or "1..".

**4. "Clear the limits" leaves a half-typed time, which then blocks Save.**

- *Input:* Open "Edit Cover clock", and type only the hour, 01, in "Earliest first due". Press "Clear the limits", and then Save.
- *Right:* All three limits are blank, as the button says, and the form saves.
- *Seen:* The field still has its 01, and the browser refuses the form as incomplete until that's deleted by hand.

### For the owner to decide

README.md names each of these but the last. All use the examples' costs.

- **Should Suspend hold in a gap that's too short to repay it?** The page keeps SPEC.md's rule over the ticket's, and uses Doze there. On the commuter's day that hides little, 610.9 J against 613.6 J. But with only 300 pages, 20 s apart, the page shows 265.9 J and 75.1 days, where firmware that always suspended would take 334.7 J and last 59.7 days.
- **Should the search offer a saving that comes only from planning the day alone?** Take two daily radio chores that cost 0 mJ: one at 00:05 that can't be late, and one at 23:50 that may be 30 minutes late and first due at any time. The page suggests 23:50 → 00:05, to save 4.25 J and go from 438.3 to 483.3 days. A device that runs every day already serves both at 00:05, so it would gain nothing. The 1.5 J threshold doesn't catch this.
- **Should a timer be allowed just to share the radio?** README.md's example gives 48 radio starts and 310.6 J. Adding an hourly chore at :15 that does nothing gives 24 and 256.6 J.
- **Should a spell that adds no page turn be accepted?** On Idle, take two spells of two pages, 600 s apart, from 12:00 and 12:30. A third of two pages, 1,200 s apart, from 12:10 is refused, and the day stays at 76.8 J. With all three it takes 110.8 J, so the refusal is no longer harmless.
- **Should a file with an unknown field be refused?** One that was edited by hand to say `needsRadio` for `needs_radio` opens with no warning, and its hourly chore loses the radio. That day shows 261.0 days in place of 115.8.
