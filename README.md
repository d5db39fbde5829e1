# Sharing an e-reader's wakeups

An e-reader spends much of its battery on waking up for small background jobs. If those jobs can wait a little, several can share one wakeup, and the device sleeps longer and more deeply. This page is for the engineers who tune that. It plans one day, shows why the device wakes each time, and finds the changes that make the battery last longer. It runs in the browser, with no server.

- A **chore** is a recurring job, such as reading the battery gauge. It's first due at some time of day, and then once every period until midnight. It may need the radio, which is costly to start.
- A chore's **slack** is how late it may start.
- Each time that a chore is due, it has a **window**, which runs from then until its slack is used up. The window's end is its **deadline**.
- A **wakeup** is a moment when the device is awake. Either the reader has turned a page, or a **timer** has gone off for a deadline.
- A **spell of reading** is a run of page turns at a steady pace, such as 24 pages, 55 seconds apart.
- A **gap** is the time between two wakeups. The device spends it at one **depth** of sleep, which is Idle, Doze, Suspend or Hibernate. A deeper sleep draws less power, but its **round trip**, the energy to enter and leave it, costs more.

## Try it

The page is written in Stet, and needs that and Node 22.15 or later. Run this in the project's folder, and open http://127.0.0.1:8080.

    stet run --watch

The page opens at 07:18 on "A commuter's day". If you've used it before, choose that day under "Examples". The figures at the top are 204 timer wakeups, 39 radio starts, 610.9 J a day and 32.7 days of battery life.

1. **Step to a wakeup.** Press "Next wakeup", which goes to 07:25, wakeup 68 of 278. The three cards below the timeline explain it. Fetch deliveries was due at 07:20 and may be 5 minutes late, so it forces this wakeup and starts the radio. Flush logs joins it. The next gap is 5 minutes, and Suspend is the cheapest sleep for that.
2. **Loosen a timer.** Press "Loosen Fetch deliveries…" on the first card. The chart in "Loosen a timer" shows how many timers the day needs at each slack, and the slider sets the slack. Press "10 min saves 23". The 07:25 wakeup is gone, and the day has 181 timers and 39 radio starts, takes 586.5 J and lasts 34.1 days.
3. **Reach a target life.** Under "Find more battery life", type 40 for "Target life (days)" and press "Propose steps". The page proposes two: raise Battery gauge's slack from 2 to 8 minutes, and then Fetch deliveries' from 10 to 28. Press "Apply the proposal". The day now has 114 timers and 32 radio starts, takes 480.8 J and lasts 41.6 days.

Press Undo twice to get the first day back. The examples' costs are plausible, but weren't measured on a device. To study your own, choose "A blank day", and use "Add a chore", "Add page turns" and "Edit costs". The table at the bottom then shows which chores cost the most wakeups. Press `?` for the keyboard's shortcuts.

## What is proved, and what is only tested

`stet prove` proves the following for any chores, reading and costs that can be entered. The numbers are those of the rules below.

- **The plan keeps rules 1 to 8.** Making it always ends, and never panics. More page turns, a wider window or a dropped chore never add a timer. Sleeping through a gap never costs more than idling, and a longer gap never gets a lighter sleep unless rule 4 holds it back.
- **The energy bill keeps rule 9,** and its total is the sum of its lines.
- **The table of chores** has each one's runs, and the timers and radio starts that are blamed on it, which add up to the day's. "Saved if dropped" is exactly how many fewer timers the day needs without it, and is never more than it forces.
- **The slack chart** has the fewest timers at every slack, and each depth's "Pays from" is exactly the shortest gap in which it beats every lighter one.
- **The search keeps rules 10 to 13.** The figures beside each change are those of the day that it would give, and each change lowers the energy.
- **An edit to one chore or spell changes no other,** and no cost. Editing a chore never adds one. Once its fields are valid, an edit is refused just when rules 14 to 16 say so.

The proofs cover the calculations for one day, and not the page around them. They take some of Stet's library on trust, and suppose that memory doesn't run out. The figures, the edits and the search are proved right whenever they return. That they never panic, and that a search ends, is only tested. A day from a file or from the browser's storage is checked against the limits on its size and its values each time that it's read.

Everything else is only tested. That includes the battery life that's shown, rounding and wording, the cards, the drawings, reading the forms, applying and stopping a search, Undo, saving, other tabs, double clicks and touch. The tests compare the plan, the bill and the table with [a simulated device](site/src/rules/device.tests) that shares no planning code, and the search with [a plain one](site/src/rules/search.tests), on generated days. [A script](test/timeline_pixels.mjs) compares pictures of the timeline with the plan. Stet's pages are experimental, and this one has been tried only in Chromium, with touch emulated.

## The rules

### The plan

Chores and wakeups take energy, but no time. A window includes both of its ends, and two page turns in the same second count as one wakeup.

1. **Each time that a chore is due, it runs exactly once, within its window.** It runs at the first wakeup there, or at the first radio start if it needs the radio.
2. **A timer goes off only when a deadline requires it,** which is when that window has no other wakeup in it. No other timers could serve the day with fewer wakeups. The only other wakeups are the page turns that were entered.
3. **A deeper sleep is chosen only when the gap repays its round trip,** compared with each lighter one. A gap gets the cheapest depth that rule 4 allows, and a tie goes to the lighter.
4. **"Sleep between pages" is the deepest sleep allowed during reading.** It's under "Edit costs". Automatic, which the examples have, allows any depth. With Idle, Doze or Suspend, the device takes that depth in each gap between pages that repays it, and otherwise the cheapest lighter one. The setting moves no wakeup, radio start or run, and changes no other gap.
5. **A gap is between pages if it lies within one spell,** from its first page turn to its last. So a timer during a spell makes two such gaps, and a spell of one page has none.
6. **The radio starts only at the last wakeup in the window of a chore that still needs it.** With the day's wakeups, it couldn't start fewer times.
7. **A timer is blamed on the most urgent chore that's waiting,** and a radio start on the most urgent that uses it. The earliest deadline is the most urgent, then the tightest window, and then the chore that was added first.
8. **Midnight isn't a deadline.** A chore that's due today may run at a time such as 24:10. Nothing carries in from yesterday.
9. **The bill charges once for each wakeup, radio start, run, page turn and round trip,** even after midnight. It charges for staying asleep only until midnight.

Battery life is the battery's energy divided by the day's, or "no limit" if the day takes none. Each of the four figures is shown with what it would be if no chore ran late, and a badge says how your last edit moved it. An edit plans the whole day again, and the timeline stays at the nearest wakeup. When rule 4 decides a gap, the card "Choose a sleep" says so, and names the cheapest depth if that's another. Until you choose a chore, the slider has the one that forces the most timers.

### The search

10. **The search changes only a chore's slack or its first-due time, within the limits in its form.** These are the most slack, and the earliest and latest first due, with ends included. It leaves a setting alone if its limit is blank, and never changes a chore's number of runs. It may tighten a slack too.
11. **A suggestion is the whole minute that saves the most energy for one setting,** with all else unchanged. A tie goes to the value nearest the present one, and then to the lower.
12. **A setting is listed, once, just when it can save more than Hibernate's round trip,** since where midnight falls can make that much difference. The list is ranked by energy saved, then with first-due times before slacks, and then by the chore that was added first.
13. **A proposal takes the top suggestion again and again,** until the unrounded life reaches the target or no suggestion is left. It says whether the target was already met, is reached or is missed. A missed target may still be possible with several changes at once.

The limits never bind an edit by hand. A search shows its progress, can be stopped, and leaves the page usable. The page shows one search's results at a time, and the day stays as it is until you apply them. Once the day changes, in this tab or another, they can't be applied, even if that change is undone.

### Editing

14. **A day has up to 16 chores, each with its own name.** A new name is refused if another chore has it, ignoring capitals.
15. **A form knows its chore by name.** If the day no longer has that name, because another tab renamed or deleted the chore, Save and Delete are refused. If another chore has the name by then, they act on that one.
16. **A spell has to end before midnight, and add at least one page turn.** A day's spells add up to at most 2,000 pages, counting those that coincide.

A form saves just the fields that you changed in it. If it's refused, it says why and keeps what you typed. A click outside it doesn't close it. Every number is a whole number, and every field but the search's limits has to be filled in.

| Field | What it takes |
|-|-|
| A chore's name | Up to 120 bytes, without the spaces at its ends. That's 120 plain letters, or 60 such as é. |
| Its period | 1 to 1,440 minutes |
| Its slack, and its most slack | 0 minutes or more, and less than its period |
| Its first due, and the earliest and latest | 00:00 to 23:59. The last two are given together and in order, or not at all. |
| A spell | 1 to 500 pages, 1 to 3,600 seconds apart |
| The energy of a run, a wakeup, a radio start, a page or a round trip | 0 to 1,000,000 mJ. Idle's round trip is 0, and each deeper one costs at least as much as the last. |
| A depth's power | 0 to 10,000,000 µW, and less at each deeper one |
| The battery | 1 to 1,000,000 mWh |
| A target life | 1 to 10,000 days |

Undo goes back up to 1,000 changes, until the page is reloaded or another tab changes the day. A run of moves of one chore's slider is one change, or none if it ends where it began. Applying a suggestion or a whole proposal is one too.

### The timeline, clicks and touch

- You can step with the buttons or the arrow keys, play the day, or go to a time by the strip or the timeline. The timeline opens at "1 h" in a window under 600 px wide, and otherwise at "3 h". Resizing doesn't change that.
- At every zoom it shows each page turn and each gap's depth. Where several depths share a pixel, it shows one of them. A time label that the edge would cut is left out.
- A click on the "Page turns" lane adds one page at the nearest minute, or just goes there if a page is turned then already.
- A double click on the timeline does what one click does, and one that closes a form doesn't work what was behind it. Two clicks or taps in one place within half a second are a double click there, as is anything that the browser counts as one. Quick presses of one button, such as "Next wakeup" or Undo, each count.
- By touch, a tap or a sideways drag sets the slack or moves along the strip. A swipe that scrolls the page does neither.

### Saving

- The browser keeps one day, which its tabs share. Each edit is made to the newest day, so it keeps what other tabs have done.
- If the stored day can't be read, the page says so, and the next change moves it to "day.unread" in the browser's storage. If the storage is full, the page goes on working with a day that isn't saved.
- A day can be saved to a file, and opened from one of up to 1,000,000 bytes. A file that's larger, or breaks a limit above, is refused and changes nothing. In a file, two names may differ only in capitals.
- A day that was saved without the search's limits opens with them blank, and one without "Sleep between pages" opens on Automatic.
- The page asks before an example or a file replaces your day. It doesn't ask if that day is an unchanged example, or is the one that this tab last opened from a file since it was loaded. A download never counts as a copy, since the page can't tell whether it was kept.

## Limits of the model

- **The day is planned alone,** so a window that crosses midnight can't join tomorrow's wakeups. Take an hourly chore that can't be late, and another at half past that may be 40 minutes late. They get 25 timers, where a device that ran every day would need 24. The search can likewise offer a saving that such a device already has, and a sleep across midnight has its whole round trip on today's bill, though only tomorrow repays it.
- **The fewest wakeups aren't always the least energy.** Rule 2 forbids a timer that only shares the radio. Take a half-hourly chore that can't be late, and hourly radio chores at :00 and :10 that may each be 20 minutes late. They get 48 radio starts, where an extra wakeup at :15 would leave 24.
- **Firmware that always suspends between pages would use more than the page shows,** because of rule 3. With the examples' costs, Suspend needs a gap of 1 min 2 s. A day of just 300 pages, 20 s apart, shows 265.9 J, where such firmware would take 334.7 J.
- **Sleep is chosen knowing when pages will be turned.** A real device has to guess, so the battery life is a little hopeful.

## Limits of the page

- **A search plans the whole day for every allowed value,** and a target takes one search for each step. In Chromium, the commuter's day took under half a second. Eight chores due every minute, eight daily ones with the widest limits and 2,000 pages took about 70 s.
- **The last saves can be lost.** A browser that's killed can lose a minute of them, and if two tabs save within milliseconds, one save may be lost.
- **At 360 px wide, the costs form** shows only the first digit of each depth's power and round trip.
- **A half-typed time stays after "Clear the limits",** and blocks Save until it's deleted by hand.
- **A file's unknown fields are ignored,** so a misspelled `needs_radio` opens with no warning, and its chore loses the radio.

## Working on the code

    stet test              # runs the tests, some in Chromium
    stet test --scripts    # checks the pictures too
    stet prove             # proves the claims
    stet release           # writes the site to site/dist

The code is in site/src.

- **rules/** has the plain functions and their claims, and its proofs/ has the longer lemmas. Start at [day.stet](site/src/rules/day.stet). Spec functions, harms.stet, search_harms.stet, the simulated device, its meter and the plain search restate the rules on purpose, so never merge them with the code that they check.
- **The files at the top** hold the page's state. bench.stet has the day and Undo, player.stet the place in the day, searcher.stet the search, and copies.stet the files, the examples and the question before replacing a day. commands.stet has the keys, and gestures.stet judges double clicks and swipes.
- **views/** draws the page, and its forms.stet has the parts that the forms share.
- **A rule's tests** are in the .tests file beside the module that has the rule. Every test of double clicks or touch is in gestures.tests, and what one tab does to another's work is in tabs.tests. sessions.tests tries generated sessions of edits, and app.tests the page as a whole, including the example above. Shared steps are in helpers.tests, and shared days in rules/samples.tests.

The page uses Stet's look, data table, undo, dialogs, menus, toasts, tooltips, shortcuts, file button and icons. It leaves these parts:

- extra/zoomable scales a picture both ways, while the timeline stretches only time and follows the present step.
- extra/data_table's grid saves a cell at a time, while the depths' costs are only valid together, so they're fields in a form.
- widgets/range_slider can't be left blank, and a first-due range needs exact minutes out of 1,440, so that's two time fields.
- widgets/combobox isn't needed to pick from at most 16 chores, or four kinds of sleep, so those are plain selects.
