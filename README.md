# Sharing an e-reader's wakeups

A page for battery engineers. It merges an e-reader's background timers into shared wakeups, and steps through the day to show which deadline forces each wakeup, which chores join it, and how deeply the device sleeps until the next. It runs in the browser, with no server. It's written in Stet, whose pages are experimental and have been tried mostly in Chromium.

    stet run --watch    # serves it at http://127.0.0.1:8080
    stet prove          # proves its claims
    stet test           # runs its tests, some in Chromium; --scripts checks pictures too
    stet release        # writes the site to site/dist

## Using it

- **Step through the day** with the buttons or the arrow keys, play it, or drag along the strip that shows all of it. Three cards give the reasons for each step. At every zoom, the timeline shows each sleep's depth and each page turn, and where several depths share a pixel, it shows one of them. A time label that the edge would cut is left out.
- **Loosen a timer** with the slider. The chart above it shows the wakeups at every slack, and the figures at the top say what your last change did. By touch, a tap or a sideways drag sets it, and a swipe that scrolls the page moves neither it nor the day's strip.
- **Add page turns** from the form, or by clicking their lane. Chores join those wakeups for free.
- **See which chores cost the most** in the table, where you can also add, edit and delete them. The costs of waking and sleeping are under "Edit costs".
- **Set the sleep between pages,** also under "Edit costs", to see what quick page turns cost.
- **Find more battery life** with the button of that name, which leads to the best single changes, and to steps toward a target.

A double click on the timeline does just what one click does, and one that closes a form doesn't work what was behind it. On the timeline, that's any two clicks or taps in one place within half a second, or that the browser counts as double.

Changes can be undone until the page is reloaded, or another tab changes the day. A run of moves of one chore's slider is one change. The browser keeps one day, which its tabs share, and a form saves just the fields that you changed in it. A day can also be saved to a file. The page asks before an example or a file replaces any day but an unchanged example, or the day that this tab last opened from a file, unchanged. The examples' figures are plausible, but weren't measured on a device.

## Sleep between pages

The choices are Automatic, Idle, Doze and Suspend. Automatic takes the cheapest depth in every gap, and the examples and days that were saved without the setting have it. With any other, the device spends each gap between pages in that state, even where a deeper one would cost less. If the gap is too short to repay that state, it takes the cheapest of the lighter ones, as rule 3 requires. The card "Choose a sleep" says which happened, and names the cheapest depth if that's another.

A gap is between pages if it lies within any one spell of reading, from its first page turn to its last, ends included. A timer during a spell makes two such gaps, and a spell of one page has none. Every figure and the search follow the setting, and the search never changes it.

## Searching for battery life

**Limits.** A chore's form has two optional limits: the most slack that it could be given, which has to be below its period, and the earliest and latest that it could be first due. Ends are included, and blank leaves that setting alone. They bind the search, and never an edit by hand. Days that were saved without them open with them blank.

**Suggestions.** For each chore and each of those two settings, the page finds the allowed whole minute that gives the day the least energy, with all else unchanged. A tighter slack counts too, and a move has to keep the chore's number of runs. Ties go to the value nearest the present one, and then the lower. It's listed only if it saves more than entering and leaving Hibernate once costs, since where midnight falls can make that much difference. Midnight can make more than that too, as "The day is planned alone" says below. The list is ranked by energy saved, then moves before slacks, and then the chore that was added first.

**A target** is a battery life of 1 to 10,000 whole days. The page proposes the top suggestion, then the top one for the resulting day, and so on, until the unrounded life reaches the target or there's none. Changing one setting at a time can miss what two changes together would save, so a miss doesn't show that the target is impossible.

The day stays untouched until a suggestion or a proposal is applied, which is one step to undo. A search shows its progress, can be stopped, and leaves the page usable. Once the day changes, here or in another tab, old results can't be applied, even if that change is undone. The page shows one search's results at a time.

It plans the whole day for every allowed value. In Chromium, the commuter's 685 took under half a second. A day with eight chores due every minute, eight daily ones with the widest limits, and 2,000 pages took about 70 s. With 1,000 spells of reading, a fixed sleep between pages made such a search about a quarter slower. A target takes one such search for each step.

## The rules that it keeps

These are proved of the plan for any chores, spells of reading and costs that can be entered. The first three are claimed in [setup.stet](site/src/rules/setup.stet), and the last two in [harms.stet](site/src/rules/harms.stet).

1. **Every chore occurrence is served exactly once, within its window.** It's served at a wakeup, and with the radio on if it needs that.
2. **The device never wakes for a timer unless a deadline requires it.** Each timer wakeup is at the deadline of an occurrence whose window has no other wakeup and no page turn in it. The other wakeups are just the page turns that were entered.
3. **A deeper sleep is chosen only when the gap repays entering and leaving it,** compared with each lighter one. The depth that's chosen is the cheapest for its gap, among those that "Sleep between pages" allows there.
4. **Between pages, the device never sleeps deeper than the setting.** It sleeps in that state whenever the gap repays it, and more lightly otherwise.
5. **The setting moves no wakeup, radio start or run of a chore,** and changes the sleep in no other gap. On Automatic, every gap has its cheapest depth.

### Also proved

Of the plan, in [harms.stet](site/src/rules/harms.stet) and beside the code:

- No other timers could serve the day's chores with fewer wakeups. With those wakeups, the radio couldn't start fewer times.
- A chore joins the first wakeup in its window, or the first radio start if it needs the radio.
- The radio starts only at the last wakeup in the window of a chore that still needs it.
- A timer is blamed on the most urgent chore that's waiting then, and a radio start on the most urgent that uses it. "What the brief left open" says how ties are settled.
- More page turns never add a timer wakeup, and nor does a wider window or dropping a chore.
- Sleeping through a gap never costs more than staying idle.
- A longer gap never gets a lighter sleep than a shorter one, unless "Sleep between pages" holds it back.
- Making a plan always ends, and never panics.

Of the figures, each beside its code:

- **The bill** charges once for each wakeup, radio start, run, page turn and trip into sleep, even after midnight, and for just today's 24 hours of sleep. Its total is the sum of those lines.
- **The table of chores** has each one's runs, and the wakeups and radio starts that are blamed on it, which add up to the day's. "Saved if dropped" is just how many fewer timers the day needs without it, and is never more than it forces.
- **The slack chart** has the fewest timers that the day needs at every slack.
- **A break-even time** is exactly the shortest gap in which its depth beats every lighter one.

Of edits, in [edits.stet](site/src/rules/edits.stet):

- **An edit to one chore or spell of reading changes no other,** and no cost.
- **A spell whose fields are valid is refused just when** it runs past midnight, takes the day over 2,000 pages, or adds no page turn.
- **A chore whose fields are valid is refused just when** it would be the 17th, its new name is another chore's, ignoring capitals, or the day no longer has the name that its form was opened on.
- **Editing a chore never adds one,** and deleting one is refused just when the day no longer has its name.

That a form changes only the fields that you changed, and stays open when it's refused, is only tested.

Of the search, on the types in [search.stet](site/src/rules/search.stet) and [proposal.stet](site/src/rules/proposal.stet), and in [search_harms.stet](site/src/rules/search_harms.stet):

- **A suggestion's or a step's figures are those of the day that it would give,** and each lowers the energy. That Apply gives you that day, and refuses once yours has changed, is only tested.
- **The search sets a slack or a first-due time only within its limits,** changes nothing else, and never changes a chore's number of runs, however many steps it takes.
- **No allowed change of one setting saves more than the top suggestion.** Every setting that could save enough is listed once, with its best value, and ties and ranks are as above.
- **Each step of a proposal is the top suggestion** for a day that still falls short. It says "already met" or "reached" just when that's so, and "missed" only when no single further change saves enough.

### Where the proofs stop

- They're about one day, planned alone, and the fewest wakeups aren't always the least energy. So a device that runs day after day may do better than the plan, and may gain nothing from a suggestion. "Limits of the model" has examples.
- They cover the calculations, and not the page around them. That it hands them the right day and plan, and shows what they return, is only tested.
- The figures, the edits and the search are proved right whenever they return. That they never panic, and that a search ends, is only tested.
- They take some of Stet's library on trust, and suppose that memory doesn't run out.

**Checked at run time:** a day from a file or from the browser's storage is checked against the limits below as it's read, and the page says if it can't be used.

**Only tested:** the battery life that's shown, how figures are rounded and worded, what the three cards say about each step, reading and checking the forms' fields, the reason that's given for a refusal, the examples' limits, a search's progress and stopping it, saving, opening older days on Automatic, Undo, keeping other tabs' work, asking before a day is replaced, double clicks and touch, and all that the page draws or says.

The tests compare each step, the bill and the table with [a simulated device](site/src/rules/device.tests), which runs a second at a time and shares no planning code, on generated days that crowd around midnight and have each setting for the sleep between pages. They do the same with the page's counts through generated sessions of edits and Undo, and read its figures and drawings back against days that were worked out by hand. [tabs.tests](site/src/tabs.tests) tries each kind of edit, and each field of the two dialogs, against another tab's changes. Suggestions and proposals are compared with [a plain search](site/src/rules/search.tests), on generated days whose savings often tie.

[gestures.tests](site/src/gestures.tests) swipes from each kind of control, and double-clicks a form's button over each. Touch is emulated in Chromium, and hasn't been tried on a real phone. [A script](test/timeline_pixels.mjs) compares pictures of the timeline with the plan, a column of pixels at a time, at each zoom and two widths.

## Limits of the model

- **The day is planned alone,** so a window that crosses midnight can't join tomorrow's wakeups. An hourly chore that can't be late, and another at half past that may be 40 minutes late, get 25 timers where a device that ran every day would need 24. The second is blamed for one, and battery life counts it daily. The search can likewise offer to save a wakeup and a radio start that such a device already shares across midnight. A sleep across midnight has its whole round trip on today's bill, though its gap only repays that tomorrow.
- **No timer wakes the device just to share the radio.** Rule 2 forbids it, and that can be dear. Take a half-hourly chore that can't be late, and hourly radio chores at :00 and :10 that may each be 20 minutes late. They get 48 radio starts, where an extra wakeup at :15 would leave 24. With [the tests' costs](site/src/rules/samples.tests), that's 319 J a day against 229 J.
- **A gap between pages that's too short to repay "Sleep between pages" takes the cheapest lighter sleep,** as rule 3 requires. With the examples' costs, Suspend needs 1 min 2 s, so pages that are 55 s apart get Doze even on Suspend. Firmware that suspended regardless would use more than the page shows: 613.6 J against 610.9 J on the commuter's day, but 334.7 J against 265.9 J, or a quarter more, on a day of just 300 pages, 20 s apart.
- **Sleep is chosen knowing when pages will be turned,** so rule 3 holds for the gap that really follows. A real device has to guess, so battery life here is a little hopeful.
- **A spell of reading has to add a page turn,** so one can't be added just to make the gap between two others count as between pages.

## Limits of the page

- **A form knows its chore by name.** If another tab renames or deletes the chore, Save and Delete change nothing and say why, and the form stays open with what you typed. If another chore has been given that name by then, they act on that one.
- **The page can't tell whether a download was kept,** so a download never counts as a copy, and it still asks before replacing that day. A reload also makes it forget which file was last opened, so it asks about that day too.
- **A crash may lose the last saves.** A browser that's killed can lose its last minute of them, and if two tabs save within milliseconds, one save may be lost.

Three findings in [REVIEWS.md](REVIEWS.md) are left as they are:

- **The costs form at 360 px** shows only the first digit of each sleep state's power and round trip.
- **A half-typed time stays after "Clear the limits",** and blocks Save until it's deleted by hand.
- **A file's unknown fields are ignored,** so a misspelled `needs_radio` opens with no warning, and its chore loses the radio.

## What the brief left open

- **Chores and wakeups take no time,** only energy.
- **An edit plans the whole day again,** and not just what's after the present. The timeline stays at the nearest wakeup.
- **The fewest wakeups come first.** Radio chores then share starts among those wakeups, so one may let a wakeup pass. An extra wakeup could sometimes save a radio start, but rule 2 forbids it.
- **A chore has to start before it's next due.** A window includes both of its ends. When deadlines tie, the tightest window takes the blame, and then the chore that was added first.
- **Midnight isn't a deadline.** A chore that's due today may run after it, at a time such as 24:10. Its wakeup, its radio start and its work are on today's bill, and so is entering and leaving the sleep before it. Staying asleep after midnight isn't. Nothing carries in from yesterday.
- **Each deeper sleep has to draw less power,** and cost at least as much to enter and leave. A tie goes to the lighter one.
- **A day has up to 16 chores, and its spells of reading add up to at most 2,000 pages,** which keeps the slider quick. Two page turns in the same second are planned and billed as one, but both count toward that limit.

## The code

site/src/rules/ has the plain functions and their claims, with no vars or views, and its proofs/ has the longer lemmas. bench.stet holds the day that's being edited, player.stet the place in it, advisor.stet the search, which it runs in a worker, and views/ draws them. clicks.stet tells the rest of a double click from a click of its own.

It uses Stet's look, data table, undo, dialogs, menus, toasts, tooltips, shortcuts, file button and icons. It leaves these parts:

- extra/zoomable scales a picture both ways, while the timeline stretches only time and follows the present step.
- extra/data_table's grid saves a cell at a time, while the sleep states are only valid together, so they're fields in a form.
- widgets/range_slider can't be left blank, and a first-due range needs exact minutes out of 1,440, so that's two time fields.
- widgets/combobox isn't needed to pick from at most 16 chores, or four kinds of sleep, so those are plain selects.
