# Sharing an e-reader's wakeups

A page for battery engineers. It merges an e-reader's background timers into shared wakeups, and steps through the day to show which deadline forces each wakeup, which chores join it, and how deeply the device sleeps until the next. It runs in the browser, with no server. It's written in Stet, whose pages are experimental and have been tried mostly in Chromium.

    stet run --watch    # serves it at http://127.0.0.1:8080
    stet prove          # proves its claims
    stet test           # runs its tests, some of them in Chromium
    stet release        # writes the site to site/dist

## Using it

- **Step through the day** with the buttons or the arrow keys, play it, or drag along the strip that shows all of it. Three cards give the reasons for each step.
- **Loosen a timer** with the slider. The chart above it shows the wakeups at every slack, and the figures at the top say what your last change did.
- **Add page turns** from the form, or by clicking their lane. Chores join those wakeups for free.
- **See which chores cost the most** in the table, where you can also add, edit and delete them. The costs of waking and sleeping are under "Edit costs".

Changes can be undone until the page is reloaded. The day is kept in the browser, and can be saved to a file. The examples' figures are plausible, but weren't measured on a device.

## The rules that it keeps

These are proved for every day that can be entered. They're claims on `Setup.plan` in [setup.stet](site/src/rules/setup.stet), which the page calls, and are about the chores, spells of reading and costs as they were entered.

1. **Every chore occurrence is served exactly once, within its window.** It's served at a wakeup, and with the radio on if it needs that.
2. **The device never wakes for a timer unless a deadline requires it.** Each timer wakeup is at the deadline of an occurrence whose window has no other wakeup and no page turn in it. The other wakeups are just the page turns that were entered.
3. **A deeper sleep is chosen only when the gap repays entering and leaving it,** compared with each lighter one. The depth that's chosen is the cheapest for its gap.

### Also proved

Of the plan, in [harms.stet](site/src/rules/harms.stet) and beside the code:

- No other set of timers could serve the day's chores with fewer wakeups, and no other choice among the plan's wakeups could start the radio fewer times.
- A chore joins the first wakeup in its window, or the first radio start if it needs the radio.
- The radio starts only at the last wakeup in the window of a chore that still needs it.
- A timer is blamed on the most urgent occurrence whose window it's in, and a radio start on the most urgent that uses it. Ties are settled as below.
- More page turns never add a timer wakeup, and nor does a wider window or dropping a chore.
- Over a gap, sleeping never costs more than staying idle, and a longer gap never gets a lighter sleep.
- Making a plan always ends, and never panics.

Of the figures, each beside its code:

- **The bill** charges once for each wakeup, radio start, run, page turn and trip into sleep, even after midnight, and for just today's 24 hours of sleep. Its total is the sum of those lines.
- **The table of chores** has each one's runs, and the wakeups and radio starts that are blamed on it, which add up to the day's. "Saved if dropped" is just how many fewer timers the day needs without it, and is never more than it forces.
- **The slack chart** has the fewest timers that the day needs at every slack, including those that it doesn't try.
- **A break-even time** is exactly the shortest gap in which its depth beats every lighter one.

Of edits: adding, changing or removing a chore, setting its slack, and adding or removing a spell of reading each change nothing else. Once its form has been read, a spell or a chore is refused just when it doesn't fit in the day, adds no page turn, or has another chore's name.

### Where the proofs stop

- They cover the functions in site/src/rules/, and not the page that calls them. The bill and the table are proved right when they're given a day and that day's plan. That the page passes them those, and draws what they return, is only tested.
- The figures and the edits are proved right whenever they return. That they never panic is only tested.
- They take some of Stet's library on trust, and suppose that memory doesn't run out.

**Checked at run time:** a day from a file or from the browser's storage is checked against the limits below as it's read.

**Only tested:** battery life, how figures are rounded and worded, what the three cards are told about each step, reading the forms' fields, saving and Undo, and all that the page draws or says.

The tests compare each step, the bill and the table with [a simulated device](site/src/rules/device.tests), which runs a second at a time and shares no planning code, on generated days that crowd around midnight. They do the same with the page's counts through generated sessions of edits and Undo, and read its figures and drawings back against days that were worked out by hand.

## What the brief left open

- **The plan knows when pages will be turned,** so rule 3 holds for the gap that really follows. A real device has to guess, and would do somewhat worse.
- **Chores and wakeups take no time,** only energy.
- **An edit plans the whole day again,** and not just what's after the present. The timeline stays at the nearest wakeup.
- **The fewest wakeups come first.** Radio chores then share starts among those wakeups, so one may let a wakeup pass. An extra wakeup could sometimes save a radio start, but rule 2 forbids it.
- **A chore has to start before it's next due.** A window includes both of its ends. When deadlines tie, the tightest window takes the blame, and then the chore that was added first.
- **Midnight isn't a deadline.** A chore that's due today may run after it, at a time such as 24:10. Its wakeup, its radio start and its work are on today's bill, and so is entering and leaving the sleep before it. Staying asleep after midnight isn't. Nothing carries in from yesterday.
- **Each deeper sleep has to draw less power,** and cost at least as much to enter and leave. A tie goes to the lighter one.
- **A day has up to 16 chores, and its spells of reading add up to at most 2,000 pages,** which keeps the slider quick. Two page turns in the same second are planned and billed as one, but both count toward that limit.

## The code

site/src/rules/ has the plain functions and their claims, with no vars or views, and its proofs/ has the longer lemmas. bench.stet holds the day that's being edited, player.stet the place in it, and views/ draws them.

It uses Stet's look, data table, undo, dialogs, menus, toasts, tooltips, shortcuts, file button and icons. It leaves these parts:

- extra/zoomable scales a picture both ways, while the timeline stretches only time and follows the present step.
- extra/data_table's grid saves a cell at a time, while the sleep states are only valid together, so they're fields in a form.
- widgets/combobox isn't needed to pick from at most 16 chores, so that's a plain select.
