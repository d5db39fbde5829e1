# Sharing an e-reader's wakeups

A page for battery engineers. It merges an e-reader's background timers into shared wakeups, and steps through the day to show which deadline forces each wakeup, which chores join it, and how deeply the device sleeps until the next. It runs in the browser, with no server. It's written in Stet, whose pages are experimental and have been tried mostly in Chromium.

    stet run --watch    # serves it at http://127.0.0.1:8080
    stet prove          # proves its claims
    stet test           # runs its tests, some of them in Chromium
    stet release        # writes the site to site/dist

## Using it

- **Step through the day** with the buttons or the arrow keys, play it, or drag along the strip that shows all of it. Three cards give the reasons for each step.
- **Loosen a timer** with the slider. The chart above it shows the wakeups at every slack, and the figures at the top say what your last change did.
- **Add page turns** from the form, or by clicking their lane. Chores join those wakeups for free.
- **See which chores cost the most** in the table, where you can also add, edit and delete them. The costs of waking and sleeping are under "Edit costs".

Changes can be undone until the page is reloaded. The day is kept in the browser, and can be saved to a file. The examples' figures are plausible, but weren't measured on a device.

## The rules that it keeps

These are proved for every day that can be entered, in [plan.stet](site/src/rules/plan.stet) and [sleep.stet](site/src/rules/sleep.stet):

1. **Every chore occurrence is served exactly once, within its window.** It's served at a wakeup, and with the radio on if it needs that.
2. **The device never wakes for a timer unless a deadline requires it.** Each timer wakeup is at the deadline of an occurrence whose window has no other wakeup and no page turn in it.
3. **A deeper sleep is chosen only when the gap repays entering and leaving it,** compared with each lighter one. The depth that's chosen is the cheapest for its gap.

It's also proved, in [harms.stet](site/src/rules/harms.stet) and beside the code, that:

- No other set of timers could serve the day's chores with fewer wakeups.
- Sleeping never costs more than staying idle, and a longer gap never gets a lighter sleep.
- The radio starts only at the last wakeup in the window of a chore that still needs it.
- A depth's break-even time is exactly the shortest gap in which it beats every lighter one.
- Making a plan always ends, and never panics.

The proofs take some of Stet's library on trust.

**The rest is only tested.** That covers turning a spell of reading into the times of its page turns, that a chore joins the first wakeup that can serve it, the energy bill and battery life, each chore's share of the wakeups, the slack chart, the forms, saving and Undo, and all that the page draws or says. The tests compare the wakeups with a device that's simulated a minute at a time, and read the page's figures and drawings back against days that were worked out by hand.

## What the brief left open

- **The plan knows when pages will be turned,** so rule 3 holds for the gap that really follows. A real device has to guess, and would do somewhat worse.
- **Chores and wakeups take no time,** only energy.
- **An edit plans the whole day again,** and not just what's after the present. The timeline stays at the nearest wakeup.
- **The fewest wakeups come first.** Radio chores then share starts among those wakeups, so one may let a wakeup pass. An extra wakeup could sometimes save a radio start, but rule 2 forbids it.
- **A chore has to start before it's next due.** A window includes both of its ends. When deadlines tie, the tightest window takes the blame, and then the chore that was added first.
- **Midnight isn't a deadline.** A chore that's due today may run after it, at a time such as 24:10. Its wakeup is on today's bill, but sleep after midnight isn't. Nothing carries in from yesterday.
- **Each deeper sleep has to draw less power,** and cost at least as much to enter and leave. A tie goes to the lighter one.
- **A day has up to 16 chores and 2,000 page turns,** which keeps the slider quick. Two page turns in the same second count as one.

## The code

site/src/rules/ has the plain functions and their claims, with no vars or views. bench.stet holds the day that's being edited, player.stet the place in it, and views/ draws them.

It uses Stet's look, data table, undo, dialogs, menus, toasts, tooltips, shortcuts, file button and icons. It leaves these parts:

- extra/zoomable scales a picture both ways, while the timeline stretches only time and follows the present step.
- extra/data_table's grid saves a cell at a time, while the sleep states are only valid together, so they're fields in a form.
- widgets/combobox isn't needed to pick from at most 16 chores, so that's a plain select.
