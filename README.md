# Build an Earthquake Pen

Assemble a seismograph from a weight, a spring, an oil damper, levers and a link, and see whether it records a far earthquake or only the trams outside. It's a web page that draws on a 2D canvas, written in Stet. Stet's pages are experimental, and this one has been tried only in Chromium.

1. Pick parts from the shelf. Pull the weight (drag it, or Tab to it and hold ↑ or ↓), or try a shake, to see what they do.
2. Press **Run the day**. The table plays a seeded day while the drum turns.
3. Read the paper. It has the true ground motion over your ink, a chart of the speeds that were magnified or missed, a verdict on each event, and a hint.
4. Change a part, and run the day again. The report lays the new run over the last, and the **notebook** below it keeps both, until you clear earlier attempts.

There are six places, with three stars to win in each. A day's number is its seed. Your instrument, your stars and your notebooks are kept in the browser.

    stet run --watch                  # serves the page, and needs Node 22.15 or later
    stet prove --thorough
    stet test --thorough --scripts    # needs Chromium, and Python 3.10 or later for test/

After changing the physics, the judging or a place, run this too, and commit what it writes. It takes a few minutes, and a test fails until you have.

    stet run slow/every_day.stet --release > slow/every_day.txt

## The rules

- **An earthquake is caught only when its ink stands clearly above the background scribble.** The background is the pen's widest swing between events, and counts as at least 1 mm. "Clearly" means three times that.
- **Every event is listed exactly once,** as caught, missed or correctly ignored.
- **A pen that hits its stop records nothing beyond it.** The stops are 25 mm to each side.
- **A tram or footsteps is a false alarm** when it stands clearly above the background, and also when its ink reaches both 10 mm and three times the widest ink in the 25 minutes just before it.
- **Following the hints wins, and never leads back to an instrument already tried.** A hint names the worst fault on the paper, and asks for one change to one part. The levers count as one part, and the hint gives their leverage. Each place has a known winner, and each hint fits one of its parts, so it takes at most five hints. The same instrument, place and day always give the same hint. If a winner ever lost a day, the report would name the fault and suggest another day.
- **A hint's reason agrees with the paper and the shelf.** It blames quick rattles for background scribble only if the last event before the background's time is a tram or footsteps. It never says that the weight swings too freely, or goes on swinging, of parts that the shelf says settle at once or creep. Such a hint gives no reason, or asks for another of the winner's parts that has one.
- **The close-up opens on the event that the advice names,** and the sheet outlines it. Of events that tie, that's the earliest. A clean record opens on its first earthquake.
- **A background of over 1.0 mm has a time,** which ends the words of every close-up, and is marked on the sheet by a purple band behind the ink and a pointer under it. It's that of the day's first ink, outside all events, that's as wide as the background. Times are rounded down to the minute, so it can be the minute in which an event ends or starts.
- **The chart has a dot for each event,** at how much its own speed was magnified on the paper. The list below it gives the average for each kind that came that day. Its figures for the other kinds, and for the sea's swell, are read off the curve, which leaves out friction and the stops.
- **A bad entry in Day changes nothing.** The field goes back to the day that it had, and the page says "A day is a whole number from 1 to 9999.", as an alert, until a good day is chosen. The same day again counts.
- **Each goal is worth a star, once an earthquake has been caught.** The goals are no miss, no false alarm and no swing at the stop. A place's best stars never fall. Two tabs can't erase each other's awards, and a damaged one costs no others. Clearing the browser's storage loses them all.

The owner has decided these two. The shares are of runs with parts drawn at random.

- **A tram or footsteps that passes while the pen is already swinging to the stop is "correctly ignored".** That ink is the weight's ringing, and nobody could pick out the tram. So an ignored event can be listed with 25.0 mm, as one is in about 3% of runs. Such a day earns no stars. At the stop, it's still a false alarm unless both the background and the ink in the 25 minutes before it are over 8.3 mm. Try Tram street, day 12, with Cannonball, Limp, No oil, levers 7 and 8, and Cord.
- **Ringing between events, even an earthquake's own, is background for the whole day.** That's what the oil is for. It counts against earthquakes that came hours earlier too, and once it's over 8.3 mm, none can be caught. So in about 7% of runs, an earthquake is missed though it draws 10 mm and three times the ink just before it, which would make a tram a false alarm. Try the fault, day 10, with Flatiron, Soft, No oil, levers 6 and 7, and Cord.

The owner has also decided these:

- **A hint is aimed at the fault that it names,** and can cost stars on the way to a win.
- **"Missed" for a speed means under ×2,** and isn't a verdict.
- **A number typed in Day takes effect on leaving the field.** Changing the day or the place abandons a day that's playing.
- **An early version's stars are read or left out as a whole.**
- **While comparing, this run's ink is on top,** even where it hides the ground.
- **Clearing spares the Best line, and doesn't ask first.** Run a winner and then a worse build on the same day, and both lines stay.

The brief left these open, so they were decided here:

- A tram or a footstep that stands out is listed as *caught*, and marked as a false alarm, since the brief has only three verdicts.
- An earthquake that's cut off by the stop can still be caught, but that costs a star.
- Events are at least 25 minutes apart, and a day is squeezed into 144 seconds of shaking.
- The sizes and speeds were chosen for play. The picture exaggerates how far the table and the weight move.

### Taps and swipes

- **A second tap doesn't work what has come under it.** When a tap or a click moves the view, a press that lands within **1 second** and **30 pixels** of it does nothing. Taps elsewhere and the keyboard work at once, and a swipe from that spot still scrolls.
- **A swipe that scrolls leaves the levers alone.** A tap sets one as the finger lifts, and a drag once it has gone over 15 pixels sideways. The mouse and the keys set them at once.

The ticket left these open, so they were decided here:

- Any click that leaves something else under the finger counts as moving the view, as opening or closing the help does.
- A touch that stops a gliding page doesn't set the lever that it lands on.
- A button that's still under the finger can be pressed again. "Run the day" and "Skip to the end" are one button, which ignores only the second half of a double click.

### High contrast, and lost pictures

- **With forced colors,** a star that's won is solid, and one that isn't is hollow. The fitted parts and the chosen event have the theme's highlight. The pictures keep their own colors, so each key does too, on a scrap of the paper.
- **After the browser's graphics restart,** every picture comes back by itself, as it was.

### The notebook, and comparing

- **Each day that's played or skipped to its end gets a line in its place's notebook,** latest first. An abandoned day gets none. The same parts on the same day move their line to the top. Levers of equal leverage count as the same, and the line takes the newer ones.
- **Best is the line with the most stars:** the latest if several tie, and none without a star. A place keeps 12 lines. When a thirteenth comes, the lowest that isn't then Best goes. So a Best line is never lost, except to a run with at least as many stars.
- **Tabs share the notebooks,** and don't erase each other's lines. A damaged line costs no others. Stars don't depend on lines, so those won before there was a notebook stay.
- **Open** shows a line's report and sets Day, and leaves the fitted parts, the stars and the notebook alone. **Fit these parts** fits exactly the line's parts, and leaves any report. Both are off while a day plays.
- **A run's ink, verdicts and stars are the same** whether it's just been played, opened or compared with. Each run is judged against its own background.
- **A report can be compared with the notebook's other lines for its place and day,** and starts on the latest of them. Comparing lists every event exactly once, and never changes this run's verdicts, stars or hint, or the close-up's event.
- **Better and worse.** For an earthquake, caught off the stops beats caught at a stop, which beats missed. For a tram or footsteps, correctly ignored beats a false alarm. Nothing else counts.
- **While comparing, the close-up's words** give the other run's figure first, and then say "This run's ink" in place of "The ink".
- **Choosing an event in the list** opens its close-up, and brings that into view.

The ticket left these open, so they were decided here:

- The notebook is at the foot of the page, under the table or the report, which has a link to it. Open moves the view and the focus to the report, and Fit these parts moves them to the shelf.
- Open counts as choosing a good day, so it clears the alert about a bad one. It starts a report afresh, even the one that's showing.
- If another tab pushes out the line that's being compared with, the choice becomes "Nothing". Its other runs only join the choices.
- The other run's ink is a pale band with dots along it, this run's is solid and dark, and the ground's is thin. In each event, the narrower of the ground and the other ink lies on the wider.
- A line keeps the figures that its run had, while a report is worked out afresh. So after a change to the physics or the judging, an old line can differ from its report until it's run again.

### Clearing earlier attempts

- **"Clear earlier attempts"** removes each line of this place's notebook that has a later line for the same day above it, unless it's Best. The rest keep their order.
- **Clearing never removes a day's latest line, or a line of another place.**
- **A removed line stays gone,** in every tab and after a reload, until those parts are run on that day again.
- **The button is off** while a day plays, and when it has nothing to remove. Pressing it leaves the focus in the notebook.
- **It says how many it removed,** as "Removed 4 lines." or "Removed 1 line.", to a screen reader too. Those words go when a day starts or the place changes.
- **A report stays, on the same event,** even if its own line goes. Removed lines leave "Compare with", and if one was chosen, the choice becomes "Nothing". The fitted parts, Day and the stars don't change.

The ticket left these open, so they were decided here:

- Only the notebook's one Best line is spared, and not the best of each day. Once another line is Best, it can be cleared.
- The words show only in the tab where the button was pressed, and don't outlast a reload. Changing Day or opening a line leaves them.
- A choice that has become "Nothing" stays so, even if another tab runs those parts again.
- Lines that were pushed out of a full notebook don't come back when clearing makes room.

## What's proved

These hold for the functions in rules/, with any ink, instrument, place and day. Three things are only tested throughout: that the ink is true to the physics, that the page shows the right answers in the right words and figures, and that the browser saves and erases what it should, in every tab and after a reload.

### Judging a day

- **Verdicts.** An event is caught exactly when its ink reaches three times the background, or it's a loud tram or footsteps: one that reaches both 10 mm and three times the ink just before it. Apart from those loud ones, nothing is caught by a mark under 3 mm, or by one that the scribble between events rivals. Whatever is correctly ignored is narrower than every earthquake that was caught that day.
- **Figures.** The background is as the rules above define it. An event's figures are its widest ink, and the widest in the 25 minutes before. Its ink reaches the close-up's threshold exactly when it's caught.
- **The background's time.** There is one exactly when the background is over 1 mm. It's the first moment between events when the ink is that wide.
- **The list of events** has each of the day's events once, in order, judged from this instrument's ink on this day. Just the distant, regional and local ones count as earthquakes, or are named so. An earthquake is never "correctly ignored", nothing else is ever "missed", and a "false alarm" is exactly a tram or footsteps that's caught.
- **The stops.** No ink is beyond them. Each mark of the pen is at 25 mm exactly when the pen struck a stop while making it, however briefly. Where the pen is, when it strikes, and that the day's paper is made of those marks, are only tested.
- **Days.** Planning, recording and judging a day never panic. A day has just the number of each kind of event that its place asks for, and at least one earthquake. Every event has 25 minutes of the day on each side, with no other event in them. That the ground only trembles then is only tested.

### Stars and hints

- **Stars.** The totals count each event once, under its own verdict. With no earthquake caught, there are no stars. Otherwise there's one each for no miss, no false alarm, and no ink at a stop all day, even between events.
- **Best stars.** A place has the most stars of any saved award there, in whatever order they're read. An award never lowers them, or changes another place's. That a day's stars are awarded to the right place is only tested.
- **Hints.** Working out the advice never panics. A record is clean exactly when it has no miss, no false alarm and no swing at the stop. Otherwise the advice blames the faintest miss, or else the loudest false alarm, or else a swing at the stop. Its hint swaps just one part for the winner's, unless all of those are fitted already. Which part it picks, and that the winner wins, are only tested.
- **A hint's reason** never blames rattles for scribble unless a tram or footsteps came last before the background's time, and never says that a weight swings on or too freely when the shelf's words for its parts are "Settles at once" or "Creeps through the oil". That true reasons are still given, and that the other reasons are true, are only tested.
- **The close-up's first event** is the one that the advice blames, or on a clean record, the first earthquake. Which of two that tie is blamed is only tested.

### The notebook, clearing and comparing

**That the latest run is on top is only tested.** The page rebuilds a notebook from its saved lines, sorted by when they were written, and no claim covers those times or that sorting. So "latest" below means highest in the notebook. That levers of equal leverage draw the same ink, and so earn the same stars, is only tested too.

- **A run's record.** A run's ink and verdicts are those of its own parts, place and day, whether it's played, opened or compared with. A new line has that run's figures and stars.
- **The notebook** has at most 12 lines, and never two for one run. Best is as the rules above define it.
- **Adding a line** puts it on top, removes any other for the same run, and keeps the rest in order. Of thirteen, the lowest that isn't then Best goes. A Best line is lost only to a run with at least as many stars, or to the same run's new line.
- **Reading a notebook** gives only lines that were saved for its place. If it has fewer than 12, no saved run is missing. It always has a line with the most stars saved, unless two saved lines disagree about one run's stars. After a run, the only lines picked for erasing are that place's that its notebook no longer has.
- **Clearing** picks exactly the lines that have a later line for the same day above them, apart from Best. So it never picks a day's latest line, the Best line or a line of another place. It also picks any leftover saved lines of that place, so none can bring a removed run back. That the rest keep their order is only tested.
- **Comparing.** The choices are exactly the lines of that place and day whose parts differ, in the notebook's order. Each event is listed once, as each run judged it alone, and is better or worse exactly as the rule says. A miss or a false alarm is never better, and a faultless event never worse. There are as many differences as parts that differ. Which parts they name, and the count of better and worse, are only tested.

## What's only tested

- **The ink against the chart.** Once the weight has settled, and apart from friction and the stops, steady shaking is drawn within 8% and 0.1 mm of the chart's curve. All 256 choices of parts are tried with one short lever, and with friction switched off at ×56, ×180 and ×1000. So are the six winners, and instruments and speeds drawn at random.
- **The ink with friction and the stops,** against a slow model with steps about 12 times shorter. Each kind of event is drawn as wide, to 8% and 0.1 mm, at those three leverages and others drawn at random. Each winner keeps within 0.3 mm of the model all through its first day.
- **The dots and the list of speeds.** Away from friction, the stops and a lightly damped bounce, each dot is within a fifth and 0.1 mm of the curve. A speed that came in the day is listed among its dots.
- **That each place's winner earns three stars.** slow/every_day.stet tries all 9,999 days, and leaves a fingerprint only if all are won. A test checks that fingerprint, which covers every day's timetable and the winner's ink, verdicts and stars on the first twelve. A change that altered none of those wouldn't force a new run. The tests also play those twelve days, those on which the winner came closest to losing, and some at random.
- That a seed repeats its day, the ground's motion, and that each place has the earthquakes of its brief.
- Which part a hint picks, and its words. The tests follow those words to three stars, from instruments drawn at random, and check that neither the paper, the shelf nor the next run belies a hint's reason.
- **The notebook against a plain list,** with runs drawn at random, and with two tabs that miss each other's saves. On the page, two tabs run in turn and at once, and lines are damaged or dated far in the future.
- **Clearing against a plain list,** with runs drawn at random, with spent lines left saved, and with a tab that clears before it hears of another's run. On the page: the button, its words, the focus, the report and its choices, two tabs, and a window 320 pixels wide.
- **Comparing on the page:** its words, the list, the other ink's pixels, the keyboard, and windows from 320 pixels wide. That the three lines can be told apart in gray was judged by eye.
- All that the page shows and does. Its tests play every place, and read back the figures, the list, the goals, the saved stars, and pixels of the drum, the sheet, the close-up and the chart. One plays a whole round by the keyboard alone. Another plays instruments, places and days drawn at random, and compares the close-up and the sheet with the advice's words, and the background's time and mark with the bare ink.
- **Second taps and swipes,** by emulated touch and by mouse, in a window of 390 × 800. Each button that moves the view is pressed twice from several heights, and each kind of control on the shelf is swiped eight ways. A touch that stops a gliding page was tried only by hand, and no real phone was tried.
- **High contrast and lost pictures.** A page test can't force colors or restart the graphics, so the scripts in test/ do that in Chromium. They read the pixels of the stars, parts, keys and words in both themes, and compare each canvas before and after. No real contrast theme was tried.
- That every picture is drawn afresh when the screen's pixel density changes. A test changes it in Chromium, and measures each canvas. A real zoom, a second screen and a real screen reader haven't been tried.

## What's checked as the page runs

- Whatever was saved is checked against its type as it's read. An instrument or outing that doesn't fit gives way to the first one, and an award or a notebook's line is left out. A line whose figures are wrong but possible is believed. A typed day has to be from 1 to 9999.
- The drawing, the views and the bench have indexes and sums that aren't proved safe. Each is checked when it's reached.

## The code

In site/src, rules/ has the physics and the judging, with no vars or views. workshop.stet has what's saved, and game.stet what's happening now. second_taps.stet watches every click for one that moves the view. draw/ paints the canvases, and views/ has the markup.

It uses Stet's look, tabs, dialog, tooltips, icons and data table. "Compare with" is the browser's own select, since at most 12 plain choices need neither widgets/menus nor widgets/combobox, and extra/diff_view is for documents and code, not five parts. It leaves out extra/zoomable, which would only enlarge the sheet's pixels, where the close-up draws an event afresh. The levers are the browser's own sliders, since widgets/range_slider is for two thumbs. Stet's own guard against double presses lasts only half a second, and doesn't stop a finger on a slider, so the page adds its own. It also leaves out toasts, since results stay in the report, and shortcuts, since there's only one main command.
