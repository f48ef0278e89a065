# Build an Earthquake Pen

This is a game about how a seismograph works. You build one from a weight, a spring, an oil damper, levers and a link, and see whether it records a far earthquake or only the trams outside. It's a web page, written in Stet, that draws on a 2D canvas. Stet's pages are experimental, and this one has been tried only in Chromium.

## Start it, and play

Run `stet run --watch`, which needs Node 22.15 or later, and open the address that it prints. A first visit starts in the attic on day 1.

1. Leave the parts as they are, and press **Run the day**. Watch the drum turn for 24 seconds, or press **Skip to the end**.
2. The report says "Caught 0 of 1 earthquake, with 4 false alarms", and its hint ends "Try a softer spring: Soft." Below that are the **sheet**, which has the whole day's ink and the true ground motion, a **close-up** of one event, a chart of the speeds that were magnified or missed, and a list of the events.
3. On the shelf, fit **Cannonball**, **Soft**, **Olive oil** and **Cord**, and set the two levers to **8** and **6**.
4. Run the day again. The report says "Caught 1 of 1 earthquake, with no false alarms", and gives you three stars. It compares this run with the first, and says "Events: 5 better, 0 worse." The **notebook** at the foot of the page, which the report links to, has a line for each run.
5. Press **Next: Tram street**. There are six places, with three stars to win in each.

Between days, you can try a shake or pull the weight to see what the parts do. To pull it, drag it, or Tab to it and hold ↑ or ↓.

## The rules

A **run** is one set of parts, in one place, on one day. Those three decide its ink, verdicts, stars and hint, whether it's played, opened or compared with. The levers count as one part, and levers of equal leverage count as the same.

### Days

- A day's number is its seed. Its events are at least 25 minutes apart, and its 24 hours are squeezed into 144 seconds of shaking. The sizes and speeds were chosen for play, and the picture exaggerates how far the table and the weight move.
- A number typed in Day takes effect on Enter, or on leaving the field. Changing the day or the place abandons a day that's playing.
- A bad entry in Day changes nothing. The field goes back to the day that it had, and an alert says "A day is a whole number from 1 to 9999." The alert stays until you choose a good day, even the same one, or open a line of the notebook.

### Verdicts

- Every event is listed exactly once, as caught, missed or correctly ignored.
- The pen records nothing beyond its stops, which are 25 mm to each side.
- The **background** is the pen's widest swing between events, and counts as at least 1 mm.
- An earthquake is **caught** when its ink reaches three times the background, even if a stop cuts it off. Otherwise it's **missed**.
- A tram or footsteps is caught, and marked as a **false alarm**, when its ink reaches three times the background. It's also one when it's **loud**, which means that it reaches both 10 mm and three times the widest ink in the 25 minutes before it. Otherwise it's **correctly ignored**.
- Ringing between events, even an earthquake's own, is background for the whole day. Once it's over 8.3 mm, no earthquake can be caught, however early or loud it was. To see that, try the fault on day 10 with Flatiron, Soft, No oil, levers 6 and 7, and Cord.
- A tram or footsteps can be ignored even at 25.0 mm, if both the background and the ink in the 25 minutes before it are over 8.3 mm. Nobody could pick it out from the ringing, and such a day earns no stars. To see that, try Tram street on day 12 with Cannonball, Limp, No oil, levers 7 and 8, and Cord.

### Stars

- A day with no earthquake caught earns no stars. Otherwise it earns one each for no miss, no false alarm and no swing at a stop.
- A place's best stars never fall. They don't depend on the notebook's lines.

### Hints

- A hint names the worst fault on the paper, and asks for one change to one part. That fault is the faintest miss, or else the loudest false alarm, or else a swing at a stop. Of events that tie, it's the earliest. A hint about the levers gives their leverage.
- Each place has a known winner, and each hint fits one of its parts. So following the hints wins in at most five changes, and never leads back to an instrument that you've tried on the way. A hint is aimed at the fault that it names, and can cost stars before the win.
- If a winner ever lost a day, the report would name the fault and suggest another day.
- A hint's reason agrees with the paper and the shelf. It blames quick rattles for the background only if a tram or footsteps was the last event before the background's time. It never says that the weight swings too freely, or goes on swinging, when the shelf says that it settles at once or creeps. Where a reason would be untrue, the hint gives none, or asks for another of the winner's parts.

### The report

- The close-up opens on the event that the hint names, or on a clean record's first earthquake, and the sheet outlines that event. Choosing an event in the list opens its close-up, and brings that into view.
- A background of over 1.0 mm has a **time**, which is when the ink between events first got that wide. The close-up's words end with it, and the sheet marks it with a purple band behind the ink and a pointer under it. Times are rounded down to the minute, so it can be the minute in which an event starts or ends.
- The chart has a dot for each event, at how much its own speed was magnified on the paper. The figures below it are the averages for the kinds that came that day. Those for other kinds, and for the sea's swell, are read off the curve, which leaves out friction and the stops. "Missed" there means under ×2, and isn't a verdict.

### Comparing

- A report can be compared with the notebook's other runs of its place and day, and starts on the latest of them. Each run is judged against its own background. Comparing never changes this run's verdicts, stars or hint, or the close-up's event.
- Each event is compared once. For an earthquake, caught off the stops is better than caught at a stop, which is better than missed. For a tram or footsteps, correctly ignored is better than a false alarm. Nothing else counts.
- This run's ink is solid and dark, and lies on top, even where it hides the ground's thin line. The other run's is a pale band with dots along it. In each event, the narrower of the ground and the other run's ink lies on the wider.
- The close-up's words give the other run's figure first, and then say "This run's ink" in place of "The ink".
- "Compare with" follows the notebook. Another tab's runs join the choices, and don't change yours. If the chosen run's line is pushed out or cleared, the choice becomes "Nothing", and stays so even if another tab runs those parts again.

### The notebook

- Each day that's played or skipped to its end gets a line in its place's notebook, latest first. An abandoned day gets none. Repeating a run moves its line to the top, with the newer levers.
- **Best** is the line with the most stars, or the latest of those that tie. A line with no stars is never Best.
- A notebook keeps 12 lines. When a thirteenth comes, the lowest that isn't then Best goes. So a Best line is only lost to a run with at least as many stars.
- **Open** sets Day and starts the line's report afresh, even if it's already showing. It moves the view and the focus to the report, and leaves the fitted parts, the stars and the notebook alone.
- **Fit these parts** fits exactly the line's parts. It moves the view and the focus to the shelf, and leaves any report showing.
- All of the notebook's buttons are off while a day plays.
- A line keeps the figures that its run had, while a report is worked out afresh. So after a change to the physics or the judging, the two can differ until the run is repeated.

### Clearing the notebook

- **Clear earlier attempts** removes each line of this place's notebook that has a later line for the same day, and keeps the rest in order. It spares the notebook's one Best line, for as long as that's Best. It doesn't ask first, and it's off when it has nothing to remove.
- A line that's been cleared or pushed out stays gone, in every tab and after a reload, until its run is repeated.
- The page says how many lines went, as in "Removed 4 lines.", to a screen reader too. Those words show only in that tab, and stay until a day starts, the place changes or the page is reloaded.
- The focus stays in the notebook. A report stays on the same event, even if its own line goes, and the fitted parts, Day and the stars don't change.

### Saving, and several tabs

- Your instrument, stars and notebooks are kept in the browser, so clearing its storage loses them all. Tabs share them, and can't erase each other's stars or lines by saving at once.
- Whatever was saved is checked against its type as it's read. A damaged instrument, or a damaged place and day, gives way to the first one. A damaged award of stars or a damaged line is left out, and costs no others. A line whose figures are wrong but possible is believed.
- An early version of the page saved all its stars together. Those are read, or left out, as a whole.

### Taps and swipes

- When a tap or a click moves the view, a second press that lands within 1 second and 30 pixels of it does nothing. Any click that leaves something else under the finger counts as moving the view, as opening or closing the help does. Taps elsewhere and the keyboard work at once, and a swipe from that spot still scrolls.
- A button that's still under the finger can be pressed again. "Run the day" and "Skip to the end" are one button, which ignores only the second half of a double click.
- A swipe that scrolls leaves the levers alone, and so does a touch that stops a gliding page. A tap sets a lever as the finger lifts, and a drag once it has gone over 15 pixels sideways. The mouse and the keys set it at once.

### High contrast, and lost pictures

- With forced colors, a star that's won is solid, and one that isn't is hollow. The fitted parts and the chosen event have the theme's highlight. The pictures keep their own colors, and so does each key, on a scrap of the paper.
- After the browser's graphics restart, every picture comes back by itself, as it was.

## What's proved

The proofs are about the functions in site/src/rules, and hold for any ink, instrument, place and day. It's only tested that the ink is true to the physics, that the page shows the right answers, and that the browser saves and erases what it should.

- **Days.** Planning, recording and judging a day never panic. A day has just the events that its place asks for, and at least one earthquake. Each event has 25 minutes to itself on either side. It's only tested that the ground just trembles then, that a seed repeats its day, and that each place has the earthquakes that it promises.
- **The stops.** No ink is beyond them. A mark is at 25 mm exactly when the pen struck a stop while making it, however briefly. Where the pen is, when it strikes, and that the day's paper is made of those marks are only tested.
- **Verdicts.** Each event is listed once, in order, and judged from the ink of its own run's parts, place and day. Just the distant, regional and local ones count as earthquakes. An event's figures and verdict, the background and the background's time are as the rules say. Its ink reaches the close-up's threshold exactly when it's caught, and whatever is ignored is narrower than every earthquake that was caught that day. That levers of equal leverage draw the same ink is only tested.
- **Stars.** The totals count each event once. A day's stars are as the rules say, even if the pen hits a stop between events. A place has the most stars of any award saved for it, and an award never lowers them or changes another place's. That stars are awarded to the right place is only tested.
- **Hints.** Working out the advice never panics. A record is called clean exactly when it has no fault. Otherwise the advice blames the worst one, and swaps just one part for the winner's, unless all of those are fitted. The close-up's first event is as the rules say. Which part is picked, and which of two events that tie is blamed, are only tested.
- **A hint's reason** never blames rattles for the background, or says that the weight swings on or too freely, when the rules forbid that. It's only tested that true reasons are still given, and that the next run bears them out.
- **The notebook** has at most 12 lines, and never two for one run. A new line has its run's figures and stars. Which line is Best, and which goes when one is added, are as the rules say. That the latest run is on top is only tested, since no claim covers sorting the saved lines by time. So in these proofs, "latest" means highest in the notebook.
- **Saved lines.** A notebook has only lines that were saved for its place, and while it has room, no saved run is missing. It has a line with the most stars that were saved, unless two lines disagree about one run's stars. After a run, just the place's lines that it no longer has are picked for erasing.
- **Clearing** picks exactly the lines that the rules say, and any leftover saved lines of that place, so none can bring a removed run back. It never picks a day's latest line, the Best line or a line of another place. That the rest keep their order is only tested.
- **Comparing.** The choices are exactly the other runs of that place and day, in the notebook's order. Each event is listed once, as each run judged it alone, and is better or worse as the rules say. There are as many differences as parts that differ. Which parts they name, and the count of better and worse, are only tested.

The drawing, the views and the bench have indexes and sums that aren't proved safe. Each is checked when it's reached.

## What else is only tested

- **The physics.** Apart from friction and the stops, steady shaking is drawn within 8% and 0.1 mm of the chart's curve, for all 256 choices of parts at several leverages. With friction and the stops, each kind of event is drawn that close to a slow model, and each winner keeps within 0.3 mm of the model all through its first day. Away from friction, the stops and a lightly damped bounce, each dot on the chart is within a fifth and 0.1 mm of the curve.
- **The winners.** slow/every_day.stet tries each on all 9,999 days, and leaves a fingerprint that a test checks. That covers every day's timetable, and the winner's ink, verdicts and stars on the first twelve days. A change that altered none of those wouldn't force a new run. Other tests follow the hints' words to three stars, from instruments drawn at random.
- **The notebook and clearing** are compared with a plain list, on runs drawn at random.
- **The page.** Its tests play every place, and the example above. They read back the words, the figures, the focus, what's saved and the pictures' pixels. They use the keyboard alone, emulated touch, two tabs at once, damaged saves, several pixel densities, and windows from 320 pixels wide. The scripts in test/ check the sheet's labels, high contrast and a graphics restart in Chromium.

A touch that stops a gliding page was tried only by hand, and whether the paper's three lines can be told apart in gray was judged by eye. Nobody has tried a real phone, contrast theme, zoom, second screen or screen reader.

## Working on it

    stet prove --thorough
    stet test --thorough --scripts    # needs Chromium, and Python 3.10 or later

After changing the physics, the judging or a place, run this too, and commit what it writes. It takes a few minutes, and a test fails until you have.

    stet run slow/every_day.stet --release > slow/every_day.txt

| In site/src | What it has |
|-|-|
| rules/ | The physics, the judging, the hints and the notebook, with no vars or views |
| workshop.stet, game.stet | What's saved, and what's happening now |
| views/, draw/ | The markup, and the painting of the canvases |
| moves.stet, second_taps.stet | Each move of the view and the focus, and the guard against a second tap after one |
| samples.tests, helpers.tests | The values and the page steps that tests share |

The spec functions and the slow models, such as pen_model.tests and notebook_model.tests, repeat the code on purpose. Keep them apart from it, or one slip would change both.

The page uses Stet's look, tabs, dialog, tooltips, icons and data table. It leaves out these parts:

- "Compare with" is the browser's own select, since at most 12 plain choices need neither widgets/menus nor widgets/combobox. The levers are its own sliders, since widgets/range_slider is for two thumbs.
- extra/diff_view is for documents and code, not five parts. extra/zoomable would only enlarge the sheet's pixels, where the close-up draws an event afresh.
- Results stay in the report, so there are no toasts. There's only one main command, so there are no shortcuts.
- Stet's guard against double presses lasts only half a second, and doesn't stop a finger on a slider, so the page adds its own.
