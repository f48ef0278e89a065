# Build an Earthquake Pen

Assemble a seismograph from a weight, a spring, an oil damper, levers and a link, and see whether it records a far earthquake or only the trams outside. It's a web page that draws on a 2D canvas, written in Stet. Stet's pages are experimental, and this one has been tried only in Chromium.

1. Pick parts from the shelf. Pull the weight, or try a shake, to see what they do.
2. Press **Run the day**. The table plays a seeded day while the drum turns.
3. Read the paper. It has the true ground motion over your ink, a chart of the speeds that were magnified or missed, a verdict on each event, and a hint.

There are six places, with three stars to win in each. A day's number is its seed. Your instrument and your stars are kept in the browser.

    stet run --watch                  # serves the page, and needs Node 22.15 or later
    stet prove --thorough
    stet test --thorough --scripts    # the page tests need Chromium
    stet run slow/every_day.stet --release    # after changing the physics, the judging or a place

## The rules

- **An earthquake is caught only when its ink stands clearly above the background scribble.** The background is the pen's widest swing between events, and counts as at least 1 mm. "Clearly" means three times that.
- **Every event is listed exactly once,** as caught, missed or correctly ignored.
- **A pen that hits its stop records nothing beyond it.** The stops are 25 mm to each side.
- **A loud tram or footsteps is never correctly ignored.** It's a false alarm when it stands clearly above the background, and also when its ink reaches both 10 mm and three times the widest ink in the 25 minutes just before it. So a tram that comes while the pen is still swinging widely can pass as ignored.
- **Following the hints wins, and never leads back to an instrument already tried.** A hint names the worst fault on the paper, and asks for one change to one part. The levers count as one part, and the hint gives their leverage. Each place has a known winner, and the hint fits whichever of its parts does most good on that day, so it takes at most five hints. The same instrument, place and day always give the same hint.

The brief left these open, so they were decided here:

- A tram or a footstep that stands out is listed as *caught*, and marked as a false alarm, since the brief has only three verdicts.
- An earthquake that's cut off by the stop can still be caught, but that costs a star.
- Events never overlap, and a day is squeezed into 144 seconds of shaking.
- The sizes and speeds were chosen for play. The picture exaggerates how far the table and the weight move.

## What's proved

- For any ink, an event is caught exactly when its ink reaches three times the background, or it's a tram or footsteps that reaches both 10 mm and three times the ink just before it. That background is as defined above. Apart from such a tram or footsteps, nothing is caught by a mark under 3 mm, or by one that any scribble between events rivals.
- The line that the close-up is given for an event is reached exactly when that event is caught.
- The logbook has each of the day's events once, in order, and is judged from the ink that was recorded. An earthquake is never "correctly ignored", and nothing else is ever "missed". Which kinds count as earthquakes is only tested.
- A pen that reaches past 25 mm marks exactly 25 mm, and one that doesn't marks where it is. The type of ink can hold nothing beyond the stops.
- No two events overlap.
- There's a hint exactly when the logbook has a miss, a false alarm or a swing at the stop. It changes just one part, and leaves one fewer that differs from the place's winner. That there's such a part left, because the winner itself never loses, is checked on every call and only tested.
- The totals count each line of the logbook once, under its own verdict. There are no stars without a caught earthquake. With one, there are three exactly when the logbook has no miss, no false alarm and no swing at the stop.

## What's only tested

- The physics. For all 256 choices of parts, once the weight has settled, and apart from friction and the stops, steady shaking is drawn within 8% and 0.1 mm of the chart's curve.
- That a seed repeats its day, and that the day has all of its place's events.
- That each place's winner earns three stars. The tests try the first twelve days and some later ones, and slow/every_day.stet tries all 9,999.
- Which fault and which part a hint picks, and its words. The tests follow those words to three stars, from instruments drawn at random.
- All that the page shows and does. Its tests read back the figures, the list, and pixels of the drum, the sheet, the close-up and the chart.

## The code

In site/src, rules/ has the physics and the judging, with no vars or views. workshop.stet has what's saved, and game.stet what's happening now. draw/ paints the canvases, and views/ has the markup.

It uses Stet's look, tabs, dialog, tooltips, icons and data table. It leaves out extra/zoomable, which would only enlarge the sheet's pixels, where the close-up draws an event afresh. It also leaves out toasts, since results stay in the report, and shortcuts, since there's only one main command.
