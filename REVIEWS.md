# Reviews

## 2027-01-08, at f87ba04

One small bug was found. No verdict or star was seen to break README.md's rules.

### Bug: a double tap on "Fit these parts" can fit the wrong levers

- **Input.** In a window of 390 × 800, run these in the attic on day 1:
  1. Plumb bob, Stiff, No oil, levers 5 and 4, Steel rod
  2. Plumb bob, Soft, No oil, levers 8 and 6, Steel rod
  3. The same with Cord
  4. The same with Cannonball
  5. The same with Olive oil

  Scroll until the top line's "Fit these parts" is about 400 pixels down the window, and tap its middle twice, 0.15 seconds apart. A double click does it too.
- **Right answer.** Levers 8 and 6. README.md says that the button "fits exactly the line's parts".
- **What it did.** The view moved to the shelf, and the levers were 8 and 7, with no warning. From 375 pixels down, they were 7 and 6. The wrong levers are saved, and the next run uses them. One tap gives the right ones, and so did a double tap from above 350 or below 450.

### For the owner to decide

Each was seen on the page. Those marked * are already named in README.md.

1. **Should clearing be so easy to hit by mistake?** On a phone 320 to 390 pixels wide, "Go to the notebook" puts "Clear earlier attempts" right under the finger. After the five runs above, at 390, a second tap about half a second later removed four lines for good. A quicker double tap was harmless. The ticket asks for no question first, and there's no undo.
2. **Should clearing remove a Best line?** * Run 5 and then 1, on day 1. The ticket calls 5 an earlier attempt, but the button is off. Then run 5 on day 2, and clear: day 1's three-star line goes, and its starless line stays.
3. **Should the ground stay on top while comparing?** * SPEC.md lays it over the scribble, but a comparison, which starts by itself, puts it underneath. At Tram street on day 1, run Anvil, Limp, Olive oil, levers 8 and 8, Rubber, and then Anvil, Soft, Olive oil, levers 10 and 8, Steel rod. At 390 pixels wide, neither the ground nor the other ink shows in any tram, even in the close-up. With no comparison, the ground there is black on navy, where the legend has orange.
4. **May a hint cost stars?** README.md says that it picks the part that "does most good on that day". At the fault on day 1, Cannonball, Soft, No oil, lever 8, Wire has one star. The hint's levers of 8 × 8 leave none, while the winner's Olive oil gives two. In 1.6% of random runs, the hint lost stars where another of the winner's parts wouldn't have.
5. **May the list of speeds disagree with a verdict?** At the fault on day 9475, with Flatiron, Firm, Lamp oil, lever 7, Steel rod, the regional earthquake is "Caught", and its speed is "Missed, as drawn". That kind of clash came twice in 20,000 runs.

The two rules about ringing that the owner has already decided behave as README.md says, in its own examples.

### What was tried

The built page was driven in Chromium, by mouse, emulated touch and keyboard, from 320 to 1920 pixels wide. No real phone or screen reader was used.

- **The rules.** 20,000 random runs of a native build were searched for verdicts, speeds and hints that disagree. Seventy were replayed on the page, and had the same figures, verdicts, stars and hint.
- **The notebook.** 220 random steps in two tabs (run, open, clear, change place, reload) matched a plain list, through 47 overflows and 9 clearings.
- **Two tabs.** Clearing as the other tab finishes a day, while it's frozen, or while it's on another page and then goes Back. Rerunning the line that the other tab is comparing with. The tabs always agreed.
- **Storage.** With it full or blocked, the page says that it couldn't save. With it full, a reload had every older line. Clearing outlasted an immediate reload.
- **Odd input.** Bad and unusual entries in Day, a day typed but not entered, double clicks, a held Enter, the weight let go outside its handle, ×1000 levers on a swinging weight, and clearing while the list is sorted by a comparison's column.

## 2027-01-08, a second look, at 1bd550d

Two bugs were found, both in what the page draws. Neither changes a verdict or anything that's saved. The code is the same as in the review above, so its bug and questions still stand.

### Bug 1: in high contrast, stars that weren't won look won

- **Input.** Turn on forced colors, as Windows' contrast themes do. Here that was Chromium's emulation of `forced-colors: active`, in light and in dark. With nothing saved, run the first instrument in the attic on day 1.
- **Right answer.** No stars for any place or for the notebook's line, since the report says "Caught 0 of 1 earthquake". The shelf should show which parts are fitted.
- **What it did.** The five places that had never been played each showed three solid stars, and so did the starless line. After a win, the three-star line's stars looked just the same. Only the chosen place's tab and the report's goals were right. On the shelf, all 16 parts had the same border and background, so none looked fitted. The legends' lines were all one color, and the key for the other run's ink was blank.

### Bug 2: the paper stays blank after the browser's graphics restart

- **Input.** In Chromium with accelerated canvases, run a day to its report. Then restart the graphics process, as a driver's reset would. Here that was DevTools' `Browser.crashGpuProcess`, with Chromium started by `--use-angle=swiftshader --enable-unsafe-swiftshader --ignore-gpu-blocklist --enable-gpu`.
- **Right answer.** The pictures come back, as the table's does, since the browser restored all 20 canvases. SPEC.md has the report show the scribble, the ground and the speeds.
- **What it did.** The sheet, the close-up, the chart and the shelf's 16 icons were still blank 30 seconds later, with no message. Opening the line again brought back the report's three. The icons stayed blank through that and through another run, and came back on a reload.

### For the owner to decide

Each was seen on the page. The one marked * is already named in README.md.

1. **Should scrolling on a phone move a lever?** At 390 × 800, with levers 5 and 4, swipe straight up from near the right end of the first lever's track. The page scrolls, and the levers are saved as 9 and 4. A plain slider in Chromium does the same, but these are over half the screen wide, and lie on the way to "Run the day".
2. **May "Skip to the end" start another day?** While day 1 plays, type 9 in Day without Enter, and click "Skip to the end". Day 1 is abandoned, with no report, line or stars, and day 9 starts playing. One arrow key on the places' tabs also abandons a day without a word.
3. **May a hint's reason contradict the shelf?** At the Lighthouse on day 1, run Plumb bob, Limp, Olive oil, levers 10 and 9, Wire. The hint says "The weight swings too freely", while the shelf says "Creeps through the oil". With three levers of 10 and Cord, it says "The weight goes on swinging between events", though that weight can't bounce at all. In 24 of 16,896 runs, one of those was said of a weight that creeps or "Settles at once".
4. **Should damage to an early version's stars cost them all?** * Win the attic and Tram street at 668151c, and then change the attic's saved 3 to 9. Today's page shows no stars in either, and says nothing. It took an edit by hand.

### What was tried

The built page was driven in headless Chromium. No real phone, contrast theme or screen reader was used.

- **Upgrades.** Stars, parts and lines saved by builds of 668151c, f4ac436 and 8273631 all reached today's page, even with the old tabs still open and winning.
- **Leaving and coming back.** Back, with and without the browser's page cache, after another tab had changed the parts. Quitting the browser, killing it two seconds after a run, and clearing the site's data under an open tab. A run was lost only when the tab or browser was forced shut within a moment of the day's end.
- **A line with wrong but possible stars** was believed and marked Best, as README.md says. It awarded nothing, and running it again put it right.
- **Hints.** A native build ran all 256 choices of parts with 11 sets of levers on each place's day 1, and their reasons were compared with the shelf's words. On the page, the hints alone won all 18 stars on day 9999 in 19 runs, whose verdicts fitted their figures.
- **Playing and reading.** A whole day in real time, with Pause, Slow and the help open at its end. Clicking each event on the sheet, sorting the list both ways, and dragging levers before "Fit these parts" or another tab's change.
- **Screens and settings.** A phone on its side, a short window, 24-pixel text, and German, Arabic and Turkish locales. At 320 pixels wide, the chart's "Footsteps" and "Tram" labels overlap by a letter in this machine's font.
- **Double taps** on Open, "Next" and "Back to the parts" were harmless 0.15 seconds apart. At 0.45 seconds, the last two sometimes pressed a part or a place that had scrolled under the finger.
