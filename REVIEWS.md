# Reviews

## 2027-01-08, at f87ba04

One small bug was found. No verdict or star was seen to break README.md's rules.

### Bug: a double tap on "Fit these parts" can fit the wrong levers

- **Input.** In a window of 390 × 800, run these in the attic on day 1:
  1. Plumb bob, Stiff, No oil, levers 5 and 4, Steel rod
  2. Plumb bob, Soft, No oil, levers 8 and 6, Steel rod
  3. The same with Cord
  4. The same with Cannonball
  5. The same with Olive oil

  Scroll until the top line's "Fit these parts" is about 400 pixels down the window, and tap its middle twice, 0.15 seconds apart. A double click does it too.
- **Right answer.** Levers 8 and 6. README.md says that the button "fits exactly the line's parts".
- **What it did.** The view moved to the shelf, and the levers were 8 and 7, with no warning. From 375 pixels down, they were 7 and 6. The wrong levers are saved, and the next run uses them. One tap gives the right ones, and so did a double tap from above 350 or below 450.

### For the owner to decide

Each was seen on the page. Those marked * are already named in README.md.

1. **Should clearing be so easy to hit by mistake?** On a phone 320 to 390 pixels wide, "Go to the notebook" puts "Clear earlier attempts" right under the finger. After the five runs above, at 390, a second tap about half a second later removed four lines for good. A quicker double tap was harmless. The ticket asks for no question first, and there's no undo.
2. **Should clearing remove a Best line?** * Run 5 and then 1, on day 1. The ticket calls 5 an earlier attempt, but the button is off. Then run 5 on day 2, and clear: day 1's three-star line goes, and its starless line stays.
3. **Should the ground stay on top while comparing?** * SPEC.md lays it over the scribble, but a comparison, which starts by itself, puts it underneath. At Tram street on day 1, run Anvil, Limp, Olive oil, levers 8 and 8, Rubber, and then Anvil, Soft, Olive oil, levers 10 and 8, Steel rod. At 390 pixels wide, neither the ground nor the other ink shows in any tram, even in the close-up. With no comparison, the ground there is black on navy, where the legend has orange.
4. **May a hint cost stars?** README.md says that it picks the part that "does most good on that day". At the fault on day 1, Cannonball, Soft, No oil, lever 8, Wire has one star. The hint's levers of 8 × 8 leave none, while the winner's Olive oil gives two. In 1.6% of random runs, the hint lost stars where another of the winner's parts wouldn't have.
5. **May the list of speeds disagree with a verdict?** At the fault on day 9475, with Flatiron, Firm, Lamp oil, lever 7, Steel rod, the regional earthquake is "Caught", and its speed is "Missed, as drawn". That kind of clash came twice in 20,000 runs.

The two rules about ringing that the owner has already decided behave as README.md says, in its own examples.

### What was tried

The built page was driven in Chromium, by mouse, emulated touch and keyboard, from 320 to 1920 pixels wide. No real phone or screen reader was used.

- **The rules.** 20,000 random runs of a native build were searched for verdicts, speeds and hints that disagree. Seventy were replayed on the page, and had the same figures, verdicts, stars and hint.
- **The notebook.** 220 random steps in two tabs (run, open, clear, change place, reload) matched a plain list, through 47 overflows and 9 clearings.
- **Two tabs.** Clearing as the other tab finishes a day, while it's frozen, or while it's on another page and then goes Back. Rerunning the line that the other tab is comparing with. The tabs always agreed.
- **Storage.** With it full or blocked, the page says that it couldn't save. With it full, a reload had every older line. Clearing outlasted an immediate reload.
- **Odd input.** Bad and unusual entries in Day, a day typed but not entered, double clicks, a held Enter, the weight let go outside its handle, ×1000 levers on a swinging weight, and clearing while the list is sorted by a comparison's column.
