#!/usr/bin/env python3
"""The sheet labels each event with the sign and the color of its outcome."""
from chromium import BUILD_A, BUILD_E, becomes_true, open_page

GREEN, BROWN, RED, PENCIL = "#1d7442", "#96610a", "#b3261e", "#73684f"

# A page test can read a canvas's pixels, but not its words. This notes those of the sheet's latest
# painting, which begins with the time of its first line.
NOTE_THE_WORDS = """{
    const fillText = CanvasRenderingContext2D.prototype.fillText;
    window.words = [];
    CanvasRenderingContext2D.prototype.fillText = function (text, ...rest) {
        if (this.canvas.matches(".sheet")) {
            if (text == "00:00") words = [];
            words.push([text.trim(), this.fillStyle]);
        }
        fillText.call(this, text, ...rest);
    }
}"""


def labels(tab):
    return sorted((text, color) for text, color in tab.evaluate("words") if ":" not in text)


def expect_labels(tab, right):
    assert becomes_true(lambda: labels(tab) == sorted(right)), labels(tab)


with open_page() as tab:
    tab.resize(1280, 800)
    tab.evaluate(NOTE_THE_WORDS)
    footsteps = 3 * [("Footsteps", PENCIL)]
    tab.run_with(BUILD_A)
    expect_labels(tab, [("✗ Regional earthquake", RED)] + 4 * [("! Tram", BROWN)] + footsteps)
    tab.run_with(BUILD_E)
    expect_labels(tab, [("✓ Regional earthquake", GREEN)] + 4 * [("Tram", PENCIL)] + footsteps)
