#!/usr/bin/env python3
"""When the browser's graphics restart, every picture comes back by itself, as it was."""
from chromium import BUILD_A, BUILD_E, becomes_true, matches, open_page

# Only canvases on a GPU are lost, so this gives Chromium one that's drawn in software.
WITH_A_GPU = ["--enable-gpu", "--use-angle=swiftshader", "--enable-unsafe-swiftshader", "--ignore-gpu-blocklist"]

# Reading a canvas's own pixels would move it off the GPU, so this reads a copy.
HASH = """canvas => {
    const copy = new OffscreenCanvas(canvas.width, canvas.height).getContext("2d", {willReadFrequently: true});
    copy.drawImage(canvas, 0, 0);
    const pixels = new Uint32Array(copy.getImageData(0, 0, canvas.width, canvas.height).data.buffer);
    return pixels.reduce((hash, pixel) => Math.imul(hash, 31) + pixel | 0, 0);
}"""
BLANK = 0


def pictures(tab, selector="canvas"):
    return tab.evaluate(f"{matches(selector)}.map({HASH})")


def restart_graphics(tab):
    tab.evaluate("""
        window.restored = new Set();
        addEventListener("contextrestored", event => restored.add(event.target), true)
    """)
    tab.call("Browser.crashGpuProcess")
    tab.wait_for("restored.size == document.querySelectorAll('canvas').length")


def expect_the_same_after_a_restart(tab, selector):
    tab.evaluate("new Promise(done => requestAnimationFrame(() => requestAnimationFrame(done)))")
    before = pictures(tab, selector)
    assert before and BLANK not in before
    restart_graphics(tab)
    assert becomes_true(lambda: pictures(tab, selector) == before, 20), (before, pictures(tab, selector))


with open_page(*WITH_A_GPU) as tab:
    tab.resize(1280, 800)
    tab.run_with(BUILD_A)
    tab.run_with(BUILD_E)
    tab.press("Tram at 20:39")
    words = tab.texts("#report")
    assert becomes_true(lambda: BLANK not in pictures(tab))
    restart_graphics(tab)
    assert becomes_true(lambda: BLANK not in pictures(tab), 20), f"{pictures(tab).count(BLANK)} are blank"
    assert len(pictures(tab)) == 20
    assert tab.texts("#report") == words and tab.texts(".closer h3") == ["Tram at 20:39"]
    assert tab.evaluate("document.querySelector('#compare-with').selectedOptions[0].text").startswith("Plumb bob, Stiff")

    # While a day is paused, even the table stands still, so every canvas can be compared.
    tab.press("Run the day")
    tab.press("Pause")
    expect_the_same_after_a_restart(tab, "canvas")

with open_page(*WITH_A_GPU) as tab:
    tab.resize(390, 800, pixel_ratio=2)
    tab.run_with(BUILD_A)
    tab.run_with(BUILD_E)
    tab.press("Next event")
    tab.fit(BUILD_A)
    expect_the_same_after_a_restart(tab, "canvas:not(.scene)")
