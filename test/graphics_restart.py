#!/usr/bin/env python3
"""When the browser's graphics restart, every picture comes back by itself, as it was."""
from chromium import BUILD_A, BUILD_E, becomes_true, matches, open_page

# Only canvases on a GPU are lost, so this gives Chromium one that's drawn in software.
WITH_A_GPU = ["--enable-gpu", "--use-angle=swiftshader", "--enable-unsafe-swiftshader", "--ignore-gpu-blocklist"]

# Reading a canvas's own pixels would move it off the GPU, so this reads a copy.
PICTURES = matches("canvas") + """.map(canvas => {
    const copy = new OffscreenCanvas(canvas.width, canvas.height).getContext("2d", {willReadFrequently: true});
    copy.drawImage(canvas, 0, 0);
    const pixels = new Uint32Array(copy.getImageData(0, 0, canvas.width, canvas.height).data.buffer);
    return pixels.reduce((hash, pixel) => Math.imul(hash, 31) + pixel | 0, 0);
})"""
BLANK = 0


def restart_graphics(tab):
    tab.evaluate("""
        window.restored = new Set();
        addEventListener("contextrestored", event => restored.add(event.target), true)
    """)
    tab.call("Browser.crashGpuProcess")
    tab.wait_for("restored.size == document.querySelectorAll('canvas').length")


with open_page(*WITH_A_GPU) as tab:
    tab.resize(1280, 800)
    tab.run_with(BUILD_A)
    tab.run_with(BUILD_E)
    tab.press("Tram at 20:39")
    words = tab.texts("#report")
    assert becomes_true(lambda: BLANK not in tab.evaluate(PICTURES))
    restart_graphics(tab)
    assert becomes_true(lambda: BLANK not in tab.evaluate(PICTURES), 20), f"{tab.evaluate(PICTURES).count(BLANK)} are blank"
    assert len(tab.evaluate(PICTURES)) == 20
    assert tab.texts("#report") == words and tab.texts(".closer h3") == ["Tram at 20:39"]
    assert tab.evaluate("document.querySelector('#rival').selectedOptions[0].text").startswith("Plumb bob, Stiff")
