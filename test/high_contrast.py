#!/usr/bin/env python3
"""With forced colors, in light and in dark, the page's pixels still say what they should."""
import collections

from chromium import BUILD_A, BUILD_E, matches, open_page

PIXEL_RATIO = 2


class Screenshot:
    """The whole page, as it looks now."""

    def __init__(self, tab):
        self.tab = tab
        tab.evaluate("Promise.allSettled(document.getAnimations().map(it => it.finished))")
        png = tab.call("Page.captureScreenshot")["data"]
        tab.evaluate(f"""(async () => {{
            const bytes = Uint8Array.from(atob("{png}"), it => it.charCodeAt(0));
            const picture = await createImageBitmap(new Blob([bytes]));
            window.shot = new OffscreenCanvas(picture.width, picture.height).getContext("2d");
            shot.drawImage(picture, 0, 0);
        }})()""")

    def pixels(self, box):
        """The colors in a box, by their columns and rows."""
        x, y, width, height = (round(PIXEL_RATIO * box[side]) for side in ["x", "y", "width", "height"])
        data = self.tab.evaluate(f"[...shot.getImageData({x}, {y}, {width}, {height}).data]")
        return {(i % width, i // width): tuple(data[4 * i:4 * i + 3]) for i in range(width * height)}

    def boxes(self, selector):
        return self.tab.evaluate(f"{matches(selector)}.map(it => it.getBoundingClientRect().toJSON())")


def contrast(one, other):
    """WCAG's ratio, from 1 to 21."""
    def luminance(color):
        linear = [c / 3294.6 if c <= 10 else ((c / 255 + 0.055) / 1.055) ** 2.4 for c in color]
        return 0.2126 * linear[0] + 0.7152 * linear[1] + 0.0722 * linear[2]

    dark, light = sorted(map(luminance, [one, other]))
    return (light + 0.05) / (dark + 0.05)


def backdrop(pixels):
    return collections.Counter(pixels.values()).most_common(1)[0][0]


def is_readable(pixels):
    behind = backdrop(pixels)
    return any(contrast(color, behind) >= 4.5 for color in set(pixels.values()))


def look_of(star):
    """A star is solid if it has ink at its center, and "?" if it's too faint to tell."""
    behind = star[0, 0]
    colors = {color for color in set(star.values()) if contrast(color, behind) >= 3}
    ink = [point for point, color in star.items() if color in colors]
    if not ink:
        return "?"
    return "★" if tuple(round(sum(axis) / len(ink)) for axis in zip(*ink)) in ink else "☆"


def stars_seen(shot, holders):
    looks = "".join(look_of(shot.pixels(box)) for box in shot.boxes(f"{holders} .stars > span"))
    return [looks[i:i + 3] for i in range(0, len(looks), 3)]


def parts_seen_fitted(shot):
    """Those whose tiles stand out from the page, just inside their left edges."""
    page = backdrop(shot.pixels(dict(x=0, y=0, width=4, height=4)))
    tiles = zip(shot.tab.texts(".choice"), shot.boxes(".choice"))
    return [name for name, box in tiles
            if contrast(backdrop(shot.pixels(dict(box, x=box["x"] + 2, width=3))), page) >= 3]


def key_colors(shot):
    """The colors in each legend's keys, apart from the blends at their edges."""
    keys = {}
    for name, box in zip(shot.tab.texts(".legend li"), shot.boxes(".legend li")):
        pixels = shot.pixels(dict(x=box["x"], y=box["y"] + box["height"] / 2 - 5, width=9, height=10))
        keys[name] = {color for color, count in collections.Counter(pixels.values()).items() if count >= 12}
    return keys


def set_theme(tab, theme, forced_colors="active"):
    features = {"forced-colors": forced_colors, "prefers-color-scheme": theme}
    tab.call("Emulation.setEmulatedMedia", features=[dict(name=name, value=value) for name, value in features.items()])
    return Screenshot(tab)


def expect(what, found, right):
    if found != right:
        failures.append(f"{what}: found {found}, but it should be {right}")


def check_a_win(tab):
    """After a starless run and then a win."""
    lines = {"Your pen's ink": (0x1c, 0x21, 0x50), "The other run's ink": (0xae, 0xe8, 0xee),
             "The ground, enlarged ×103": (0xec, 0x76, 0x20)}
    for theme in ["light", "dark"]:
        shot = set_theme(tab, theme)
        expect(f"{theme}, the places' stars", stars_seen(shot, "[role=tab]"), ["★★★"] + 5 * ["☆☆☆"])
        expect(f"{theme}, the lines' stars", stars_seen(shot, "#notebook"), ["★★★", "☆☆☆"])
        expect(f"{theme}, the fitted parts", parts_seen_fitted(shot), ["Cannonball", "Soft", "Olive oil", "Cord"])
        keys = key_colors(shot)
        expect(f"{theme}, keys unlike their lines", [name for name in lines if lines[name] not in keys[name]], [])
        chosen = "#report [aria-current=true]"
        expect("the chosen event", tab.texts(chosen), ["Regional earthquake"])
        box = shot.boxes(chosen)[0]
        name = shot.pixels(dict(x=box["x"] + 3, y=box["y"] + 3, width=box["width"] - 6, height=box["height"] - 6))
        expect(f"{theme}, the chosen event is readable", is_readable(name), True)


failures = []
with open_page() as tab:
    tab.resize(1280, 3600, PIXEL_RATIO)
    tab.run_with(BUILD_A)
    tab.run_with(BUILD_E)
    check_a_win(tab)

assert not failures, "\n" + "\n".join(failures)
