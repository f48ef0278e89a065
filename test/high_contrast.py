#!/usr/bin/env python3
"""With forced colors, in light and in dark, the page's pixels still say what they should."""
import collections

from chromium import BUILD_A, BUILD_E, matches, open_page

PIXEL_RATIO = 2


class Screenshot:
    """The whole page, as it looks now."""

    def __init__(self, tab):
        self.tab = tab
        tab.evaluate("Promise.allSettled(document.getAnimations().map(it => it.finished))")
        png = tab.call("Page.captureScreenshot")["data"]
        tab.evaluate(f"""(async () => {{
            const bytes = Uint8Array.from(atob("{png}"), it => it.charCodeAt(0));
            const picture = await createImageBitmap(new Blob([bytes]));
            window.shot = new OffscreenCanvas(picture.width, picture.height).getContext("2d");
            shot.drawImage(picture, 0, 0);
        }})()""")

    def pixels(self, box):
        """The colors in a box, by their columns and rows."""
        x, y, width, height = (round(PIXEL_RATIO * box[side]) for side in ["x", "y", "width", "height"])
        data = self.tab.evaluate(f"[...shot.getImageData({x}, {y}, {width}, {height}).data]")
        return {(i % width, i // width): tuple(data[4 * i:4 * i + 3]) for i in range(width * height)}

    def boxes(self, selector):
        return self.tab.evaluate(f"{matches(selector)}.map(it => it.getBoundingClientRect().toJSON())")


def contrast(one, other):
    """WCAG's ratio, from 1 to 21."""
    def luminance(color):
        linear = [c / 3294.6 if c <= 10 else ((c / 255 + 0.055) / 1.055) ** 2.4 for c in color]
        return 0.2126 * linear[0] + 0.7152 * linear[1] + 0.0722 * linear[2]

    dark, light = sorted(map(luminance, [one, other]))
    return (light + 0.05) / (dark + 0.05)


def inside(box):
    """Leaves out any border, which could pass for the words in it."""
    return dict(x=box["x"] + 1.5, y=box["y"] + 3, width=min(box["width"] - 3, 60), height=box["height"] - 6)


def backdrop(pixels):
    return collections.Counter(pixels.values()).most_common(1)[0][0]


def is_readable(pixels):
    behind = backdrop(pixels)
    return any(contrast(color, behind) >= 4.5 for color in set(pixels.values()))


def look_of(star):
    """A star is solid if it has ink at its center, and "?" if it's too faint to tell."""
    behind = star[0, 0]
    colors = {color for color in set(star.values()) if contrast(color, behind) >= 3}
    ink = [point for point, color in star.items() if color in colors]
    if not ink:
        return "?"
    return "★" if tuple(round(sum(axis) / len(ink)) for axis in zip(*ink)) in ink else "☆"


def stars_seen(shot, holders):
    looks = "".join(look_of(shot.pixels(box)) for box in shot.boxes(f"{holders} .stars > span"))
    return [looks[i:i + 3] for i in range(0, len(looks), 3)]


def parts_seen_fitted(shot):
    """Those whose tiles stand out from the page, just inside their left edges."""
    page = backdrop(shot.pixels(dict(x=0, y=0, width=4, height=4)))
    tiles = zip(shot.tab.texts(".choice"), shot.boxes(".choice"))
    return [name for name, box in tiles
            if contrast(backdrop(shot.pixels(dict(box, x=box["x"] + 2, width=3))), page) >= 3]


def key_colors(shot):
    """Each key's own color and the one behind it, without the blends at its edges."""
    keys = {}
    for name, box in zip(shot.tab.texts(".legend li"), shot.boxes(".legend li")):
        pixels = shot.pixels(dict(x=box["x"], y=box["y"] + box["height"] / 2 - 5, width=16, height=10))
        keys[name] = {color for color, _ in collections.Counter(pixels.values()).most_common(2)}
    return keys


def set_theme(tab, theme, forced_colors="active"):
    features = {"forced-colors": forced_colors, "prefers-color-scheme": theme}
    tab.call("Emulation.setEmulatedMedia", features=[dict(name=name, value=value) for name, value in features.items()])
    return Screenshot(tab)


def expect(what, found, right):
    if found != right:
        failures.append(f"{what}: found {found}, but it should be {right}")


def check_a_win(tab):
    """After a starless run and then a win."""
    lines = {"Your pen's ink": (0x1c, 0x21, 0x50), "The other run's ink": (0xae, 0xe8, 0xee),
             "The ground, enlarged ×103": (0xec, 0x76, 0x20)}
    for theme in ["light", "dark"]:
        shot = set_theme(tab, theme)
        expect(f"{theme}, the places' stars", stars_seen(shot, "[role=tab]"), ["★★★"] + 5 * ["☆☆☆"])
        expect(f"{theme}, the lines' stars", stars_seen(shot, "#notebook"), ["★★★", "☆☆☆"])
        expect(f"{theme}, the fitted parts", parts_seen_fitted(shot), ["Cannonball", "Soft", "Olive oil", "Cord"])
        keys = key_colors(shot)
        expect(f"{theme}, keys unlike their lines", [name for name in lines if lines[name] not in keys[name]], [])
        chosen = "#report [aria-current=true]"
        expect("the chosen event", tab.texts(chosen), ["Regional earthquake"])
        name = shot.pixels(inside(shot.boxes(chosen)[0]))
        expect(f"{theme}, the chosen event is readable", is_readable(name), True)


# The box of each piece of text that shows, apart from that of a control that's off.
WORDS = """(() => {
    const words = [], walker = document.createTreeWalker(document.body, NodeFilter.SHOW_TEXT);
    while (walker.nextNode()) {
        const text = walker.currentNode, holder = text.parentElement, range = new Range();
        range.selectNode(text);
        const box = range.getClientRects()[0];
        if (box?.width > 4 && /\\w/.test(text.data) && !holder.closest(":disabled, .sr-only")
            && holder.checkVisibility({visibilityProperty: true})) words.push([text.data, box.toJSON()]);
    }
    return words;
})()"""


def check_everything(tab):
    """Whatever the page has on it, the eye gets what a screen reader or the usual colors give."""
    usual_keys = key_colors(set_theme(tab, "light", forced_colors="none"))
    labels = tab.evaluate(f"{matches('.stars')}.map(it => it.ariaLabel)")
    stars = [("★" * int(label[0])).ljust(3, "☆") for label in labels]
    for theme in ["light", "dark"]:
        shot = set_theme(tab, theme)
        expect(f"{theme}, the stars", stars_seen(shot, "main"), stars)
        expect(f"{theme}, the fitted parts", parts_seen_fitted(shot), tab.texts(".choice:has(:checked)"))

        # That includes the paper behind a key, without which dark ink would be lost in the dark.
        keys = key_colors(shot)
        expect(f"{theme}, keys that have changed", [name for name in keys if keys[name] != usual_keys[name]], [])
        faint = [words for words, box in tab.evaluate(WORDS) if not is_readable(shot.pixels(inside(box)))]
        expect(f"{theme}, words that can't be read", faint, [])


failures = []
with open_page() as tab:
    tab.resize(1280, 3600, PIXEL_RATIO)
    tab.run_with(BUILD_A)
    tab.run_with(BUILD_E)
    check_a_win(tab)

    # These give a line with two stars, and every key that a legend can have.
    tab.run_with(dict(BUILD_A, spring="soft", levers=[8, 6]))
    tab.run_with(dict(BUILD_E, oil="dry"))
    tab.press("Tram at 05:08")
    tab.fit(dict(BUILD_E, weight="anvil", oil="thick", link="rubber"))
    expect("the kinds of key", len(set(tab.evaluate(f"{matches('.legend li')}.map(it => it.className)"))), 10)
    check_everything(tab)

    # The chosen place has its own colors, so it's tried without stars too.
    tab.evaluate(f"{matches('[role=tab]')}[1].click()")
    check_everything(tab)

assert not failures, "\n" + "\n".join(failures)
