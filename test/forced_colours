#!/usr/bin/env -S python3 -B
"""With forced colours, light and dark, words can be read and what's chosen stands out.

It goes by the pixels on the screen, since the browser overrides the styles.
"""
import json
from chromium import Browser, find

# For each box, the commonest colour in it, and the best contrast that any pixel has with that.
MEASURE = """(async (png, boxes) => {
    const bitmap = await createImageBitmap(new Blob([Uint8Array.from(atob(png), c => c.charCodeAt(0))]))
    const pen = new OffscreenCanvas(bitmap.width, bitmap.height).getContext('2d', {willReadFrequently: true})
    pen.drawImage(bitmap, 0, 0)
    const linear = c => c <= 10 ? c / 3295 : ((c / 255 + 0.055) / 1.055) ** 2.4
    const light = ([r, g, b]) => 0.2126 * linear(r) + 0.7152 * linear(g) + 0.0722 * linear(b) + 0.05
    return boxes.map(box => {
        const {data} = pen.getImageData(...box.map(length => Math.round(length * devicePixelRatio)))
        const counts = new Map()
        for (let at = 0; at < data.length; at += 4) {
            const colour = data.slice(at, at + 3).join()
            counts.set(colour, (counts.get(colour) ?? 0) + 1)
        }
        const colours = [...counts].sort((a, b) => b[1] - a[1]).map(([each]) => each.split(',').map(Number))
        const ratios = colours.map(colour => light(colour) / light(colours[0]))
        return [colours[0], Math.max(...ratios, ...ratios.map(ratio => 1 / ratio))]
    })
})"""

# The middle of an element's letters, which leaves out whatever is around them.
LETTERS = """(node => {
    const range = new Range()
    range.selectNodeContents(node)
    const box = range.getClientRects()[0] ?? node.getBoundingClientRect?.()
    return box && [box.x + 1, box.y + box.height / 5, box.width - 2, box.height * 3 / 5]
})"""


def measure(window, boxes):
    window.run("Promise.allSettled(document.getAnimations().map(each => each.finished)).then(() => 0)")
    places = window.run(boxes)
    png = window.call("Page.captureScreenshot")["data"]
    return window.run(f"{MEASURE}({json.dumps(png)}, {json.dumps(places)})")


def letters(window, selector, text=""):
    window.wait_for(find(selector, text))
    return measure(window, f"[{LETTERS}({find(selector, text)})]")[0]


def differ(one, other):
    return max(abs(a - b) for a, b in zip(one, other)) > 100


def chosen_ruling(window):
    window.press("See an example meeting", "Disputes")
    window.click("#choice-1", "“Priya Nair”")
    window.wait_for(find("#choice-1[aria-pressed=true]"))
    chosen, other = (letters(window, f"#choice-{at} .quote")[1] for at in [1, 0])
    if chosen < max(other, 4.5):
        yield f"The chosen ruling has a contrast of {chosen:.1f}, and another has {other:.1f}."

    # A strip down each choice, just inside where a plain border ends.
    edges = measure(window, """[...document.querySelectorAll('.choice')].map(each => each.getBoundingClientRect())
        .map(box => [box.x + 2, box.y + 15, 2, box.height - 30])""")
    if not all(differ(edges[1][0], edges[at][0]) for at in [0, 2]):
        yield "The chosen ruling doesn't stand out."


def selected_words(window, screen):
    for word in ["worked", "1998"]:
        window.click(".word", "retires")
        plain, _ = letters(window, ".word", word)
        window.click(".word", word)
        shade, contrast = letters(window, ".word.selected", word)
        if contrast < 4.5 or not differ(shade, plain):
            yield f"In {screen}, “{word}” goes from {plain} to {shade}, with a contrast of {contrast:.1f}."


def unreadable(window, screen):
    """Every piece of text that's in sight, and every name, apart from those of disabled controls."""
    window.run(f"""{{
        const top = document.querySelector('dialog[open]') ?? document.body
        const walker = document.createTreeWalker(top, NodeFilter.SHOW_TEXT)
        const nodes = [...top.querySelectorAll('.flag')]
        while (walker.nextNode()) {{
            if (/[A-Za-z0-9]/.test(walker.currentNode.data)) nodes.push(walker.currentNode)
        }}
        window.shown = nodes.filter(node => {{
            const box = {LETTERS}(node), parent = node.parentElement
            return box && box[2] > 2 && !parent.closest(':disabled, .sr-only')
                && parent.checkVisibility({{contentVisibilityAuto: true, visibilityProperty: true}})
                && box[1] > 0 && box[1] + box[3] < innerHeight
        }})
    }}""")
    texts = window.run("shown.map(node => node.dataset?.label ?? node.data)")
    assert len(texts) > 10, screen
    for text, (_, contrast) in zip(texts, measure(window, f"shown.map({LETTERS})")):
        if contrast < 4.5:
            yield f"In {screen}, “{text}” has a contrast of {contrast:.1f}."


def faults(window):
    yield from unreadable(window, "the first screen")
    yield from chosen_ruling(window)
    yield from unreadable(window, "a dispute")
    window.press("Mark it another way")
    yield from selected_words(window, "Mark it another way")
    yield from unreadable(window, "Mark it another way")
    window.press("Cancel")
    for part in ["Agreement", "Outcome", "Marks"]:
        window.press(part)
        yield from unreadable(window, part)

    window.visit("/?new")
    yield from unreadable(window, "the form")
    window.visit("/")
    window.press("Take a turn in the example")
    window.wait_for(find(".lobby"))
    yield from unreadable(window, "the screen between turns")
    window.press("Take Ben", "I'm Ben")
    yield from selected_words(window, "a turn")
    yield from unreadable(window, "a turn")
    window.press("Mark as unfinished")
    yield from unreadable(window, "an unfinished turn")


with Browser() as browser:
    found = []
    for theme in ["light", "dark"]:
        window, = browser.windows(1)

        # At this density, even a small letter has pixels of its own colour.
        window.resize(1280, height=1200, density=2)
        window.call("Emulation.setEmulatedMedia", features=[
            {"name": "forced-colors", "value": "active"},
            {"name": "prefers-color-scheme", "value": theme},
        ])
        found += [f"{theme}: {fault}" for fault in faults(window)]
    assert not found, "\n".join(found)
