#!/usr/bin/env python3
"""Looks at the drawings in a light and a dark high-contrast theme, which a page test can't set."""
import json, sys
import chromium

# Compares two pictures of one place. A line's edges are blended with what's behind it, so this gives
# the contrast that the strongest third of the changed pixels reach.
CONTRAST = """async pictures => {
  const [shown, hidden] = await Promise.all(pictures.map(async text => {
    const bitmap = await createImageBitmap(new Blob([Uint8Array.from(atob(text), it => it.charCodeAt())]))
    const pen = new OffscreenCanvas(bitmap.width, bitmap.height).getContext("2d")
    pen.drawImage(bitmap, 0, 0)
    return pen.getImageData(0, 0, bitmap.width, bitmap.height).data
  }))
  const linear = value => value <= 10 ? value / 3294.6 : ((value / 255 + 0.055) / 1.055) ** 2.4
  const light = (bytes, at) =>
    0.05 + 0.2126 * linear(bytes[at]) + 0.7152 * linear(bytes[at + 1]) + 0.0722 * linear(bytes[at + 2])
  const ratios = []
  for (let at = 0; at < shown.length; at += 4) {
    const [a, b] = [light(shown, at), light(hidden, at)]
    if (a != b) ratios.push(Math.max(a / b, b / a))
  }
  return ratios.sort((a, b) => b - a)[Math.floor(ratios.length / 3)] ?? 1
}"""


# The matches that are drawn, by their classes and those around them. One of each kind is enough.
KINDS = """selector => {
  const kind = part => part.tagName == "MAIN" ? "" : `${kind(part.parentNode)} ${part.classList}`
  const drawn = [...document.querySelectorAll(selector)].filter(part => part.getClientRects().length)
  parts = Object.fromEntries(drawn.map(part => [kind(part).replace(/ +/g, " "), part]))
  return Object.keys(parts)
}"""


def faint_parts(tab, selector):
    """Tells of each kind of match whose contrast with what's behind it is under 3 to 1."""
    kinds = tab.run(f"({KINDS})({selector!r})")
    assert kinds, f"nothing matches {selector}"
    for kind in kinds:
        part = f"parts[{kind!r}]"
        x, y, width, height = tab.run(
            f"(box => [box.x, box.y, box.width, box.height])({part}.getBoundingClientRect())")
        clip = {"x": x - 4, "y": y - 4, "width": width + 8, "height": height + 8, "scale": 4}
        pictures = []
        for visibility in ["visible", "hidden"]:
            tab.run(f"{part}.style.visibility = {visibility!r}")
            pictures.append(tab.call("Page.captureScreenshot", clip=clip)["data"])
        tab.run(f"{part}.style.visibility = ''")
        if (ratio := tab.run(f"({CONTRAST})({json.dumps(pictures)})")) < 3:
            yield f"{kind.strip()} is {ratio:.1f} to 1"


def a_clue_and_the_chains(tab):
    tab.resize(1366, 860)
    tab.open_ride(3)
    tab.press("h")
    tab.expect(".aim", ["Top: Aim for 4.00 toward 3 o'clock."])
    for selector in [".home", ".gap", ".chain .arrow", ".aim-arrow"]:
        yield from faint_parts(tab, selector)


def every_mark_in_the_panels(tab):
    # Between them these have a leader, an aim of no pull, decks with none and closed chains.
    for ride, keys, width in [(12, "h" * 19, 1366), (2, "h" * 8, 1366), (3, "q", 390)]:
        tab.resize(width, 860)
        tab.open_ride(ride)
        tab.press(keys)

        # Marks cross one another, so each is looked at alone on its panel.
        tab.run("for (it of document.querySelectorAll('.chain, .compass')) it.style.visibility = 'hidden'")
        yield from faint_parts(tab, ":is(.chain, .compass) :not(g)")


def an_aim_that_its_deck_has_reached(tab):
    tab.resize(1366, 860)
    tab.open_ride(3)
    tab.press("hh")
    yield from faint_parts(tab, ".aim-arrow")


def the_carousel_through_a_full_turn(tab):
    tab.resize(1366, 860)
    tab.open_ride(3)
    for _ in range(12):
        tab.press("qaz")
        yield from faint_parts(tab, "#picture .arrow")


faults = []
with chromium.new_profile() as profile, chromium.opened(profile) as tab:
    for theme in ["light", "dark"]:
        tab.set_media(forced_colors="active", prefers_color_scheme=theme)
        for case in [a_clue_and_the_chains, every_mark_in_the_panels,
                     an_aim_that_its_deck_has_reached, the_carousel_through_a_full_turn]:
            faults += [f"{theme}, {case.__name__}: {fault}" for fault in case(tab)]

sys.exit("\n".join(faults) or None)
