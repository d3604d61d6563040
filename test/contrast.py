#!/usr/bin/env python3
"""Looks at the drawings in a light and a dark high-contrast theme, which a page test can't set."""
import json, sys
import chromium

# Compares two pictures of one place. A line's edges are blended with what's behind it, so this gives
# the contrast that the strongest third of the changed pixels reach.
CONTRAST = """async pictures => {
  const [shown, hidden] = await Promise.all(pictures.map(async text => {
    const bitmap = await createImageBitmap(new Blob([Uint8Array.from(atob(text), it => it.charCodeAt())]))
    const pen = new OffscreenCanvas(bitmap.width, bitmap.height).getContext("2d")
    pen.drawImage(bitmap, 0, 0)
    return pen.getImageData(0, 0, bitmap.width, bitmap.height).data
  }))
  const linear = value => value <= 10 ? value / 3294.6 : ((value / 255 + 0.055) / 1.055) ** 2.4
  const light = (bytes, at) =>
    0.05 + 0.2126 * linear(bytes[at]) + 0.7152 * linear(bytes[at + 1]) + 0.0722 * linear(bytes[at + 2])
  const ratios = []
  for (let at = 0; at < shown.length; at += 4) {
    const [a, b] = [light(shown, at), light(hidden, at)]
    if (a != b) ratios.push(Math.max(a / b, b / a))
  }
  return ratios.sort((a, b) => b - a)[Math.floor(ratios.length / 3)] ?? 1
}"""


def faint_parts(tab, selector):
    """Each match whose contrast with what's behind it is under 3 to 1."""
    count = tab.run(f"(parts = document.querySelectorAll({selector!r})).length")
    assert count > 0, f"nothing matches {selector}"
    for at in range(count):
        part = f"parts[{at}]"
        x, y, width, height = tab.run(
            f"(box => [box.x, box.y, box.width, box.height])({part}.getBoundingClientRect())")
        clip = {"x": x - 4, "y": y - 4, "width": width + 8, "height": height + 8, "scale": 4}
        pictures = []
        for visibility in ["", "hidden"]:
            tab.run(f"{part}.style.visibility = {visibility!r}")
            pictures.append(tab.call("Page.captureScreenshot", clip=clip)["data"])
        tab.run(f"{part}.style.visibility = ''")
        if (ratio := tab.run(f"({CONTRAST})({json.dumps(pictures)})")) < 3:
            name = tab.run(f"[{part}.parentNode, {part}].map(it => it.classList[0] ?? it.tagName)")
            yield f"{' '.join(name)} is {ratio:.1f} to 1"


def a_clue_and_the_chains(tab):
    tab.resize(1366, 860)
    tab.open_ride(3)
    tab.press("h")
    tab.expect(".aim", ["Top: Aim for 4.00 toward 3 o'clock."])
    for selector in [".home", ".gap", ".chain .arrow", ".aim-arrow"]:
        yield from faint_parts(tab, selector)


faults = []
with chromium.new_profile() as profile, chromium.opened(profile) as tab:
    for theme in ["light", "dark"]:
        tab.set_media(forced_colors="active", prefers_color_scheme=theme)
        for case in [a_clue_and_the_chains]:
            faults += [f"{theme}, {case.__name__}: {fault}" for fault in case(tab)]

sys.exit("\n".join(faults) or None)
