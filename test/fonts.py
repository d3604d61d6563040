#!/usr/bin/env python3
"""Measures the page with the browser's font enlarged, which a page test can't do."""
import sys
import chromium

# Lists what's wrong with the page as it stands.
FAULTS = """(() => {
  const faults = new Set()
  const box = it => it.getBoundingClientRect()
  const all = selector => [...document.querySelectorAll(selector)].filter(it => box(it).width > 1)
  const name = it => (it.ariaLabel ?? it.textContent).trim()
  const middle = it => new DOMRect(box(it).x + box(it).width / 2, box(it).y + box(it).height / 2)
  const overlaps = (a, b) => a.left < b.right && b.left < a.right && a.top < b.bottom && b.top < a.bottom
  const width = document.documentElement.clientWidth
  const holds = (a, b) => a.left - 0.5 <= b.left && b.right <= a.right + 0.5
  const page = new DOMRect(0, 0, width)

  if (document.documentElement.scrollWidth > width) faults.add("it scrolls sideways")
  for (const it of all("button, .plate, .chain, .compass, .mount, .ticket, dialog")) {
    if (!holds(page, box(it))) faults.add(`"${name(it)}" is cut off at the side`)
    if (it.matches("dialog") && it.scrollWidth > it.clientWidth) faults.add(`"${name(it)}" scrolls sideways`)
  }

  // Every line of words is inside its button or its panel, and clear of the other words there.
  const lines = []
  for (const it of all("main *:not(svg *, .sr-only)").filter(it => it.checkVisibility())) {
    for (const text of [...it.childNodes].filter(node => node.data?.trim() && node.nodeType == 3)) {
      const [range, home] = [new Range(), it.closest("button, .plate, .ticket, dialog, main")]
      range.selectNode(text)
      for (const line of range.getClientRects()) {
        const core = new DOMRect(line.x + 1, line.y + line.height / 4, line.width - 2, line.height / 2)
        const is_level = home.matches("dialog") || box(home).top <= core.top && core.bottom <= box(home).bottom
        if (!holds(box(home), line) || !is_level) faults.add(`"${text.data}" spills out`)
        if (lines.some(other => other.home == home && overlaps(other.core, core))) {
          faults.add(`"${text.data}" lies over other words`)
        }
        lines.push({ home, core })
      }
    }
  }

  const buttons = all(document.querySelector("dialog") ? "dialog button" : "button")
  for (const [at, button] of buttons.entries()) {
    const under = buttons.slice(0, at).find(other => overlaps(box(other), box(button)))
    if (under) faults.add(`"${name(button)}" covers "${name(under)}"`)
    if (!button.closest("dialog") && all(".mount").some(mount => overlaps(box(button), middle(mount)))) {
      faults.add(`"${name(button)}" covers the middle of a mount`)
    }
  }

  for (const ticket of all(".ticket")) {
    const under = all(".mount, .plate, button:not(:is(.ticket, dialog) *)").find(it => overlaps(box(it), box(ticket)))
    if (under) faults.add(`the ticket covers "${name(under)}"`)
  }

  const start = box(document.querySelector(".start"))
  if (Math.min(start.width, start.height) < 44) faults.add(`Start is ${start.width} by ${start.height}`)
  return [...faults]
})()"""


def a_phone_can_pass_ride_3(tab, _):
    for width in [390, 360, 320]:
        tab.resize(width, 800, has_touch=True)
        tab.open_ride(3)
        tab.expect(".reading", ["Off by 13.54", "Off by 28.51"])
        if found := tab.run(FAULTS):
            yield from (f"{width} wide: {fault}" for fault in found)
            continue

        tab.press("qqqssss")
        tab.tap(".start")
        tab.expect(".ticket .award", ["gold star"])


def screens(tab):
    """Takes the fullest ride through all that the page can show, and names each screen."""
    tab.open_ride(12)
    tab.press("g")
    yield "a full queue and a verdict"
    tab.press("h" * 7)
    tab.click(".place:not(.aboard)")
    tab.run("document.querySelector('.mount.open').dispatchEvent(new FocusEvent('focus'))")
    tab.settle()
    assert all(reading.startswith("Would be") for reading in tab.texts(".reading"))
    yield "a preview"
    tab.click(".pulls-switch")
    yield "Deck pulls in a preview"
    tab.pass_ride()
    assert "between 11 and 12 o'clock" in tab.texts(".direction")
    yield "the ticket, and the longest direction"
    tab.click(".pulls-switch")
    tab.click(".bookmark-opener")
    yield "the bookmark's popover"
    tab.click_button("All rides")
    yield "the list of rides"
    tab.click_button("Close")
    tab.click_button("How to play")
    tab.click("summary")
    yield "the help"


def every_screen_in_every_window(tab, font):
    # A layout is tightest at the width where it begins, which the styles give in rem.
    starts = [rems * font for rems in [15, 20, 24, 36, 62]]
    widths = sorted({320, 352, 360, 384, 390, 430, 1366, *(width for width in starts if width >= 320)})
    tab.resize(320, 800)
    for screen in screens(tab):
        for has_touch in [False, True]:
            for width in widths:
                if "popover" in screen and width >= 36 * font:
                    continue
                tab.resize(width, 800, has_touch)
                tab.run("scrollTo(0, document.body.scrollHeight)")  # The popover follows its button.
                tab.settle()
                where = f"{width} wide{' with touch' * has_touch}, {screen}"
                yield from (f"{where}: {fault}" for fault in tab.run(FAULTS))
        tab.resize(320, 800)


# The size of each piece of text in rem, in the page's order.
TEXT_SIZES = """[...document.querySelectorAll("main :is(h1, h2, h3, p, dd, button):not(.icon, .turn)")]
  .map(it => [it.textContent, Math.round(100 * parseFloat(getComputedStyle(it).fontSize)
    / parseFloat(getComputedStyle(document.documentElement).fontSize))])"""
usual_sizes = {}


def a_phones_text_grows_with_the_font(tab, font):
    tab.open_ride(3)
    for width in [320, 360, 390]:
        tab.resize(width, 800, has_touch=True)
        sizes = tab.run(TEXT_SIZES)
        for (text, size), (_, usual) in zip(sizes, usual_sizes.setdefault(width, sizes)):
            if size < usual:
                yield f'{width} wide: "{text}" hasn\'t kept up with the font'


faults = []
for font in [16, 17, 20, 24]:
    with chromium.new_profile() as profile, chromium.opened(profile, font) as tab:
        tab.set_media()
        for case in [a_phone_can_pass_ride_3, every_screen_in_every_window,
                     a_phones_text_grows_with_the_font]:
            faults += [f"font {font}, {fault}" for fault in case(tab, font)]
        assert tab.run("getComputedStyle(document.documentElement).fontSize") == f"{font}px"

sys.exit("\n".join(faults) or None)
