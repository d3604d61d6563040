#!/usr/bin/env python3
"""Measures the page with the browser's font enlarged, which a page test can't do."""
import sys
import chromium

# Lists what's wrong with the page as it stands.
FAULTS = """(() => {
  const faults = new Set()
  const box = it => it.getBoundingClientRect()
  const all = selector => [...document.querySelectorAll(selector)].filter(it => box(it).width > 1)
  const name = it => (it.ariaLabel ?? it.textContent).trim()
  const middle = it => new DOMRect(box(it).x + box(it).width / 2, box(it).y + box(it).height / 2)
  const overlaps = (a, b) => a.left < b.right && b.left < a.right && a.top < b.bottom && b.top < a.bottom
  const width = document.documentElement.clientWidth

  for (const it of all(".reading")) {
    if (box(it).right > width) faults.add(`"${name(it)}" is cut off at the side`)
  }

  for (const mount of all(".mount")) {
    const over = all("button").find(button => overlaps(box(button), middle(mount)))
    if (over) faults.add(`"${name(over)}" covers the middle of a mount`)
  }

  const start = box(document.querySelector(".start"))
  if (Math.min(start.width, start.height) < 44) faults.add(`Start is ${start.width} by ${start.height}`)
  return [...faults]
})()"""


def a_phone_can_pass_ride_3(tab):
    for width in [390, 360, 320]:
        tab.resize(width, 800, has_touch=True)
        tab.open_ride(3)
        tab.expect(".reading", ["Off by 13.54", "Off by 28.51"])
        if found := tab.run(FAULTS):
            yield from (f"{width} wide: {fault}" for fault in found)
            continue

        tab.press("qqqssss")
        tab.tap(".start")
        tab.expect(".ticket .award", ["gold star"])


def faults_with(font, case):
    with chromium.new_profile() as profile, chromium.opened(profile, font) as tab:
        tab.set_media()
        found = [f"font {font}, {fault}" for fault in case(tab)]
        assert tab.run("getComputedStyle(document.documentElement).fontSize") == f"{font}px"
        return found


sys.exit("\n".join(faults_with(24, a_phone_can_pass_ride_3)) or None)
