#!/usr/bin/env python3
"""Kills a real Chromium in the middle of a game, which a page test can't do, and opens it again."""
import contextlib, json, time
import chromium

# Chromium first writes a site's texts to disk after five seconds, and then about once a minute.
FIRST_FLUSH = 6


@contextlib.contextmanager
def killed_afterward(profile):
    """Gives a tab in a browser that's killed two seconds after the block's last step."""
    with chromium.opened(profile) as tab:
        yield tab
        time.sleep(2)


def three_passes_outlast_a_crash(profile):
    with killed_afterward(profile) as tab:
        tab.open_game()
        tab.pass_ride()
        time.sleep(FIRST_FLUSH)
        for _ in range(2):
            tab.click(".ticket button")
            tab.pass_ride()

    with killed_afterward(profile) as tab:
        tab.open_game()
        tab.expect(".brief .eyebrow, .queue h3", ["Ride 3 · Passed", "All aboard"])
        tab.expect(".reading", ["Closed", "Closed"])
        tab.expect_tally("3 rides passed")


# The disk has only the game that an earlier version saved, so the page opens on that each time.
def an_earlier_game_undoes_no_later_play(profile):
    records = [{"ride": 1, "has_passed": True}, {"ride": 3, "has_passed": True}]
    earlier = json.dumps({"last_ride": 3, "records": records})
    with killed_afterward(profile) as tab:
        tab.open_game()
        tab.run(f"localStorage['sea-carousel'] = {earlier!r}")
        time.sleep(FIRST_FLUSH)
        tab.open_game()
        tab.expect(".brief .eyebrow", ["Ride 3 · Passed"])
        tab.pass_ride()
        tab.click(".ticket button")
        tab.pass_ride()

    for _ in range(2):
        with killed_afterward(profile) as tab:
            tab.open_game()
            tab.expect(".brief .eyebrow, .queue h3", ["Ride 4 · Passed", "All aboard"])
            tab.expect_tally("3 rides passed")


def gold_and_help_outlast_a_crash(profile):
    with killed_afterward(profile) as tab:
        tab.open_game()
        tab.click_button("All rides")
        tab.click("[aria-label^='Ride 3:']")
        time.sleep(FIRST_FLUSH)
        for turn in ["top deck clockwise"] * 3 + ["middle deck counterclockwise"] * 4:
            tab.click_button(f"Turn the {turn}")
        tab.click(".start")
        tab.expect(".ticket .award", ["gold star"])
        tab.click_button("Reset")
        tab.pass_ride()
        tab.expect(".ticket .award", ["silver star"])
        tab.expect_tally("1 ride passed, 1 gold")

    with killed_afterward(profile) as tab:
        tab.open_game()
        tab.expect(".helped", ["Helped. Reset to try for gold."])
        tab.expect_tally("1 ride passed, 1 gold")


for case in [three_passes_outlast_a_crash, an_earlier_game_undoes_no_later_play,
             gold_and_help_outlast_a_crash]:
    with chromium.new_profile() as folder:
        case(folder)
