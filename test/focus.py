#!/usr/bin/env python3
"""Each bridge and island looks different with the focus, whatever else it's marked for."""
import tempfile
from chromium import Browser


def looks(browser, spot):
    return browser.evaluate(f"""[...document.querySelectorAll("#{spot} *")]
        .map(part => getComputedStyle(part))
        .map(style => [style.fill, style.stroke, style.strokeDasharray])""")


def hiding_focus(browser):
    for spot in browser.evaluate("[...document.querySelectorAll('.gate, .island')].map(g => g.id)"):
        before = looks(browser, spot)
        browser.evaluate(f"document.getElementById('{spot}').focus()")
        if looks(browser, spot) == before:
            yield spot


with tempfile.TemporaryDirectory(ignore_cleanup_errors=True) as profile:
    # With less motion, there are no transitions to wait for.
    with Browser(profile, "--force-prefers-reduced-motion") as browser:
        browser.open_game()
        browser.press("h h h h h")
        assert browser.shows(".gate.hinted")
        empty_handed = list(hiding_focus(browser))

        browser.press("Escape")
        browser.evaluate("document.getElementById('coin-1').click()")
        assert browser.shows(".gate.held")
        with_coin = list(hiding_focus(browser))
        assert empty_handed == with_coin == [], f"No focus shows: {empty_handed}, {with_coin}"
