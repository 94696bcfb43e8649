#!/usr/bin/env python3
"""Quick taps on neighboring coins both count, though a phone may number them as a double click."""
import tempfile
from chromium import Browser

with tempfile.TemporaryDirectory(ignore_cleanup_errors=True) as profile:
    with Browser(profile, "--force-prefers-reduced-motion") as browser:
        browser.open_game()
        browser.call("Emulation.setDeviceMetricsOverride",
                     width=320, height=800, deviceScaleFactor=1, mobile=True)
        browser.click("#bridge-0")
        browser.press("p")
        for count, coin in enumerate((3, 4, 4), start=1):
            browser.click(f"#coin-{coin}", count)
        assert browser.shows("[aria-label='Alder–Brine bridge, maybe 3 or 4']"), "A tap went astray."
