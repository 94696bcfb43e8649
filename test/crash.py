#!/usr/bin/env python3
"""Work outlasts a browser that's killed."""
import tempfile, time
from chromium import Browser

with tempfile.TemporaryDirectory(ignore_cleanup_errors=True) as profile:
    with Browser(profile) as browser:
        browser.open_game()
        # Chromium puts its first save to localStorage on disk soon, and holds later ones back.
        for keys in ("ArrowRight ArrowRight 1", "ArrowUp 2"):
            browser.press(keys)
            time.sleep(7)

    with Browser(profile) as browser:
        browser.open_game()
        for bridge in (5, 1):
            assert browser.shows(f"#bridge-{bridge} .toll"), f"Bridge {bridge} lost its toll."
