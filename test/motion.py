#!/usr/bin/env python3
"""Nothing is animated for someone who prefers less motion, from the first hint to the barrel."""
import tempfile
from chromium import Browser

with tempfile.TemporaryDirectory(ignore_cleanup_errors=True) as profile:
    with Browser(profile, "--force-prefers-reduced-motion") as browser:
        browser.open_game()
        browser.evaluate("""
            window.started = [];
            addEventListener("animationstart", event => started.push(event.animationName));
        """)
        browser.press("h h h w")
        assert browser.shows("#walker")
        browser.press("h h h " * 6)
        assert browser.shows("[aria-label=Play]")
        browser.evaluate("document.querySelector('[aria-label=Play]').click()")
        for plight in ("panless", "hatless", "ruined"):
            assert browser.shows(f"#walker :is(.{plight}, .ruined)")
        started = browser.evaluate("started")
        assert started == [], f"These were animated: {started}"
