#!/usr/bin/env python3
"""Where a trial walk ends, his island isn't faded, red is red, and a screen reader is told."""
import tempfile
from chromium import Browser


def style(browser, selector, name):
    return browser.evaluate(f"getComputedStyle(document.querySelector({selector!r})).{name}")


def headings(browser):
    nodes = browser.call("Accessibility.getFullAXTree")["nodes"]
    return [node["name"]["value"] for node in nodes if node.get("role", {}).get("value") == "heading"]


with tempfile.TemporaryDirectory(ignore_cleanup_errors=True) as profile:
    with Browser(profile, "--force-prefers-reduced-motion") as browser:
        browser.open_game()
        # Toll 1 goes on Dock–Eel, and 7 on Alder–Eel, which misses the finish.
        browser.press("ArrowRight ArrowRight 1 ArrowUp 7")
        assert browser.shows("#bridge-1.wrong .coin")
        red = style(browser, "#bridge-1 .coin .face", "fill")

        browser.press("w")
        assert browser.shows("#bridge-1 .unpaid")
        assert style(browser, "#bridge-1 .face", "fill") == red, "An unlit bridge lost its red."
        assert style(browser, "#island-4.underfoot", "opacity") == "1", "His island is faded."
        assert "He’s on Eel. Where did he pay 2?" in headings(browser), headings(browser)

        # The words are the same the second time, and are heard only if they're put in anew.
        browser.evaluate("document.querySelector('#prompt [aria-live] > *').id = 'heard'")
        browser.press("w")
        assert browser.shows("#prompt [aria-live] > :not(#heard)"), "A second walk is silent."
