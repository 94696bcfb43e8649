#!/usr/bin/env python3
"""Coming back from another tab gives a bridge the focus again, but picks nothing and ends no walk."""
import tempfile
from chromium import Browser


def look_at_another_tab(browser):
    browser.evaluate("""
        document.body.id = "here";
        addEventListener("blur", () => document.body.id = "away", {once: true});
        document.activeElement.addEventListener("focus", () => document.body.id = "back", {once: true});
    """)
    browser.call("Target.activateTarget", **browser.call("Target.createTarget", url="about:blank"))
    assert browser.shows("#away"), "The tab never lost the focus."
    browser.call("Page.bringToFront")
    assert browser.shows("#back"), "The bridge never got the focus back."


def heading(browser):
    return browser.evaluate("document.getElementById('prompt').textContent")


with tempfile.TemporaryDirectory(ignore_cleanup_errors=True) as profile:
    with Browser(profile, "--force-prefers-reduced-motion", "--window-size=1280,900") as browser:
        browser.open_game()
        for selector in ("#coin-1", "#bridge-5"):
            browser.click(selector)
        look_at_another_tab(browser)
        assert heading(browser) == "Pick a bridge, then its toll", heading(browser)

        browser.press("w")
        look_at_another_tab(browser)
        assert heading(browser) == "He’s on Eel. Where did he pay 2?", heading(browser)

        browser.press("Tab")
        assert heading(browser) == "Toll for Eel–Fen", heading(browser)
