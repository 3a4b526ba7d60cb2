#!/usr/bin/env python3
"""Presses Share in a browser that refuses the clipboard, which a page test's browser never does."""
from harness.chromium import open_page


def check_refusal():
    with open_page() as page:
        page.call("Browser.setPermission", permission={"name": "clipboard-write"}, setting="denied")
        said = page.run("""
            await press("^Share");
            await until(() => document.querySelector(".toast"));
            document.querySelector(".toast button").remove();
            return document.querySelector(".toast").textContent;""")
    assert said == "This browser wouldn't copy the link.", f"the page said {said!r}"


if __name__ == "__main__":
    check_refusal()
