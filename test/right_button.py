#!/usr/bin/env python3
"""A drag with the right button moves the view, whatever the tool.

A Stet test's tab can't drag with that button, so this opens the built page in Chromium.
"""
import functools, http.server, sys, tempfile, threading

sys.dont_write_bytecode = True
sys.path.append("slow")
from long_strokes import SITE, Page, QuietFiles

# The census and the slider's end, after one click with Weave.
PATCH = ("0 walkers in 9 rooms", "1")


def figures(page):
    return page.census(), page.run("document.querySelector('[aria-label=Time]').max")


def use_right_button(page, tool, first, last):
    page.press(tool)
    page.mouse("Pressed", *first, button="right", clickCount=1)
    page.mouse("Moved", *last, button="right")
    page.mouse("Released", *last, button="right", clickCount=1)
    # Once this shows as pressed, the page has heard all that came before.
    page.press("Look")


def expect_exits(page, pixel, count):
    page.mouse("Moved", *pixel)
    page.wait_for(f"document.querySelectorAll('.inspector li').length == {count}")


def try_right_button(page):
    page.choose_bare_floor()
    box = "document.querySelector('canvas').getBoundingClientRect()"
    left, top, width, height = (page.run(f"{box}.{side}") for side in ["x", "y", "width", "height"])
    middle = (left + width / 2, top + height / 2)
    east = (middle[0] + 3 * height / 9, middle[1])
    page.use("Weave", middle)
    assert figures(page) == PATCH, figures(page)

    use_right_button(page, "Draw", middle, east)
    assert figures(page) == PATCH, figures(page)
    expect_exits(page, east, 4)
    expect_exits(page, middle, 0)

    page.call("Input.dispatchKeyEvent", type="keyDown", key="0", code="Digit0")
    expect_exits(page, middle, 4)
    use_right_button(page, "Pour", middle, middle)
    assert figures(page) == PATCH, figures(page)


def main():
    files = functools.partial(QuietFiles, directory=SITE)
    server = http.server.ThreadingHTTPServer(("127.0.0.1", 0), files)
    threading.Thread(target=server.serve_forever, daemon=True).start()
    with tempfile.TemporaryDirectory(ignore_cleanup_errors=True) as profile:
        page = Page(profile)
        try:
            page.call("Page.navigate", url=f"http://127.0.0.1:{server.server_port}/")
            try_right_button(page)
        finally:
            page.browser.terminate()
            page.browser.wait()


main()
