#!/usr/bin/env -S python3 -B
"""Holds that a page test can't make: by the mouse's other buttons, and through a stall."""
from chromium import expect, start_browser

SECOND = 120


def hold_button(tab, button):
    """Holds for 1.1 s, which sends Mother over if it counts. Returns the advice meanwhile."""
    at = {"x": 200, "y": 150, "button": button, "clickCount": 1}
    tab.call("Input.dispatchMouseEvent", type="mousePressed", **at)
    tab.pass_ticks(1.1 * SECOND)
    advice = tab.text(".advice")
    tab.call("Input.dispatchMouseEvent", type="mouseReleased", **at)
    tab.pass_ticks(1.2 * SECOND)
    return advice


def only_the_left_button_holds(browser):
    waiting = "Hold anywhere, or Space, to swing Mother."
    with browser.open_game(480, 360, is_guided=True) as tab:
        for button in ["right", "middle"]:
            expect(hold_button(tab, button), waiting)
            expect((tab.text(".advice"), tab.tally()), (waiting, "0 of 2 over · 0 leaps"))

        expect(hold_button(tab, "left"), "Let go in the fan. Gold lends the best swing.")
        expect(tab.tally(), "1 of 2 over · 1 leap")


def picture_after_stall(browser, ticks):
    """Mother is held for 300 ms, for one frame of `ticks`, and for 700 ms more, and catches."""
    with browser.open_game(480, 360, is_guided=True) as tab:
        tab.key("keyDown", " ")
        tab.pass_ticks(0.3 * SECOND)
        tab.pass_ticks(ticks, each=ticks)
        tab.pass_ticks(0.7 * SECOND)
        tab.key("keyUp", " ")
        tab.pass_ticks(1.2 * SECOND)
        expect(tab.tally(), "1 of 2 over · 1 leap")
        return tab.run("stage.toDataURL()")


def a_stall_counts_as_a_tenth_of_a_second(browser):
    """If it counted in full, she'd catch on her next swing. So the tally alone can't tell."""
    stalled = picture_after_stall(browser, 2 * SECOND)
    assert stalled == picture_after_stall(browser, 0.1 * SECOND)
    assert stalled != picture_after_stall(browser, 0.08 * SECOND)


with start_browser() as browser:
    only_the_left_button_holds(browser)
    a_stall_counts_as_a_tenth_of_a_second(browser)
