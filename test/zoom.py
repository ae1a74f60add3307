#!/usr/bin/env -S python3 -B
"""After a zoom on a dialog, the whole game comes back, and getting it back makes no leap."""
import random

from chromium import expect, start_browser

WIDTH, HEIGHT = 390, 800
MIDDLE = (WIDTH / 2, HEIGHT / 2)


def zoom_of(tab):
    return round(tab.run("visualViewport.scale"), 2)


def touch(tab, kind, *points):
    """The points are on the glass, whatever the zoom."""
    scale = tab.run("visualViewport.scale")
    fingers = [{"id": id, "x": x / scale, "y": y / scale} for id, (x, y) in enumerate(points)]
    tab.call("Input.dispatchTouchEvent", type=kind, touchPoints=fingers)


def slide(tab, *paths):
    """Each finger rests long enough for a leap, goes from one point to another, and lifts."""
    touch(tab, "touchStart", *(start for start, _ in paths))
    tab.pass_ticks(40)
    for step in range(1, 11):
        share = step / 10
        touch(tab, "touchMove", *((x + (to_x - x) * share, y + (to_y - y) * share)
                                  for (x, y), (to_x, to_y) in paths))

    # A pause before the lift keeps the page from coasting.
    tab.run("new Promise(done => setTimeout(done, 150))")
    touch(tab, "touchEnd")
    tab.pass_ticks(10)


def pinch(tab, before, after, at=MIDDLE):
    """Two fingers go from `before` pixels apart to `after`, one above the other."""
    x, y = at
    slide(tab, *(((x, y + side * before), (x, y + side * after)) for side in (-0.5, 0.5)))


def zoom_in(tab, spread=420):
    pinch(tab, 130, spread)
    assert zoom_of(tab) > 2.5


def pinch_if_zoomed_in(tab):
    if zoom_of(tab) > 1:
        pinch(tab, 760, 60)


def middle_of(tab, selector):
    return tab.run(f"""{{
      const box = document.querySelector({selector!r}).getBoundingClientRect()
      const {{ offsetLeft, offsetTop, scale }} = visualViewport
      ;[box.x + box.width / 2 - offsetLeft, box.y + box.height / 2 - offsetTop].map(n => n * scale)
    }}""")


def drag_to_and_tap(tab, selector):
    for _ in range(10):
        x, y = middle_of(tab, selector)
        if not 0 < y < HEIGHT:
            slide(tab, (MIDDLE, (WIDTH / 2, 10 if y > 0 else HEIGHT - 10)))
        elif not 0 < x < WIDTH:
            slide(tab, (MIDDLE, (10 if x > 0 else WIDTH - 10, HEIGHT / 2)))
        else:
            touch(tab, "touchStart", (x, y))
            touch(tab, "touchEnd")
            return
    raise AssertionError(f"{selector} can't be dragged into view")


def leave_dialog_by(tab, selector):
    drag_to_and_tap(tab, selector)
    tab.wait_until("!document.querySelector('dialog')")
    tab.pass_ticks(20)


def hold_finger(tab, ticks):
    touch(tab, "touchStart", MIDDLE)
    tab.pass_ticks(ticks)
    touch(tab, "touchEnd")
    tab.pass_ticks(10)


def study_then_next_family(tab):
    tab.cross_lar()
    zoom_in(tab)
    leave_dialog_by(tab, ".finale .primary")
    pinch_if_zoomed_in(tab)
    expect((zoom_of(tab), tab.tally()), (1, "0 of 3 over · 0 leaps"))
    expect(tab.text(".title h2"), "The Agile family 2 of 7")
    hold_finger(tab, 144)
    expect(tab.text(".advice"), "Father flies…")
    expect(tab.tally(), "0 of 3 over · 1 leap")


def help_then_close(tab):
    drag_to_and_tap(tab, "[aria-label='How to play']")
    tab.wait_until("document.querySelector('.help')")
    zoom_in(tab)
    leave_dialog_by(tab, "[aria-label=Close]")
    pinch_if_zoomed_in(tab)
    expect((zoom_of(tab), tab.tally()), (1, "0 of 2 over · 0 leaps"))


def fumble(tab, dice):
    """One thing that a player might try on the forest, which leaves the page zoomed in."""
    def spot():
        return (dice.uniform(20, WIDTH - 20), dice.uniform(90, HEIGHT / 3))

    at = spot()
    dice.choice([
        lambda: slide(tab, (at, at)),
        lambda: slide(tab, (at, spot())),
        lambda: slide(tab, (at, at), (MIDDLE, MIDDLE)),
        lambda: pinch(tab, 170, 135, at),
    ])()


def any_way_back(tab, dice, is_phone, ticks_held, key):
    """Whatever was going on, no touch plays until the game is whole, and then a hold does."""
    tab.key("keyDown", " ")
    tab.pass_ticks(ticks_held)
    tab.press(key)
    tab.key("keyUp", " ")
    zoom_in(tab, dice.uniform(420, 760))
    tab.press("Escape")
    tab.pass_ticks(20)
    if not is_phone:
        for _ in range(3):
            fumble(tab, dice)
            expect(tab.tally(), "0 of 2 over · 0 leaps")
            expect(tab.text(".advice"), "Pinch to zoom out, and then hold.")
        pinch(tab, 760, 60)

    expect((zoom_of(tab), tab.tally()), (1, "0 of 2 over · 0 leaps"))
    expect(tab.text(".advice"), "Paused. Hold to carry on.")
    hold_finger(tab, 40)
    expect(tab.tally(), "0 of 2 over · 1 leap")


with start_browser() as browser:
    # A phone has to zoom out by itself. A laptop can't be made to, and needs a pinch.
    for is_phone in [False, True]:
        def open_game():
            return browser.open_game(WIDTH, HEIGHT, is_touch=True, is_phone=is_phone)

        # At 130 ticks Mother is inside the fan, where even a tap is a leap.
        for seed, (ticks_held, key) in enumerate([(0, "?"), (60, "?"), (130, "f")]):
            with open_game() as tab:
                any_way_back(tab, random.Random(seed), is_phone, ticks_held, key)

        for case in [study_then_next_family, help_then_close]:
            with open_game() as tab:
                case(tab)
