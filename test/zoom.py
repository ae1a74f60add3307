#!/usr/bin/env -S python3 -B
"""A phone that was zoomed in on a dialog gets the whole game back, and makes no leap doing so."""
from chromium import expect, start_browser

WIDTH, HEIGHT = 390, 800
MIDDLE = (WIDTH / 2, HEIGHT / 2)


def zoom_of(tab):
    return round(tab.run("visualViewport.scale"), 2)


def touch(tab, kind, *points):
    """The points are on the glass, whatever the zoom."""
    scale = tab.run("visualViewport.scale")
    fingers = [{"id": id, "x": x / scale, "y": y / scale} for id, (x, y) in enumerate(points)]
    tab.call("Input.dispatchTouchEvent", type=kind, touchPoints=fingers)


def slide(tab, *paths):
    """Each finger rests long enough for a leap, goes from one point to another, and lifts."""
    touch(tab, "touchStart", *(start for start, _ in paths))
    tab.pass_ticks(40)
    for step in range(1, 11):
        share = step / 10
        touch(tab, "touchMove", *((x + (to_x - x) * share, y + (to_y - y) * share)
                                  for (x, y), (to_x, to_y) in paths))

    # A pause before the lift keeps the page from coasting.
    tab.run("new Promise(done => setTimeout(done, 150))")
    touch(tab, "touchEnd")
    tab.pass_ticks(10)


def pinch(tab, before, after, at=MIDDLE):
    """Two fingers go from `before` pixels apart to `after`."""
    x, y = at
    slide(tab, *(((x + side * before, y), (x + side * after, y)) for side in (-0.5, 0.5)))


def middle_of(tab, selector):
    return tab.run(f"""{{
      const box = document.querySelector({selector!r}).getBoundingClientRect()
      const {{ offsetLeft, offsetTop, scale }} = visualViewport
      ;[box.x + box.width / 2 - offsetLeft, box.y + box.height / 2 - offsetTop].map(n => n * scale)
    }}""")


def drag_to_and_tap(tab, selector):
    for _ in range(10):
        x, y = middle_of(tab, selector)
        if 0 < x < WIDTH and 0 < y < HEIGHT:
            touch(tab, "touchStart", (x, y))
            touch(tab, "touchEnd")
            return
        slide(tab, (MIDDLE, (min(max(WIDTH - x, 10), WIDTH - 10),
                             min(max(HEIGHT - y, 10), HEIGHT - 10))))
    raise AssertionError(f"{selector} can't be dragged into view")


def leave_dialog_by(tab, selector):
    drag_to_and_tap(tab, selector)
    tab.wait_until("!document.querySelector('dialog')")
    tab.pass_ticks(0)


def hold_finger(tab, ticks):
    touch(tab, "touchStart", MIDDLE)
    tab.pass_ticks(ticks)
    touch(tab, "touchEnd")
    tab.pass_ticks(10)


def study_then_next_family(tab):
    tab.cross_lar()
    pinch(tab, 100, 340)
    assert zoom_of(tab) > 2.5
    leave_dialog_by(tab, ".finale .primary")
    pinch(tab, 340, 60)
    expect((zoom_of(tab), tab.tally()), (1, "0 of 3 over · 0 leaps"))
    expect(tab.text(".title h2"), "The Agile family 2 of 7")
    hold_finger(tab, 144)
    expect(tab.text(".advice"), "Father flies…")
    expect(tab.tally(), "0 of 3 over · 1 leap")


def help_then_close(tab):
    drag_to_and_tap(tab, "[aria-label='How to play']")
    tab.wait_until("document.querySelector('.help')")
    pinch(tab, 100, 340)
    assert zoom_of(tab) > 2.5
    leave_dialog_by(tab, "[aria-label=Close]")
    pinch(tab, 340, 60)
    expect((zoom_of(tab), tab.tally()), (1, "0 of 2 over · 0 leaps"))


with start_browser() as browser:
    for case in [study_then_next_family, help_then_close]:
        with browser.open_game(WIDTH, HEIGHT, is_touch=True) as tab:
            case(tab)
