#!/usr/bin/env -S python3 -B
"""When the browser loses its graphics and restores them, everything is drawn as before."""
from chromium import expect, start_browser

# Without these the canvases aren't on the GPU, and are never lost.
GPU = ["--use-angle=swiftshader", "--enable-unsafe-swiftshader", "--ignore-gpu-blocklist",
       "--enable-gpu-rasterization", "--disable-gpu-process-crash-limit"]

# It watches every canvas that the page draws on, even one that's never shown. A picture is read
# from a copy, since a canvas that's read from may be taken off the GPU.
WATCH = """
  const getContext = HTMLCanvasElement.prototype.getContext
  window.losses = 0
  window.lost = new Set()
  HTMLCanvasElement.prototype.getContext = function (...options) {
    this.addEventListener('contextlost', () => { losses++; lost.add(this) })
    this.addEventListener('contextrestored', () => lost.delete(this))
    return getContext.apply(this, options)
  }

  const pictures = () => [...document.querySelectorAll('canvas')].map(canvas => {
    const pen = new OffscreenCanvas(canvas.width, canvas.height).getContext('2d')
    pen.drawImage(canvas, 0, 0)
    return [canvas.id, pen.getImageData(0, 0, canvas.width, canvas.height).data]
  })

  // A new GPU process rounds a few colors the other way, by 1 in 255.
  let before
  window.remember = () => { before = new Map(pictures()) }
  window.changed = () => pictures()
    .filter(([id, after]) => after.some((value, at) => Math.abs(value - before.get(id)[at]) > 1))
    .map(([id]) => id)
"""


def restart_graphics(tab):
    """The forest's clock stands still meanwhile, so every pixel has to come back as it was."""
    tab.pass_ticks(0)
    tab.run("losses = 0, remember()")
    tab.browser.call("Browser.crashGpuProcess")
    tab.wait_until("losses > 0 && lost.size == 0")
    for _ in range(3):
        tab.pass_ticks(0)
    expect(tab.run("changed()"), [])


def with_mother_over(tab):
    tab.release_at([136])
    tab.pass_ticks(200)
    tab.resize(800, 500)
    restart_graphics(tab)
    expect(tab.tally(), "1 of 2 over · 1 leap")


def with_the_study_open(tab):
    tab.cross_lar()
    tab.resize(800, 500)
    restart_graphics(tab)
    expect(tab.run("plate.ariaLabel"),
           "The Lar family. 2 gibbons over in 2 leaps, and not one wasted")


def again_and_again(tab):
    """Whatever was last painted comes back, however often it's lost."""
    restart_graphics(tab)

    # The study is still developing, and has to go on from where it was.
    tab.cross_lar(study_ticks=30)
    restart_graphics(tab)
    tab.run("document.querySelector('.finale .primary').click()")
    tab.pass_ticks(10)
    expect(tab.text(".title h2"), "The Agile family 2 of 7")
    tab.resize(320, 400)
    tab.press("f")
    restart_graphics(tab)


with start_browser(*GPU) as browser:
    for case in [again_and_again, with_mother_over, with_the_study_open]:
        # This GPU is drawn in software, so the play is in a small window.
        with browser.open_game(160, 100, script=WATCH) as tab:
            case(tab)
