#!/usr/bin/env python3
"""Checks that what's pressed can be read in high contrast, by the pixels that Chromium draws.

It's a script because a page test can't turn forced colors on.
"""
import contextlib
import functools
import http.server
import json
import os
import shutil
import subprocess
import sys
import tempfile
import threading
import time

ADA = '[aria-label="Follow Ada\'s ballot"]'
NUMBERS = [
    '[aria-label="Baker in round 1: 4"]',
    '[aria-label="Vicar in round 2: eaten"]',
    '.pairs [aria-label$=": 7"]',
]

# What's pressed has these colors when none are forced.
INK, FAINT_INK, GLOW = [0x33, 0x29, 0x1F], [0x75, 0x69, 0x5A], [0xFF, 0xF1, 0xB8]

# Gives a selector for one of each kind of control that can be pressed or selected, and isn't. So a
# kind that's added later is checked too. The levels come last, since they leave the village.
FIND_KINDS = """() => {
  const kinds = new Map()
  for (const state of ["aria-pressed", "aria-selected"]) {
    for (const control of document.querySelectorAll(`[${state}="false"]`)) {
      const parts = [control.parentElement, control, ...control.children]
      kinds.set(parts.map(part => `${part.tagName}.${part.classList[0]}`) + control.className, control)
    }
  }
  return [...kinds.values()].map((control, index) => {
    control.dataset.kind = `${index} ${control.ariaLabel ?? control.textContent}`
    return `[data-kind="${control.dataset.kind}"]`
  })
}"""

# Gives the colors that fill each of a picture's boxes, commonest first, with their shares.
COUNT_COLORS = """async (png, boxes) => {
  const bytes = Uint8Array.from(atob(png), letter => letter.charCodeAt(0))
  const picture = await createImageBitmap(new Blob([bytes]))
  const canvas = new OffscreenCanvas(picture.width, picture.height).getContext("2d")
  canvas.drawImage(picture, 0, 0)
  return boxes.map(box => {
    const pixels = new Uint32Array(canvas.getImageData(...box).data.buffer), counts = new Map()
    for (const pixel of pixels) counts.set(pixel, (counts.get(pixel) ?? 0) + 1)
    return [...counts].sort((one, other) => other[1] - one[1]).slice(0, 2).map(
      ([pixel, count]) => [[0, 8, 16].map(shift => pixel >> shift & 255), count / pixels.length])
  })
}"""

# Gives where an element is, and each of its pieces of text, once nothing is moving.
FIND_WORDS = """async selector => {
  const element = document.querySelector(selector)
  element.scrollIntoView({ block: "center", behavior: "instant" })
  await Promise.allSettled(element.getAnimations({ subtree: true }).map(it => it.finished))
  const box = element.getBoundingClientRect(), words = []
  const walker = document.createTreeWalker(element, NodeFilter.SHOW_TEXT)
  while (walker.nextNode()) {
    const range = new Range()
    range.selectNode(walker.currentNode)
    const { x, y, width, height } = range.getBoundingClientRect()
    if (width > 0) words.push([`${range}`, [x - box.x, y - box.y, width, height]])
  }
  return [{ x: box.x + scrollX, y: box.y + scrollY, width: box.width, height: box.height }, words]
}"""


class Tab:
    """A tab of Chromium, which is driven through its debugging pipe."""

    def __init__(self, chromium, origin):
        self.chromium, self.origin = chromium, origin
        self.unread, self.last_id, self.session = b"", 0, {}
        target = self.call("Target.createTarget", url="about:blank")
        self.session = self.call("Target.attachToTarget", flatten=True, **target)
        self.call("Emulation.setDeviceMetricsOverride",
                  width=1280, height=1000, deviceScaleFactor=1, mobile=False)

    def call(self, method, **params):
        self.last_id += 1
        request = {"id": self.last_id, "method": method, "params": params, **self.session}
        self.chromium.stdin.write(json.dumps(request).encode() + b"\0")
        self.chromium.stdin.flush()
        while True:
            while b"\0" not in self.unread:
                self.unread += self.chromium.stdout.read1() or sys.exit("Chromium has stopped.")
            text, self.unread = self.unread.split(b"\0", 1)
            reply = json.loads(text)
            if reply.get("id") == self.last_id:
                assert "result" in reply, reply
                return reply["result"]

    def run(self, function, *arguments):
        reply = self.call("Runtime.evaluate", expression=f"({function})(...{json.dumps(arguments)})",
                          awaitPromise=True, returnByValue=True)
        assert "exceptionDetails" not in reply, reply
        return reply["result"].get("value")

    def wait_for(self, selector):
        deadline = time.monotonic() + 60
        while not self.run("selector => !!document.querySelector(selector)", selector):
            assert time.monotonic() < deadline, f"Nothing matches {selector}."
            time.sleep(0.02)

    def open(self, address):
        self.run("() => document.body.replaceChildren()")
        self.call("Page.navigate", url=self.origin + address)
        self.wait_for(ADA)

    def set_colors(self, theme, forced):
        self.call("Emulation.setEmulatedMedia", features=[
            {"name": "prefers-color-scheme", "value": theme},
            {"name": "forced-colors", "value": forced},
        ])

    def point_at(self, x, y):
        self.call("Input.dispatchMouseEvent", type="mouseMoved", x=x, y=y)

    def hover(self, selector):
        box, _ = self.run(FIND_WORDS, selector)
        top = box["y"] - self.run("() => scrollY")
        self.point_at(box["x"] + box["width"] / 2, top + box["height"] / 2)

    def click(self, selector):
        self.run("selector => document.querySelector(selector).click()", selector)

    def press(self, selector):
        self.click(selector)
        self.wait_for(selector + ':is([aria-pressed="true"], [aria-selected="true"])')

    def read(self, selector):
        """Gives each piece of an element's text, with its color and the one behind it."""
        scale = 4
        clip, words = self.run(FIND_WORDS, selector)
        png = self.call("Page.captureScreenshot", clip={**clip, "scale": scale})["data"]
        boxes = [[round(side * scale) for side in box] for _, box in words]
        pieces = []
        for (text, _), colors in zip(words, self.run(COUNT_COLORS, png, boxes)):
            (behind, _), (ink, share) = colors[0], colors[-1]

            # A sliver of some border mustn't pass for letters that have vanished.
            pieces.append((text, ink if share >= 0.03 else behind, behind))

        assert pieces, f"{selector} has no text."
        return pieces


@contextlib.contextmanager
def open_tab(program):
    class Site(http.server.SimpleHTTPRequestHandler):
        def log_message(self, *_):
            pass

    site = functools.partial(Site, directory=os.environ["SITE"])
    with (http.server.ThreadingHTTPServer(("127.0.0.1", 0), site) as server,
          tempfile.TemporaryDirectory(ignore_cleanup_errors=True) as profile):
        threading.Thread(target=server.serve_forever, daemon=True).start()
        flags = ["--headless", "--remote-debugging-pipe", f"--user-data-dir={profile}"]
        if os.environ.get("STET_NO_BROWSER_SANDBOX") == "1":
            flags.append("--no-sandbox")

        # Its pipe is files 3 and 4, and it stops when that's closed.
        command = ["sh", "-c", 'exec "$@" 3<&0 4>&1 >/dev/null 2>&1', "sh", program, *flags]
        with subprocess.Popen(command, stdin=subprocess.PIPE, stdout=subprocess.PIPE) as chromium:
            yield Tab(chromium, f"http://127.0.0.1:{server.server_port}")


def contrast(one, other):
    """The ratio that WCAG defines."""
    def luminance(color):
        linear = [c / 255 / 12.92 if c <= 10 else ((c / 255 + 0.055) / 1.055) ** 2.4 for c in color]
        return sum(weight * c for weight, c in zip([0.2126, 0.7152, 0.0722], linear))

    darker, lighter = sorted([luminance(one), luminance(other)])
    return (lighter + 0.05) / (darker + 0.05)


def faults_when_pressed(tab, selector):
    tab.point_at(0, 0)
    before = tab.read(selector)
    tab.press(selector)
    pressed = tab.read(selector)
    tab.hover(selector)
    hovered = tab.read(selector)
    for (text, ink, behind), (_, _, was_behind) in zip(pressed + hovered, before * 2, strict=True):
        if contrast(ink, behind) < 4.5:
            yield f'"{text}" of {selector} has a contrast of {contrast(ink, behind):.1f}'
        if contrast(behind, was_behind) < 3:
            yield f'"{text}" of {selector} doesn\'t stand out as pressed'


def faults_in_high_contrast(tab, theme):
    tab.set_colors(theme, forced="active")
    tab.open("/?level=easy&village=1")
    for selector in [ADA, *NUMBERS]:
        yield from faults_when_pressed(tab, selector)

    # These make the Baker's 4 fit, and break the Vicar's 3, and each of those has its own color.
    for voter in ["Ada", "Bert", "Cora", "Dev"]:
        tab.click(f'[aria-label="{voter}: Baker first"]')
    for voter in ["Edie", "Finn", "Gwen", "Hugo", "Iris", "Joe", "Kit", "Lena"]:
        tab.click(f'[aria-label="{voter}: Vicar first"]')
    tab.wait_for(".figure.verdict-yes")
    tab.wait_for(".figure.verdict-no")

    for kind in tab.run(FIND_KINDS):
        yield from faults_when_pressed(tab, kind)
    tab.run("() => localStorage.clear()")


def faults_in_ordinary_colors(tab):
    tab.set_colors("light", forced="none")
    tab.open("/?level=easy&village=1")
    tab.point_at(0, 0)
    for selector in [ADA, *NUMBERS]:
        tab.press(selector)
        for text, ink, behind in tab.read(selector):
            if (ink, behind) != (FAINT_INK if text.endswith("found") else INK, GLOW):
                yield f'"{text}" of {selector} is {ink} on {behind}'


def main():
    names = [os.environ.get("CHROME"), os.environ.get("CHROME_PATH"), "chromium", "google-chrome"]
    program = next(filter(None, map(shutil.which, filter(None, names))), None)
    assert program, "Chromium wasn't found."
    with open_tab(program) as tab:
        found = [f"{theme}: {fault}"
                 for theme in ["light", "dark"] for fault in faults_in_high_contrast(tab, theme)]
        found += [f"ordinary: {fault}" for fault in faults_in_ordinary_colors(tab)]

    sys.exit("\n".join(dict.fromkeys(found)) or None)


main()
