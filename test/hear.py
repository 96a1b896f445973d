#!/usr/bin/env python3
"""Listens to the built page in Chromium, with five scores.

They are the largest that it allows, a chord at the very start, a note that's moved while it plays,
a Tutti that's chosen while it plays, and a chord that's held.

Page tests don't run the audio thread, so only this shows that sound reaches the speakers.
"""
import functools
import http.server
import json
import os
import shutil
import subprocess
import sys
import tempfile
import threading
import time

# This taps whatever the page connects to the speakers.
TAP = """
const connect = AudioNode.prototype.connect;
let tap;
AudioNode.prototype.connect = function (target) {
  if (target instanceof AudioDestinationNode) {
    tap = new AnalyserNode(this.context, { fftSize: 16384, smoothingTimeConstant: 0 });
    connect.call(this, tap);
  }
  return connect.apply(this, arguments);
};
window.loudness = () => {
  const samples = new Float32Array(16384);
  tap?.getFloatTimeDomainData(samples);
  return Math.sqrt(samples.reduce((sum, it) => sum + it * it, 0) / samples.length);
};
window.loudestNote = () => {
  const levels = new Float32Array(8192);
  tap.getFloatFrequencyData(levels);
  const hertz = levels.indexOf(Math.max(...levels)) * tap.context.sampleRate / 16384;
  return Math.round(69 + 12 * Math.log2(hertz / 440));
};
// How far the weakest of some notes is under the strongest, in decibels.
window.imbalance = notes => {
  const levels = new Float32Array(8192);
  tap.getFloatFrequencyData(levels);
  const noteOf = bin => 69 + 12 * Math.log2(bin * tap.context.sampleRate / 16384 / 440);
  const powers = notes.map(note => levels.reduce(
    (sum, level, bin) => Math.abs(noteOf(bin) - note) <= 0.6 ? sum + 10 ** (level / 10) : sum, 0));
  return 10 * Math.log10(Math.max(...powers) / Math.min(...powers));
};
window.button = name => [...document.querySelectorAll("button")]
  .find(it => it.textContent.trim() == name);
"""


class Browser:
    """One tab of Chromium, driven over its debugging pipe."""

    def __init__(self, program, profile):
        its_input, self.output = os.pipe()
        self.input, its_output = os.pipe()
        command = f'exec "$@" 3<&{its_input} 4>&{its_output}'
        self.process = subprocess.Popen(
            ["bash", "-c", command, "-", program, "--headless", "--no-sandbox", "--mute-audio",
             "--remote-debugging-pipe", "--window-size=1280,900", f"--user-data-dir={profile}"],
            pass_fds=[its_input, its_output], stderr=subprocess.DEVNULL)
        os.close(its_input)
        os.close(its_output)
        self.unread, self.calls, self.session = b"", 0, {}
        tab = self.call("Target.createTarget", url="about:blank")
        self.session = self.call("Target.attachToTarget", flatten=True, **tab)
        self.call("Page.enable")

    def call(self, method, **params):
        self.calls += 1
        message = {"id": self.calls, "method": method, "params": params, **self.session}
        os.write(self.output, json.dumps(message).encode() + b"\0")
        while True:
            while b"\0" not in self.unread:
                self.unread += os.read(self.input, 1 << 16) or sys.exit("Chromium has gone.")
            text, self.unread = self.unread.split(b"\0", 1)
            reply = json.loads(text)
            if reply.get("id") == self.calls:
                return reply.get("result", {})

    def value(self, expression):
        reply = self.call("Runtime.evaluate", expression=expression, returnByValue=True)
        return reply.get("result", {}).get("value")

    def wait_for(self, condition):
        deadline = time.monotonic() + 40
        while self.value(condition) is not True:
            if time.monotonic() > deadline:
                sys.exit(f"This never came true: {condition}")
            time.sleep(0.05)

    def click(self, name):
        box = self.value(f"button({json.dumps(name)}).getBoundingClientRect().toJSON()")
        for kind in ["mousePressed", "mouseReleased"]:
            self.call("Input.dispatchMouseEvent", type=kind, button="left", clickCount=1,
                      x=box["x"] + box["width"] / 2, y=box["y"] + box["height"] / 2)


def level_guides(low, high, end=30000):
    """The two guides of a fan whose threads are level, from the start of the score to `end`."""
    def guide(time):
        return {"from": {"time": time, "pitch": low}, "to": {"time": time, "pitch": high}}

    return {"first": guide(0), "second": guide(end)}


def fullest_score():
    """Every thread is a flute that stays near A4, and every chord pins it to that note."""
    silks = "gold teal coral violet sky rose moss pearl".split()
    fan = {**level_guides(6880, 6920), "count": 48, "section": "flutes"}
    chord = {"root": "a", "quality": "octaves"}
    return {
        "fans": [{"silk": silk, **fan} for silk in silks],
        "markers": [{"id": n, "time": 1500 + n * 2400, "chord": chord} for n in range(12)],
        "length": "vast",
    }


def opening_chord():
    """Two threads on A4 that end after a fifth of a second, with a chord at the very start."""
    return {
        "fans": [{"silk": "gold", **level_guides(6900, 6900, end=200), "count": 2}],
        "markers": [{"id": 0, "time": 0, "chord": {"root": "a", "quality": "octaves"}}],
    }


def written_opening():
    """Two threads on A4 that last for two minutes, with that note written at the very start."""
    score = opening_chord()
    score["fans"][0].update(level_guides(6900, 6900))
    score["markers"][0]["written"] = [6900]
    return {**score, "length": "vast", "chords_ring": False}


def open_with(browser, address, score):
    saved = json.dumps(json.dumps(score))
    browser.call("Page.addScriptToEvaluateOnNewDocument",
                 source=f"{TAP} localStorage.setItem('score', {saved});")
    browser.call("Page.navigate", url=address)
    threads = sum(fan["count"] for fan in score["fans"])
    browser.wait_for(f"document.querySelectorAll('.thread').length == {threads}")


def hear_the_opening_chord(browser, address):
    open_with(browser, address, opening_chord())
    browser.click("Play")

    # By then the threads have died away, and only a chord that rings on is this loud.
    browser.wait_for("parseFloat(document.querySelector('.clock').textContent) > 1.8"
                     " && loudness() > 0.002 && loudestNote() == 69")


def hear_a_note_moved(browser, address):
    open_with(browser, address, written_opening())
    browser.click("Play")
    browser.wait_for("loudness() > 0.01 && loudestNote() == 69")
    browser.click("A4")
    browser.wait_for("document.querySelector('[aria-label=\"Raise A4\"]') != null")
    browser.value("document.querySelector('[aria-label=\"Raise A4\"]').click()")
    browser.wait_for("loudestNote() == 70 && button('Pause') != null")


def hear_a_tutti_chosen(browser, address):
    """At Light only one of twelve threads leaves A4 for the written C5. At Tutti they all do."""
    score = written_opening()
    score["fans"][0]["count"] = 12
    score["markers"][0].update(written=[7200], pull="light")
    open_with(browser, address, score)
    browser.click("Play")
    browser.wait_for("parseFloat(document.querySelector('.clock').textContent) > 2.5"
                     " && loudness() > 0.01 && loudestNote() == 69")
    browser.click("C5")
    browser.wait_for("button('Tutti') != null")
    browser.value("button('Tutti').click()")
    browser.wait_for("loudestNote() == 72 && button('Pause') != null")


def hear_a_held_chord(browser, address):
    """The 13 flutes are four on C4, six on E4 and three on G4."""
    fan = {"silk": "gold", **level_guides(6000, 6700), "count": 13}
    open_with(browser, address, {
        "fans": [{**fan, "section": "flutes"}],
        "markers": [{"id": 0, "time": 22000, "chord": {"root": "c", "quality": "major"}}],
    })
    browser.click("C")
    browser.wait_for("loudness() > 0.05 && imbalance([60, 64, 67]) <= 6")


def hear_the_fullest_score(browser, address):
    open_with(browser, address, fullest_score())
    browser.click("Play")
    browser.wait_for("loudness() > 0.01 && loudestNote() == 69")

    # An edit is heard while the score plays.
    browser.click("Blank paper")
    browser.wait_for("loudness() < 0.0001")
    browser.value("document.querySelector('[aria-label=Undo]').click()")
    browser.wait_for("loudness() > 0.01")
    browser.click("Pause")
    browser.wait_for("loudness() < 0.0001")


class QuietHandler(http.server.SimpleHTTPRequestHandler):
    def log_message(self, *_):
        pass


def main():
    program = os.environ.get("CHROME_PATH") or shutil.which("chromium")
    if not program:
        with open(os.environ["SKIP_FILE"], "w") as reason:
            reason.write("Chromium isn't installed.")
        return

    handler = functools.partial(QuietHandler, directory=os.environ["SITE"])
    server = http.server.ThreadingHTTPServer(("127.0.0.1", 0), handler)
    threading.Thread(target=server.serve_forever, daemon=True).start()
    for listen in [hear_the_fullest_score, hear_the_opening_chord, hear_a_note_moved,
                   hear_a_tutti_chosen, hear_a_held_chord]:
        with tempfile.TemporaryDirectory(ignore_cleanup_errors=True) as profile:
            browser = Browser(program, profile)
            try:
                listen(browser, f"http://127.0.0.1:{server.server_port}/")
            finally:
                browser.process.terminate()
                browser.process.wait()


main()
