#!/usr/bin/env python3
"""Times the longest freeze of the built page in Chromium, while it opens the heaviest saves.

    stet build && slow/long_openings.py [WORD]

The files are written here and not by the page, so that they can be as hostile as anyone's.
As in long_strokes.py, draws are left out, and the machine should be otherwise idle.
"""
import functools, http.server, os, sys, tempfile, threading, time, zlib

sys.dont_write_bytecode = True
from long_strokes import SITE, Page, QuietFiles

FINGERPRINTS = {"rose": 1077114183, "blank": 3332719172}
LARGEST_FILE = 8_000_000

# That's about a quarter of a second. The worst are the browser collecting a hub's garbage.
LONGEST_FREEZE_MS = 300

# A timer goes on while the software GPU holds up frames, as it does to draw its first toast.
WATCH = """
window.stall = 0;
let beaten = performance.now();
setInterval(() => {
  stall = Math.max(stall, performance.now() - beaten);
  beaten = performance.now();
}, 4);
"""


# These write Stet's binary format, as `stet doc BYTES.binary` gives it.
def head(kind, number):
    if number < 24:
        return bytes([kind + number])
    size = (number.bit_length() + 7) // 8
    return bytes([kind + 23 + size]) + number.to_bytes(size, "little")


def name(word):
    hashed = functools.reduce(lambda h, b: (h ^ b) * 0x01000193 % 2**32, word.encode(), 0x811C9DC5)
    return (hashed ^ hashed >> 16) & 0xFFFF


def value(part):
    if isinstance(part, int):
        return head(0, part) if part >= 0 else head(32, -1 - part)
    if isinstance(part, dict):
        fields = sorted(part, key=name)
        names = b"".join(name(field).to_bytes(2, "little") for field in fields)
        return head(128, len(part)) + names + b"".join(value(part[field]) for field in fields)
    return part if isinstance(part, bytes) else head(96, len(part)) + b"".join(map(value, part))


def case(word, *parts):
    return head(192, len(parts)) + name(word).to_bytes(2, "little") + b"".join(map(value, parts))


def sealed(fields):
    file = b"maze\1" + value(fields)
    return file + zlib.crc32(file).to_bytes(4, "big")


def save(scene, edits, steps, time=None):
    """The edits come first, one after another, and then the steps."""
    end, timed = len(edits) + steps, [part for pair in enumerate(edits) for part in pair]
    batches = [value({"edits": timed[k:k + 2000]}) for k in range(0, len(timed), 2000)]
    return sealed({
        "scene": case(scene), "fingerprint": FINGERPRINTS[scene], "style": {},
        "batches": [head(64, len(batch)) + batch for batch in batches],
        "time": end if time is None else time, "end": end})


def filled(first, repeated):
    """As large a save as can be opened."""
    room = LARGEST_FILE - len(save("blank", first, 0)) - 10_000
    return save("blank", first + repeated * (room // sum(len(edit) + 4 for edit in repeated)), 0)


def at(room):
    return (room % 64 * 1000, room // 64 * 1000)


WEAVE = [case("weave", [at(k + j) for j in range(25)]) for k in range(0, 4000, 25)]
CROWD = [case("pour", at(room), 100_000) for room in (0, 2000)]
ERASURES = [case("erase", at(room)) for room in range(3999)]
HUBS = [case("corridor", at(hub), at(room)) for hub in range(6) for room in range(4000)]


def counter(bits):
    """A walker that's sent back to the first room by every other door counts in binary."""
    ways = [(k, k + 1) for k in range(bits)] + [(k, 0) for k in range(2, bits + 1)]
    row = lambda k: (k * 1000, -5000 - k * k * 10)
    return [case("one_way", row(a), row(b)) for a, b in ways] + [case("release", row(0))]


# Each file, and what the page should show at last. None means that it's canceled on the way.
TRIALS = {
    "Rose window at step 5,000": (lambda: save("rose", [], 5000), "Step 5,000"),
    "The same, rewound": (lambda: save("rose", [], 5000, time=77), "Step 77"),
    "Rose window for ever": (lambda: save("rose", [], 2**56), None),
    "A full maze and crowd": (lambda: save("blank", WEAVE + CROWD, 300), "200,000 walkers in 4,000"),
    "The same, erased": (lambda: save("blank", WEAVE + CROWD + ERASURES, 0), "in 1 room"),
    "Six hubs": (lambda: save("blank", WEAVE + HUBS + CROWD, 20), "200,000 walkers in 4,000"),
    "Six hubs, erased": (lambda: save("blank", WEAVE + HUBS + ERASURES, 0), "in 1 room"),
    "2,000 pours": (lambda: save("blank", WEAVE + [case("pour", at(0), 100)] * 2000, 9), "Step 9"),
    "40,000 pours of one": (
        lambda: save("blank", WEAVE[:1] + [case("pour", at(0), 1)] * 40_000, 9), "Step 9"),
    "A very long tour": (lambda: save("blank", counter(21), 30_000_000), "A tour of"),
    "A search among 4,000 doors": (
        lambda: save("blank", WEAVE[:-2] + counter(40), 1_000_000), "Step 1,000,000"),
    "The most edits": (lambda: filled(WEAVE[:1], [case("clear_walkers")]), None),
    "The most corridors": (lambda: filled([], [case("corridor", at(0), at(1))]), None),
    "The most weaves": (lambda: filled(WEAVE, [case("weave", [(0, 0)] * 25)]), None),
    "One huge weave": (lambda: save("blank", [case("weave", [(0, 0)] * 2_600_000)], 0), "damaged"),
    "The most batches": (lambda: sealed({"scene": case("blank"), "fingerprint": 0, "style": {},
                                         "batches": [b"\x40"] * 7_900_000, "time": 0, "end": 0}), "damaged"),
    "A film": (lambda: bytes(50_000_000), "damaged"),
}


def time_opening(address, file, shown):
    with tempfile.TemporaryDirectory(ignore_cleanup_errors=True) as profile:
        path = os.path.join(profile, "trial.maze")
        with open(path, "wb") as out:
            out.write(file)
        page = Page(profile)
        try:
            page.call("Page.navigate", url=address)
            page.open_bare_floor()
            field = page.call("Runtime.evaluate", expression="document.querySelector('[type=file]')")
            page.run(WATCH)
            began = time.time()
            page.call("DOM.setFileInputFiles", files=[path], objectId=field["result"]["objectId"])
            if shown is None:
                time.sleep(5)
                page.run("document.querySelector('.opening button').click()")
                page.wait_for("!document.querySelector('.opening')")
            page.wait_for(f"document.body.innerText.includes('{shown or ' 0 rooms'}')")
            whole = time.time() - began
            time.sleep(2)
            return page.run("stall"), whole, page.run("performance.memory.usedJSHeapSize") / 1e6
        finally:
            page.browser.terminate()
            page.browser.wait()


def main():
    files = functools.partial(QuietFiles, directory=SITE)
    server = http.server.ThreadingHTTPServer(("127.0.0.1", 0), files)
    threading.Thread(target=server.serve_forever, daemon=True).start()
    address, worst = f"http://127.0.0.1:{server.server_port}/", 0
    for title, (make, shown) in TRIALS.items():
        if all(word in title for word in sys.argv[1:]):
            freeze, whole, heap = time_opening(address, make(), shown)
            print(f"{title}: froze for {freeze:.0f} ms, took {whole:.1f} s, held {heap:.0f} MB")
            worst = max(worst, freeze)
    sys.exit(f"A freeze was over {LONGEST_FREEZE_MS} ms." if worst > LONGEST_FREEZE_MS else 0)


main()
