#!/usr/bin/env python3
# Takes the GPU away from the built page at each kind of moment, and checks that the counts follow the
# tokens again. A page test can't, since its GPU is only ever lost when it has nothing left to do.
import functools
import http.server
import itertools
import json
import os
import shutil
import subprocess
import tempfile
import threading
import time

# The GPU is drawn in software, and the gate runs other tests beside this one.
PATIENCE = 180


class Files(http.server.SimpleHTTPRequestHandler):
    def log_message(self, *_):
        pass


class Browser:
    def __init__(self, profile):
        program = os.environ.get("CHROME") or os.environ.get("CHROME_PATH") or shutil.which("chromium")
        flags = [
            "--headless",
            "--no-sandbox",
            "--remote-debugging-pipe",
            "--enable-unsafe-webgpu",
            "--use-webgpu-adapter=swiftshader",
            "--use-angle=swiftshader",
            "--use-vulkan=swiftshader",
            "--enable-features=Vulkan",
            "--disable-gpu-process-crash-limit",
            "--disable-domain-blocking-for-3d-apis",
            f"--user-data-dir={profile}",
        ]

        # Chromium takes its commands from descriptor 3, and answers on 4.
        self.process = subprocess.Popen(
            ["sh", "-c", 'exec "$@" 3<&0 4>&1 </dev/null >/dev/null 2>&1', "sh", program, *flags],
            stdin=subprocess.PIPE,
            stdout=subprocess.PIPE,
        )
        self.unread = b""
        self.session = None
        tab = self.ask("Target.createTarget", url="about:blank")
        self.session = self.ask("Target.attachToTarget", flatten=True, **tab)["sessionId"]
        self.ask("Page.enable")

    def ask(self, method, **params):
        command = {"id": 1, "method": method, "params": params}
        if self.session and not method.startswith("Browser."):
            command["sessionId"] = self.session
        self.process.stdin.write(json.dumps(command).encode() + b"\0")
        self.process.stdin.flush()
        while True:
            while b"\0" not in self.unread:
                more = self.process.stdout.read1()
                assert more, "Chromium has stopped"
                self.unread += more
            text, self.unread = self.unread.split(b"\0", 1)
            answer = json.loads(text)
            if "id" in answer:
                assert "error" not in answer, answer
                return answer["result"]

    def run(self, script):
        answer = self.ask("Runtime.evaluate", expression=script, returnByValue=True)
        assert "exceptionDetails" not in answer, answer
        return answer["result"].get("value")

    def close(self):
        self.process.stdin.close()
        self.process.wait()


def wait_for(what, read, is_right):
    deadline = time.monotonic() + PATIENCE
    while not is_right(found := read()):
        assert time.monotonic() < deadline, f"waited for {what}, but found {found}"
        time.sleep(0.1)


def counts(page):
    texts = page.run("[...document.querySelectorAll('.count')].map(it => it.textContent)")
    return [int(text.replace(",", "")) for text in texts]


# Each pattern's number of stations, and the tokens that A settles at.
PATTERNS = {"Triangle": (3, 33_333), "Dragon": (2, 50_000), "Fern": (4, 78_400)}


def expect_counts_of(page, pattern):
    stations, in_a = PATTERNS[pattern]
    page.run(f"[...document.querySelectorAll('button')].find(it => it.textContent == '{pattern}').click()")
    wait_for(
        f"{pattern}'s counts",
        lambda: counts(page),
        lambda found: len(found) == stations and sum(found) == 100_000 and abs(found[0] - in_a) <= 1_000,
    )


# This keeps the page's devices, and destroys the latest just after a chosen call. While the GPU is
# hung, it answers no read. Nothing is drawn, which would only slow the test.
SPY = """
var devices = [], fatalCall = null, isHung = false
GPURenderPassEncoder.prototype.draw = () => {}

for (const kind of [GPUAdapter, GPUBuffer, GPUCanvasContext, GPUDevice, GPUQueue]) {
  for (const [name, { value }] of Object.entries(Object.getOwnPropertyDescriptors(kind.prototype))) {
    if (typeof value != 'function' || name == 'constructor') continue
    const strike = () => {
      if (fatalCall != name) return
      fatalCall = null
      devices.at(-1).destroy()
    }

    kind.prototype[name] = function (...args) {
      const call = () => value.apply(this, args)
      if (name == 'requestDevice') return call().then(device => (devices.push(device), strike(), device))
      if (name == 'mapAsync' && isHung) return devices.at(-1).lost.then(call)
      const result = call()
      strike()
      return result
    }
  }
}
"""


def crash(page):
    page.ask("Browser.crashGpuProcess")


# However quick the GPU is, the page has then begun a count that it can't finish.
def hang_and_crash(page):
    page.run("isHung = true")
    time.sleep(1)
    crash(page)
    page.run("isHung = false")


def in_a_frame(call):
    return lambda page: page.run(f"fatalCall = '{call}'")


# The page only makes these calls as it takes up a new GPU, so that's a second loss.
def while_recovering(call):
    return lambda page: page.run(f"fatalCall = '{call}'; devices.at(-1).destroy()")


LOSSES = {
    "a crash": crash,
    "a hang": hang_and_crash,
    **{call: in_a_frame(call) for call in ["submit", "mapAsync", "getMappedRange"]},
    **{call: while_recovering(call) for call in ["requestDevice", "createComputePipelineAsync"]},
}


def check(page, address):
    page.ask("Page.addScriptToEvaluateOnNewDocument", source=SPY)
    page.ask("Emulation.setDeviceMetricsOverride", width=900, height=600, deviceScaleFactor=1, mobile=False)

    # That keeps the tour from starting.
    page.ask("Emulation.setEmulatedMedia", features=[{"name": "prefers-reduced-motion", "value": "reduce"}])
    page.ask("Page.navigate", url=address)
    wait_for("the page", lambda: counts(page), bool)
    expect_counts_of(page, "Triangle")
    for (name, lose), pattern in zip(LOSSES.items(), itertools.cycle(["Dragon", "Fern"])):
        print(f"Losing the GPU at {name}", flush=True)
        before = page.run("devices.length")
        lose(page)
        wait_for("a new GPU", lambda: page.run(f"devices.length > {before} && !fatalCall"), bool)
        expect_counts_of(page, pattern)


def main():
    files = functools.partial(Files, directory=os.environ["SITE"])
    server = http.server.ThreadingHTTPServer(("127.0.0.1", 0), files)
    threading.Thread(target=server.serve_forever, daemon=True).start()
    with tempfile.TemporaryDirectory(ignore_cleanup_errors=True) as profile:
        page = Browser(profile)
        try:
            check(page, f"http://127.0.0.1:{server.server_port}/")
        finally:
            page.close()


if __name__ == "__main__":
    main()
