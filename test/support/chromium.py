"""Drives one tab of a headless Chromium, by the DevTools protocol over a pair of pipes."""
import json
import os
import shutil
import subprocess
import sys
import tempfile

# A script can wait with `until` and read with `text`. The page has drawn by the time it's over.
WRAPPER = """(async () => {
  const text = selector => document.querySelector(selector)?.textContent;
  const until = async test => {
    for (let tries = 0; !test(); tries++) {
      if (tries > 1500) throw new Error(`This never came true: ${test}`);
      await new Promise(done => setTimeout(done, 20));
    }
  };
  const result = await (async () => { SCRIPT })();
  await new Promise(done => requestAnimationFrame(() => setTimeout(done)));
  return result;
})()"""


class Chromium:
    def __enter__(self):
        names = [os.environ.get("CHROME_PATH", "chromium"), "chromium-browser", "google-chrome"]
        program = next(filter(shutil.which, names), None) or sys.exit("This needs Chromium.")
        self.profile = tempfile.TemporaryDirectory(ignore_cleanup_errors=True)
        flags = ["--headless", "--remote-debugging-pipe", f"--user-data-dir={self.profile.name}"]
        flags.append("--window-size=1400,1100")  # Only what's in view is painted.
        if os.geteuid() == 0:
            flags.append("--no-sandbox")  # Root can't have one. It only opens our own page.

        # Chromium reads commands from descriptor 3, and replies on 4.
        self.process = subprocess.Popen(
            ["sh", "-c", 'exec "$@" 3<&0 4>&1 >/dev/null 2>&1', "sh", program, *flags],
            stdin=subprocess.PIPE,
            stdout=subprocess.PIPE,
        )
        self.sent, self.unread, self.tab = 0, b"", {}
        target = self.call("Target.createTarget", url="about:blank")
        self.tab = self.call("Target.attachToTarget", flatten=True, **target)
        self.call("Performance.enable", timeDomain="threadTicks")
        return self

    def __exit__(self, *_):
        self.process.terminate()
        self.process.wait()
        self.profile.cleanup()

    def call(self, method, **params):
        return self.send({"method": method, "params": params, **self.tab})

    def send(self, message):
        self.sent += 1
        message, method = {"id": self.sent, **message}, message["method"]
        self.process.stdin.write(json.dumps(message).encode() + b"\0")
        self.process.stdin.flush()
        while True:
            reply = self.next_message()
            if reply.get("id") == self.sent:
                return reply["result"] if "result" in reply else sys.exit(f"{method}: {reply}")

    def next_message(self):
        while b"\0" not in self.unread:
            self.unread += self.process.stdout.read1() or sys.exit("Chromium has stopped.")
        message, self.unread = self.unread.split(b"\0", 1)
        return json.loads(message)

    def run(self, script):
        """Gives the script's result, and the seconds of processor time that the page took."""
        before = self.work()
        expression = WRAPPER.replace("SCRIPT", script)
        reply = self.call(
            "Runtime.evaluate", expression=expression, awaitPromise=True, returnByValue=True
        )
        if "exceptionDetails" in reply:
            sys.exit(f"A script failed: {reply['result']}")
        return reply["result"].get("value"), self.work() - before

    def work(self):
        metrics = self.call("Performance.getMetrics")["metrics"]
        return next(metric["value"] for metric in metrics if metric["name"] == "TaskDuration")

    def work_with_painting(self):
        """Waits for the picture, and gives the processor time of all the browser's processes."""
        self.call("Page.captureScreenshot", format="jpeg")
        processes = self.send({"method": "SystemInfo.getProcessInfo"})["processInfo"]
        return sum(process["cpuTime"] for process in processes)
