"""Drives the built page in Chromium, for what a page test can't set up.

That's windows that run side by side in real time, the places of letters, and forced colours.
"""
import contextlib, functools, http.server, itertools, json, os, queue, shutil, subprocess
import tempfile, threading, time
from concurrent.futures import Future

PATIENCE = 120  # seconds


class Files(http.server.SimpleHTTPRequestHandler):
    def log_message(self, *_):
        pass

    def do_GET(self):
        if self.path != "/stall":
            return super().do_GET()
        release = threading.Event()
        self.server.stalled.put(release)
        release.wait(PATIENCE)
        self.send_response(204)
        self.end_headers()


class Browser:
    def __enter__(self):
        self.server = http.server.ThreadingHTTPServer(
            ("127.0.0.1", 0), functools.partial(Files, directory=os.environ["SITE"]))
        self.server.stalled = queue.Queue()
        threading.Thread(target=self.server.serve_forever, daemon=True).start()
        self.url = f"http://127.0.0.1:{self.server.server_port}"
        self.profile = tempfile.mkdtemp()
        self.replies, self.numbers, self.sending = {}, itertools.count(1), threading.Lock()
        program = os.environ.get("CHROME") or os.environ.get("CHROME_PATH") or "chromium"

        # Chromium takes its commands on descriptor 3, and answers on 4.
        self.process = subprocess.Popen(
            ["sh", "-c", 'exec "$@" 3<&0 4>&1 </dev/null >/dev/null 2>&1', "sh", program,
             "--headless", "--no-sandbox", "--remote-debugging-pipe",
             f"--user-data-dir={self.profile}"],
            stdin=subprocess.PIPE, stdout=subprocess.PIPE)
        threading.Thread(target=self.listen, daemon=True).start()
        return self

    def __exit__(self, *_):
        self.send("Browser.close")
        self.process.wait(PATIENCE)
        self.server.shutdown()
        shutil.rmtree(self.profile, ignore_errors=True)

    def listen(self):
        rest = b""
        while chunk := self.process.stdout.read1():
            *messages, rest = (rest + chunk).split(b"\0")
            for message in map(json.loads, messages):
                if "error" in message:
                    self.replies.pop(message["id"]).set_exception(RuntimeError(message["error"]))
                elif "id" in message:
                    self.replies.pop(message["id"]).set_result(message["result"])

    def send(self, method, session=None, **params):
        """Doesn't wait for the answer."""
        with self.sending:
            message = {"id": next(self.numbers), "method": method, "params": params}
            if session:
                message["sessionId"] = session
            reply = self.replies[message["id"]] = Future()
            self.process.stdin.write(json.dumps(message).encode() + b"\0")
            self.process.stdin.flush()
        return reply

    def windows(self, count):
        """Windows on the first screen, which share a new storage."""
        context = self.send("Target.createBrowserContext").result(PATIENCE)["browserContextId"]
        return [Window(self, context) for _ in range(count)]


def find(selector, text=""):
    """JavaScript for the first element that matches, and has the text in it or in its name."""
    return (f"[...document.querySelectorAll({json.dumps(selector)})].find(each => "
            f"(each.textContent + each.ariaLabel).includes({json.dumps(text)}))")


def says(text):
    """JavaScript for whether the page has this text."""
    return f"document.body.textContent.includes({json.dumps(text)})"


def choose_file(contents):
    """JavaScript that gives this, as JSON, to the screen's file input."""
    return f"""(input => {{
        const chosen = new DataTransfer()
        chosen.items.add(new File([{json.dumps(json.dumps(contents))}], 'study.json'))
        input.files = chosen.files
        input.dispatchEvent(new Event('change', {{bubbles: true}}))
    }})({find('input[type=file]')})"""


class Window:
    def __init__(self, browser, context):
        self.browser = browser
        self.target = browser.send(
            "Target.createTarget", url="about:blank", browserContextId=context, newWindow=True,
        ).result(PATIENCE)["targetId"]
        self.session = browser.send(
            "Target.attachToTarget", targetId=self.target, flatten=True,
        ).result(PATIENCE)["sessionId"]
        self.call("Emulation.setFocusEmulationEnabled", enabled=True)
        self.resize(1280)
        self.visit("/")

    def send(self, method, **params):
        return self.browser.send(method, self.session, **params)

    def call(self, method, **params):
        return self.send(method, **params).result(PATIENCE)

    def run(self, script):
        answer = self.call("Runtime.evaluate", expression=script, returnByValue=True, awaitPromise=True)
        assert "exceptionDetails" not in answer, (script, answer["exceptionDetails"])
        return answer["result"].get("value")

    def wait_for(self, condition):
        deadline = time.monotonic() + PATIENCE
        while not self.run(f"!!({condition})"):
            assert time.monotonic() < deadline, f"{condition} never held"
            time.sleep(0.02)

    @contextlib.contextmanager
    def busy(self, then):
        """Hears nothing during the block, as if it were drawing. It runs `then` before it does."""
        reply = self.send("Runtime.evaluate", expression=f"""{{
            const request = new XMLHttpRequest()
            request.open('GET', '/stall', false)
            request.send()
            {{ {then} }}
        }}""")
        release = self.browser.server.stalled.get(timeout=PATIENCE)
        try:
            yield
        finally:
            release.set()
        assert "exceptionDetails" not in (answer := reply.result(PATIENCE)), answer

    def resize(self, width, height=800, density=1):
        self.call("Emulation.setDeviceMetricsOverride",
                  width=width, height=height, deviceScaleFactor=density, mobile=False)
        self.wait_for(f"innerWidth == {width}")

    def visit(self, address):
        self.run("window.isOld = true")
        self.call("Page.navigate", url=self.browser.url + address)
        self.wait_for(f"!window.isOld && {find('main')}")

    def open(self, study):
        self.visit("/")
        self.run(choose_file(study))
        self.wait_for(find("h1", study["round"]["plan"]["title"]))

    def close(self):
        self.browser.send("Target.closeTarget", targetId=self.target).result(PATIENCE)

    def place_of(self, selector, text=""):
        self.wait_for(find(selector, text))
        return self.run(f"""(element => {{
            element.scrollIntoView({{block: 'center'}})
            const box = element.getBoundingClientRect()
            return [box.x + box.width / 2, box.y + box.height / 2]
        }})({find(selector, text)})""")

    def click_at(self, place):
        for reply in [self.send("Input.dispatchMouseEvent", type=kind, x=place[0], y=place[1],
                                button="left", clickCount=1)
                      for kind in ["mousePressed", "mouseReleased"]]:
            reply.result(PATIENCE)

    def click(self, selector, text=""):
        self.click_at(self.place_of(selector, text))

    def press(self, *buttons):
        for button in buttons:
            self.click("button", button)

    def start_meeting(self):
        self.press("Open the meeting", "Show the marks")

    def type(self, text, keys_a_second):
        """Keeps its pace as a person does, whether or not the page keeps up."""
        for key in text:
            self.send("Input.dispatchKeyEvent", type="keyDown", key=key, text=key)
            reply = self.send("Input.dispatchKeyEvent", type="keyUp", key=key)
            time.sleep(1 / keys_a_second)
        reply.result(PATIENCE)
