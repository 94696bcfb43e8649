"""Opens the built site in Chromium, for the scripts that check what a page test can't see."""
import fcntl, http.server, json, os, shutil, signal, subprocess, sys, threading, time

PROGRAM = (os.environ.get("CHROME") or os.environ.get("CHROME_PATH")
           or shutil.which("chromium") or shutil.which("google-chrome")
           or sys.exit("This needs Chromium."))


class Site(http.server.SimpleHTTPRequestHandler):
    def __init__(self, *request):
        super().__init__(*request, directory=os.environ["SITE"])

    def log_message(self, *_):
        pass


server = http.server.ThreadingHTTPServer(("127.0.0.1", 0), Site)
threading.Thread(target=server.serve_forever, daemon=True).start()
signal.signal(signal.SIGALRM, lambda *_: sys.exit("Chromium took too long."))
signal.alarm(240)


class Browser:
    """A browser with the game in its one tab. Leaving its `with` kills it, as a crash would."""

    def __init__(self, profile, *flags):
        # Chromium reads DevTools commands from descriptor 3, and answers on 4.
        (commands, self.commands), (self.answers, answers) = os.pipe(), os.pipe()
        ends = [fcntl.fcntl(end, fcntl.F_DUPFD, 10) for end in (commands, answers)]
        self.process = subprocess.Popen(
            ["bash", "-c", f'exec "$@" 3<&{ends[0]} 4>&{ends[1]}', "bash", PROGRAM, "--headless",
             "--no-sandbox", "--disable-background-networking", "--remote-debugging-pipe",
             f"--user-data-dir={profile}", *flags],
            pass_fds=ends, start_new_session=True,
            stdout=subprocess.DEVNULL, stderr=subprocess.DEVNULL)
        for end in (commands, answers, *ends):
            os.close(end)
        self.unread, self.sent, self.session = b"", 0, {}

    def __enter__(self):
        return self

    def __exit__(self, *_):
        os.killpg(self.process.pid, signal.SIGKILL)
        self.process.wait()

    def call(self, method, **params):
        self.sent += 1
        command = {"id": self.sent, "method": method, "params": params, **self.session}
        os.write(self.commands, json.dumps(command).encode() + b"\0")
        while True:
            while b"\0" not in self.unread:
                self.unread += os.read(self.answers, 65536) or sys.exit("Chromium has gone.")
            text, self.unread = self.unread.split(b"\0", 1)
            answer = json.loads(text)
            if answer.get("id") == self.sent:
                assert "result" in answer, answer
                return answer["result"]

    def open_game(self):
        tab = self.call("Target.createTarget", url="about:blank")
        self.session = self.call("Target.attachToTarget", flatten=True, **tab)
        self.call("Page.navigate", url=f"http://127.0.0.1:{server.server_port}/")
        assert self.shows(".gate"), "The game didn't open."

    def evaluate(self, script):
        answer = self.call("Runtime.evaluate", expression=script, returnByValue=True)
        assert "exceptionDetails" not in answer, answer
        return answer["result"].get("value")

    def shows(self, selector):
        """Whether something matches, now or within half a minute."""
        for _ in range(300):
            if self.evaluate(f"document.querySelector({selector!r}) != null"):
                return True
            time.sleep(0.1)
        return False

    def click(self, selector, count=1):
        box = self.evaluate(f"document.querySelector({selector!r}).getBoundingClientRect().toJSON()")
        for kind in ("mousePressed", "mouseReleased"):
            self.call("Input.dispatchMouseEvent", type=kind, button="left", clickCount=count,
                      x=box["x"] + box["width"] / 2, y=box["y"] + box["height"] / 2)

    def press(self, keys):
        for key in keys.split():
            for kind in ("keyDown", "keyUp"):
                self.call("Input.dispatchKeyEvent", type=kind, key=key)
