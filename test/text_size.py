#!/usr/bin/env python3
"""Plays the built page on four small phones, and fails if any text is under 11 pixels.

A page test can't read a font's size, so this asks Chromium itself.
"""
import functools, http.server, os, re, shutil, subprocess, sys, tempfile, threading

HARNESS = b"""<!doctype html><body><script type="module">
const settle = () => new Promise(done => setTimeout(done, 20))
const faults = new Set()
let measured = 0

function measure(page, size) {
  const texts = page.createTreeWalker(page.body, NodeFilter.SHOW_TEXT)
  while (texts.nextNode()) {
    const { data, parentElement } = texts.currentNode
    if (!data.trim() || !parentElement.checkVisibility()) continue
    const pixels = parseFloat(getComputedStyle(parentElement).fontSize)
    if (pixels < 11) faults.add(`${size}: "${data}" is ${pixels} pixels`)
  }
  measured++
}

for (const [width, height] of [[844, 390], [320, 568], [667, 375], [375, 667]]) {
  localStorage.clear()
  localStorage.keepsakes = '{"is_muted":true}'
  const frame = Object.assign(document.createElement("iframe"), { width, height, src: "/?ticket=2" })
  document.body.append(frame)
  while (!frame.contentDocument.querySelector("#begin")) await settle()
  const page = frame.contentDocument
  page.querySelector("#begin").click()
  for (let shot = 0; shot < 20; shot++) {
    for (const button of [".choice:enabled", "#next"]) {
      await settle()
      measure(page, `${width}x${height}`)
      page.querySelector(button)?.click()
    }
  }
  frame.remove()
}

document.body.textContent = [`Measured ${measured} screens.`, ...faults].join("\\n")
</script>"""


class Site(http.server.SimpleHTTPRequestHandler):
    def do_GET(self):
        if self.path != "/harness":
            return super().do_GET()
        self.send_response(200)
        self.send_header("Content-Type", "text/html")
        self.end_headers()
        self.wfile.write(HARNESS)

    def log_message(self, *_):
        pass


names = [os.environ.get("CHROME"), os.environ.get("CHROME_PATH"), "chromium", "google-chrome"]
chromium = next((name for name in names if name and shutil.which(name)), None)
if not chromium:
    with open(os.environ["SKIP_FILE"], "w") as reason:
        reason.write("Chromium wasn't found.")
    sys.exit()

handler = functools.partial(Site, directory=os.environ["SITE"])
server = http.server.ThreadingHTTPServer(("127.0.0.1", 0), handler)
threading.Thread(target=server.serve_forever, daemon=True).start()
with tempfile.TemporaryDirectory(ignore_cleanup_errors=True) as profile:
    command = [
        chromium, "--headless", "--no-sandbox", f"--user-data-dir={profile}",
        "--virtual-time-budget=60000", "--dump-dom", f"http://127.0.0.1:{server.server_port}/harness",
    ]
    shown = subprocess.run(command, capture_output=True, text=True, timeout=120).stdout

report = re.sub(r"<[^>]*>", "", shown).strip()
print(report)
sys.exit(0 if report == "Measured 160 screens." else 1)
