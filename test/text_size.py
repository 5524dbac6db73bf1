#!/usr/bin/env python3
"""Plays the built page on four small phones, and fails if any text is under 11 pixels.

A page test can't read a font's size, so this asks Chromium itself.
"""
import functools, http.server, os, re, shutil, subprocess, sys, tempfile, threading

HARNESS = b"""<!doctype html><body><script type="module">
const settle = () => new Promise(done => setTimeout(done, 20))
const faults = new Set()
let measured = 0

function measure(part, size) {
  const texts = part.ownerDocument.createTreeWalker(part, NodeFilter.SHOW_TEXT)
  while (texts.nextNode()) {
    const { data, parentElement } = texts.currentNode
    if (!data.trim() || !parentElement.checkVisibility()) continue
    const pixels = parseFloat(getComputedStyle(parentElement).fontSize)
    if (pixels < 11) faults.add(`${size}: "${data}" is ${pixels} pixels`)
  }
  measured++
}

for (const [width, height] of [[844, 390], [320, 568], [667, 375], [375, 667]]) {
  localStorage.clear()
  localStorage.keepsakes = '{"is_muted":true,"shows_warnings":true}'
  const frame = Object.assign(document.createElement("iframe"), { width, height, src: "/?ticket=2" })
  document.body.append(frame)
  while (!frame.contentDocument.querySelector("#begin")) await settle()
  const page = frame.contentDocument
  page.querySelector("#begin").click()
  for (let shot = 0; shot < 20; shot++) {
    for (const button of [".choice:enabled", "#next"]) {
      await settle()
      measure(page.body, `${width}x${height}`)
      page.querySelector(button)?.click()
    }
  }
  frame.remove()

  // On blind ticket 9, these keys bring their guard down and let it go back up.
  const blind = Object.assign(document.createElement("iframe"), { width, height, src: "/?ticket=9&blind=1" })
  document.body.append(blind)
  const find = async selector => {
    while (!blind.contentDocument.querySelector(selector)) await settle()
    return blind.contentDocument.querySelector(selector)
  }
  const measureAll = async selector => measure(await find(selector), `${width}x${height}`)
  await measureAll(".lobby")
  await measureAll(".caption")
  ;(await find("#begin")).click()
  for (const key of "121.14...2...13.....") {
    if (key != ".") (await find(`.choice:nth-of-type(${key})`)).click()
    ;(await find("#next")).click()
    await settle()
  }
  await measureAll(".questions")
  for (const question of blind.contentDocument.querySelectorAll("fieldset")) {
    question.querySelector("input").click()
    await settle()
  }
  ;(await find(".partings button:enabled")).click()
  for (const part of [".marks", ".guard", ".encore"]) await measureAll(part)
  blind.remove()
}

document.body.textContent = [`Measured ${measured} screens.`, ...faults].join("\\n")
</script>"""


class Site(http.server.SimpleHTTPRequestHandler):
    def do_GET(self):
        if self.path != "/harness":
            return super().do_GET()
        self.send_response(200)
        self.send_header("Content-Type", "text/html")
        self.end_headers()
        self.wfile.write(HARNESS)

    def log_message(self, *_):
        pass


names = [os.environ.get("CHROME"), os.environ.get("CHROME_PATH"), "chromium", "google-chrome"]
chromium = next((name for name in names if name and shutil.which(name)), None)
if not chromium:
    with open(os.environ["SKIP_FILE"], "w") as reason:
        reason.write("Chromium wasn't found.")
    sys.exit()

handler = functools.partial(Site, directory=os.environ["SITE"])
server = http.server.ThreadingHTTPServer(("127.0.0.1", 0), handler)
threading.Thread(target=server.serve_forever, daemon=True).start()
with tempfile.TemporaryDirectory(ignore_cleanup_errors=True) as profile:
    command = [
        chromium, "--headless", "--no-sandbox", f"--user-data-dir={profile}",
        "--virtual-time-budget=60000", "--dump-dom", f"http://127.0.0.1:{server.server_port}/harness",
    ]
    shown = subprocess.run(command, capture_output=True, text=True, timeout=120).stdout

report = re.sub(r"<[^>]*>", "", shown).strip()
print(report)
sys.exit(0 if report == "Measured 184 screens." else 1)
