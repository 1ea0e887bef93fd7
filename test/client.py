"""Starts the built server and calls it, for largest.py and costliest.py."""
import http.cookiejar
import json
import os
import subprocess
import tempfile
import time
import urllib.error
import urllib.request

URL = os.environ["URL"]
FIELDS = ("name", "target", "replacement", "preceded_by", "followed_by", "shift")
DETAILS = {"name": "Large", "description": ""}

cookies = urllib.request.HTTPCookieProcessor(http.cookiejar.CookieJar(
    http.cookiejar.DefaultCookiePolicy(secure_protocols=("http",))))
browser = urllib.request.build_opener(urllib.request.ProxyHandler({}), cookies)


def call(path, **arguments):
    headers = {"Content-Type": "application/json", "Origin": URL}
    request = urllib.request.Request(f"{URL}/_calls/{path}", json.dumps(arguments).encode(), headers)
    try:
        return json.loads(browser.open(request, timeout=30).read() or "null")
    except urllib.error.HTTPError as refusal:
        raise SystemExit(f"{path} was refused: {refusal.read()}")


def start_language(changes, stress=None, classes=None, words=()):
    """Each change lists its FIELDS. With no classes, the language keeps the usual ones."""
    language = call("languages/start", details=DETAILS)
    usual = call("progress/of", id=language)["phonology"]["classes"]
    call("changes/set_classes", id=language, edited={"was": usual, "now": classes or usual})
    call("changes/set_stress", id=language, edited={"was": None, "now": stress})
    for fields in changes:
        call("changes/add", id=language, change=dict(zip(FIELDS, fields)))
    if words:
        call("words/add", id=language, lines="\n".join(words))
    return language


def wait_for_server():
    for _ in range(300):
        try:
            return browser.open(f"{URL}/healthz", timeout=5)
        except OSError:
            time.sleep(0.1)
    raise SystemExit("the server didn't start")


def with_server(scene):
    with tempfile.TemporaryDirectory() as data:
        settings = {"DATA": data, "ADMIN_EMAIL": "admin@example.com", "ADMIN_PASSWORD": "a-long-password"}
        server = subprocess.Popen([os.environ["PROGRAM"]], env=os.environ | settings)
        try:
            wait_for_server()
            call("account/sign_in", email="admin@example.com", password="a-long-password")
            scene()
        finally:
            server.terminate()
            server.wait()
