#!/usr/bin/env python3
"""Checks that a new call can't take an answer without the revision that its screen showed.

Each such call is added to a copy of the project, which the compiler then has to refuse.
"""
import pathlib
import shutil
import subprocess
import tempfile

PROJECT = pathlib.Path(__file__).resolve().parent.parent
EDITING = "access.edit_workshop(edit db, user, id, workshop => {{ {} }})"

# The body of each call, and what the compiler has to say of it.
CALLS = [
    (EDITING.format("workshop.declare_irregular(workshop.revision, word, none)"),
     "never uses Workshop.declare_irregular"),
    (EDITING.format("workshop.choose(workshop.revision, word, word)"),
     "never uses Workshop.choose"),
    (EDITING.format("_ = workshop.add_accepted(workshop.revision, workshop.words[0], word, workshop.grammar(), [])"),
     "never uses Workshop.add_accepted"),
    ("choose(user, edit db, id, Seen.of(access.language(db, user, id).workshop.revision), word, word)",
     "never uses Seen.of"),
    (EDITING.format("workshop.answers.push(Answer { word, verdict: :irregular(none) })"),
     "readonly"),
]

with tempfile.TemporaryDirectory() as folder:
    copy = pathlib.Path(folder)
    shutil.copy(PROJECT / "package.stet", copy)
    for part in ("saved", "share", "site", "src"):
        shutil.copytree(PROJECT / part, copy / part)
    answers = (PROJECT / "src/answers.stet").read_text()
    for body, refusal in CALLS:
        skip = f"export mutation skip(user: User, edit db: State, id: Text, word: Text) {{\n  {body}\n}}\n"
        (copy / "src/answers.stet").write_text(f"{answers}\n{skip}")
        checked = subprocess.run(["stet", "check", "src/main.stet"], cwd=copy, capture_output=True, text=True)
        report = checked.stdout + checked.stderr
        assert checked.returncode != 0 and refusal in report, f"{body}\n{report}"
        print(f"refused: {body}")
