#!/usr/bin/env python3
"""Runs README.md's `sh` blocks in order, and compares what they print with the output that it shows.

The commands for looking after a site aren't in such blocks. built_server.py restores a backup.
"""
import json
import os
import re
import subprocess
from pathlib import Path

END = "-- end of a block --"


def main():
    readme = (Path(__file__).resolve().parent.parent / "README.md").read_text(encoding="utf-8")
    examples = []
    for language, text in re.findall(r"```(\w+)\n(.*?)```", readme, re.S):
        if language == "sh":
            examples.append({"sh": text})
        else:
            examples[-1][language] = text

    start = examples.pop(0)["sh"].replace("tmp/main", 'exec "$PROGRAM"')
    script = f"echo '{END}'\n".join(example["sh"] for example in examples)
    with subprocess.Popen(["bash", "-c", start], stdout=subprocess.PIPE) as server:
        try:
            assert server.stdout.readline().startswith(b"ready")
            command = ["bash", "-e", "-o", "pipefail", "-c", script.replace(":8080", ":$PORT")]
            outputs = subprocess.check_output(command, text=True, timeout=120).split(END)
        finally:
            server.terminate()

    for example, printed in zip(examples, outputs, strict=True):
        if "json" in example:
            # It shows the block's last reply.
            shown = json.dumps(json.loads(example["json"]), separators=(",", ":"))
            assert printed.strip().endswith(shown), (example, printed)
        elif "text" in example:
            assert printed.strip() == example["text"].strip(), (example, printed)
        else:
            assert '"error"' not in printed, (example, printed)


main()
